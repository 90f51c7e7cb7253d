// The pool from the side. Everything is placed by its percentage of the pool's length and depth,
// so the picture stretches to fit any screen while its labels keep their size.
import ../entry/units { Units }
import ../rules/measures { Depth, Length }
import ../rules/plan { Plan }
import ../rules/shape { Shape }
import ./scenery { Duck, Ladder, Parasol }
import ./wording

fn along(shape: Shape, distance: Length) -> F64 { percentage(distance, shape.length) }
fn down(shape: Shape, depth: Depth) -> F64 { percentage(depth, deepest_floor(shape)) }
fn percentage(part: Int, whole: Int) -> F64 { (F64(part) * 10_000.0 / F64(whole)).round() / 100.0 }

fn deepest_floor(shape: Shape) -> Depth {
  if shape.outline is :ell(wing) { max(shape.deep, wing.depth) } else { shape.deep }
}

// The water is drawn lowered by `drop`, and its `cloudiness` is from 0 to 1.
pub view CrossSection(plan: Plan, units: Units, drop: Depth, cloudiness: F64) {
  shape = plan.job.pool.shape

  <div class="scene">
    <div class="basin">
      <Parasol class="parasol"/>
      <Shell shape={shape} drop={drop} cloudiness={cloudiness}/>
      <Ladder class="ladder"/>
      <WingFloor plan={plan} units={units}/>
      <Waterlines plan={plan} units={units}/>
      <div
        class="duck"
        style.top="{down(shape, drop)}%"
        style.left="{40.0 + 0.6 * along(shape, shape.bare_length(drop))}%"
      >
        <Duck/>
      </div>
    </div>
    <FloorLabels shape={shape} units={units}/>
  </div>
}

view Shell(shape: Shape, drop: Depth, cloudiness: F64) {
  (brink, foot) = (along(shape, shape.shelf), along(shape, shape.shelf + shape.slope))
  (shallow, deep) = (down(shape, shape.shallow), down(shape, shape.deep))

  <svg class="walls" viewBox="0 0 100 100" preserveAspectRatio="none" aria-hidden="true">
    <polyline points="0,0 0,{shallow} {brink},{shallow} {foot},{deep} 100,{deep} 100,0"/>
  </svg>
  <div
    class="tiles"
    style.clip-path="polygon(0 0, 0 {shallow}%, {brink}% {shallow}%, {foot}% {deep}%, 100% {deep}%, 100% 0)"
  >
    <div class="water" style.top="{down(shape, drop)}%">
      <div class="cloud" style.opacity={cloudiness}></div>
    </div>
  </div>
}

// No other label is lower than the limit's, so this one hangs below that, on a thread from its
// line.
view WingFloor(plan: Plan, units: Units) {
  shape = plan.job.pool.shape

  if shape.outline is :ell(wing) and wing.depth != shape.shallow {
    top = down(shape, wing.depth)
    <div
      class="wing"
      style.top="{top}%"
      style.height="calc({down(shape, plan.job.limit) - top}% + 2rem)"
    >
      <span>"Wing floor: {units.show(:distance, wing.depth)} deep"</span>
    </div>
  }
}

// The first waterline's label hangs below it, and that of a shorter last drain stands above, so
// the two can't overlap however close they are.
view Waterlines(plan: Plan, units: Units) {
  shape = plan.job.pool.shape

  for line in plan.waterlines() {
    <div
      class="waterline"
      class.shorter={line.first > 1}
      style.top="{down(shape, line.drop)}%"
      style.left="{along(shape, shape.bare_length(line.drop))}%"
    >
      <span>"{wording.drain_numbers(line)}: {units.show(:drop, line.drop)}"</span>
    </div>
  }
  <div class="limit" style.top="{down(shape, plan.job.limit)}%">
    <span>"Limit: {units.show(:drop, plan.job.limit)}"</span>
  </div>
}

view FloorLabels(shape: Shape, units: Units) {
  (shallow, deep) = (units.show(:distance, shape.shallow), units.show(:distance, shape.deep))

  <ul class="floor">
    <FloorLabel length={shape.shelf} shape={shape} units={units} name="{shallow} deep"/>
    <FloorLabel length={shape.slope} shape={shape} units={units} name="{shallow} → {deep}"/>
    <FloorLabel
      length={shape.length - shape.shelf - shape.slope}
      shape={shape}
      units={units}
      name="{deep} deep"
    />
  </ul>
}

view FloorLabel(name: Str, length: Length, shape: Shape, units: Units) {
  if length > 0 {
    <li style.flex-grow={along(shape, length)}>
      <b>{name}</b>" for {units.show(:distance, length)}"
    </li>
  }
}
