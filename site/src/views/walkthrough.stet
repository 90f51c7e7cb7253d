// The cross-section, with controls that go through the plan one stage at a time.
import icons { Icon }
import ../entry/form { Estimate }
import ../entry/units { percent }
import ../rules/job { Mineral }
import ../rules/plan { Plan }
import ./cross_section { CrossSection }
import ./wording

const time_for_a_stage = 1800ms

// Drains are numbered from 1.
type Stage = today | drained(Int) | refilled(Int)

fn stage_at(position: Int) -> Stage {
  if position == 0 { return :today }
  if position % 2 == 1 { :drained((position + 1) / 2) } else { :refilled(position / 2) }
}

pub view Walkthrough(estimate: Estimate) {
  // It opens at the first drain, since that's what a visitor has come to see.
  var chosen = 1
  var is_playing = false

  // An edit can shorten the plan at any time, even while it's playing.
  live last = 2 * estimate.plan.drops.size
  live position = min(@chosen, @last)
  live stage = stage_at(@position)

  task play {
    run while @is_playing

    while @position < @last {
      await sleep(time_for_a_stage)
      @chosen = min(@position + 1, @last)
    }

    @is_playing = false
  }

  fn play_or_pause() {
    @is_playing = not @is_playing
    if @is_playing {
      @chosen = if @position == @last { 0 } else { @position + 1 }
    }
  }

  <figure aria-label="The pool in cross-section, with its depth stretched">
    <CrossSection
      plan={estimate.plan}
      units={estimate.units}
      drop={if @stage is :drained(number) { estimate.plan.drops[number - 1] } else { 0 }}
      cloudiness={cloudiness(estimate.plan, @position / 2)}
    />
    <figcaption>
      if @last > 0 {
        <button class="primary" on.click={play_or_pause()}>
          if @is_playing {
            <Icon name={icons.pause}/>"Pause"
          } else {
            <Icon name={icons.play}/>"Play"
          }
        </button>
        <input
          type="range"
          aria-label="Stage"
          aria-valuetext={title(@stage)}
          min="0"
          max={@last}
          value={@position}
          on.input={(@chosen, @is_playing) = (value, false)}
        />
      }
      <p><b>{title(@stage)}</b> <span>{description(estimate, @stage)}</span></p>
    </figcaption>
  </figure>
}

fn title(stage: Stage) -> Text {
  match stage {
    :today => "Today"
    :drained(number) => "Drain {number}"
    :refilled(number) => "Refill {number}"
  }
}

fn description(estimate: Estimate, stage: Stage) -> Text {
  (plan, pool) = (estimate.plan, estimate.plan.job.pool)
  match stage {
    :today => "The pool has {levels(plan, 0)}."
    :drained(number) => {
      water = pool.water_drained(plan.drops[number - 1])
      "Pump out {estimate.units.volume(water)}, which is {percent(water, pool.volume())} of the pool."
    }
    :refilled(number) => {
      refill = wording.refill_text(estimate, pool.water_drained(plan.drops[number - 1]))
      "It takes {refill.time} and {refill.cost}, and leaves {levels(plan, number)}."
    }
  }
}

fn levels(plan: Plan, refills: Int) -> Text {
  parts = Mineral.all.map(mineral => {
    reading = plan.job.reading(mineral)
    "{mineral.name} at {wording.forecast(plan.levels(reading)[refills], reading)} ppm"
  })

  parts.join(" and ")
}

// This is 0 when both readings are on target, and rises to 1 at three times a target.
fn cloudiness(plan: Plan, refills: Int) -> F64 {
  var worst = 0.0
  for mineral in Mineral.all {
    reading = plan.job.reading(mineral)
    excess = plan.levels(reading)[refills] - reading.target
    if excess > 0 {
      worst = max(worst, F64(excess) / F64(max(excess, 2 * reading.target)))
    }
  }

  worst
}
