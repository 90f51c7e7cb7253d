// A chart for each mineral, of its level today and after each refill.
import ../rules/dilution { Reading }
import ../rules/job { Mineral }
import ../rules/measures { Level }
import ../rules/plan { Plan, Verdict }
import ./wording

// A chart with more bars than this has room to label only the first and the last.
const most_labeled_bars = 8

pub view Charts(plan: Plan) {
  <div class="charts">
    for mineral in Mineral.all { <Chart plan={plan} mineral={mineral}/> }
  </div>
}

table verdict_label(verdict: Verdict) -> Str {
  :reached                                     => "Reaches its target"
  :stays_under                                 => "Already on target"
  :pushed_over                                 => "Ends over its target"
  :needs_purer_water or :needs_too_many_drains => "Out of reach"
}

view Chart(plan: Plan, mineral: Mineral) {
  live reading = plan.job.reading(mineral)
  live is_met = plan.keeps(mineral)

  <section class="panel" id="chart-{mineral.name}">
    <header>
      <h3>{mineral.label}</h3>
      if plan.job.is_governed_by(mineral) { <span class="badge primary">"Governs"</span> }
      <span class="badge" class.success={@is_met} class.danger={not @is_met}>
        {verdict_label(plan.verdict(@reading))}
      </span>
    </header>
    <Bars reading={@reading} levels={plan.levels(@reading)}/>
    <ul class="legend">
      <li class="target-key">"Target {wording.exact(@reading.target)} ppm"</li>
      <li class="tap-key">"Tap water {wording.exact(@reading.tap)} ppm"</li>
    </ul>
    if @is_met {
      <p>{wording.reading_text(plan, mineral).outlook}</p>
    } else {
      // The reason for the miss is given at the top of the plan.
      <p>{wording.shortfall(plan, mineral)}</p>
    }
  </section>
}

view Bars(reading: Reading, levels: List<Level>) {
  <div class="plot">
    <ol class.crowded={levels.size > most_labeled_bars}>
      for refills, level in levels key refills {
        <li class.over={level > reading.target} style.height="{height(level, reading)}%">
          <small>
            if refills == 0 { "Today" } else { "Refill {refills}" }
          </small>
          <b>{wording.forecast(level, reading)}</b>
        </li>
      }
    </ol>
    <div class="tap" style.height="{height(reading.tap, reading)}%"></div>
    <div class="target" style.bottom="{height(reading.target, reading)}%"></div>
  </div>
}

// As a percentage of the chart's. Every level lies between today's and the tap water's.
fn height(level: Level, reading: Reading) -> F64 {
  top = max(max(reading.now, reading.tap), reading.target)
  if top == 0 { 0.0 } else { F64(level * 1000 / top) / 10.0 }
}
