// The plan, or else what's holding it up.
import ../entry/form { Estimate }
import ../entry/outcome { Outcome }
import ../rules/plan { Style }
import ../worksheet
import ./cautions { BareFloorWarning, Cautions }
import ./charts { Charts }
import ./drain_table { DrainTable }
import ./problem_list { ProblemList }
import ./reopening { Reopening }
import ./scenery { Duck }
import ./sharing { Sharing }
import ./timetable_steps { TimetableSteps }
import ./totals { Totals }
import ./walkthrough { Walkthrough }
import ./wording

pub view Answer() {
  <div class="answer" id="plan" tabindex="-1">
    if worksheet.estimate is some(estimate) {
      <Results estimate={estimate}/>
    } else {
      <Unfinished/>
    }
  </div>
}

// On a phone the plan is below the form, so this keeps its gist in sight during typing.
pub view JumpToAnswer() {
  fn jump() {
    Window.focus("plan")
    Window.scroll_to("plan")
  }

  <button class="primary jump" on.click={jump()}>
    if worksheet.estimate is some(estimate) {
      <b>{wording.headline(estimate.plan)}</b>
      is_complete = wording.missed_targets(estimate.plan).is_empty()
      <span>
        if is_complete { "See the plan ↓" } else { "A target is missed ↓" }
      </span>
    } else {
      <b>"No plan yet"</b>
      <span>"See why ↓"</span>
    }
  </button>
}

view Results(estimate: Estimate) {
  live has_drains = not estimate.plan.drops.is_empty()
  live outcome = Outcome(estimate, worksheet.current.timing)

  <Summary estimate={estimate} outcome={@outcome}/>
  <BareFloorWarning estimate={estimate}/>
  <Reopening plan={estimate.plan} outcome={@outcome}/>
  <Walkthrough estimate={estimate}/>
  if @has_drains { <Totals estimate={estimate}/> }
  <Charts plan={estimate.plan}/>
  if @has_drains {
    <DrainTable estimate={estimate}/>
    if @outcome is :closed(closure) { <TimetableSteps estimate={estimate} closure={closure}/> }
    <Cautions has_salt={estimate.salt is not none} has_timetable={@outcome is :closed(_)}/>
  }
}

view Summary(estimate: Estimate, outcome: Outcome) {
  <div class="topline">
    if worksheet.is_example {
      <p>"This pool is an example"</p>
    } else {
      <p>"The plan for your {estimate.units.volume(estimate.plan.job.pool.volume())}"</p>
    }
    <Sharing estimate={estimate} outcome={outcome}/>
  </div>
  <header>
    <div class="summary" role="status">
      <h2>{wording.headline(estimate.plan)}</h2>
      if not estimate.plan.drops.is_empty() {
        <p class="instruction">{wording.instruction(estimate.plan, estimate.units)}</p>
        <p class="muted">{wording.what_governs(estimate.plan.job)}</p>
      }
      if wording.salt_today(estimate) is some(advice) { <p id="salt-advice">{advice}</p> }
    </div>
    if estimate.plan.drops.size > 1 { <StyleChoice/> }
  </header>
  for mineral in wording.missed_targets(estimate.plan) {
    <p class="alert danger" role="alert">{wording.reading_text(estimate.plan, mineral).outlook}</p>
  }
}

table style_label(style: Style) -> Str {
  :least_water => "Shorter last drain"
  :even        => "Equal drains"
}

view StyleChoice() {
  <div class="segmented screen-only" role="group" aria-label="How to share out the drains">
    for style in Style.all {
      <button aria-pressed={style == worksheet.current.style} on.click={worksheet.set_style(style)}>
        {style_label(style)}
      </button>
    }
  </div>
}

view Unfinished() {
  <section class="panel unfinished">
    <div class="stranded"><Duck/></div>
    <h2>"The plan needs a little more"</h2>
    <ProblemList problems={worksheet.problems.map(it => (:plan(it.field), it.message))}/>
  </section>
}
