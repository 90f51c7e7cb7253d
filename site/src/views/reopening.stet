// When the pool reopens, or else why there's no timetable.
import ../entry/outcome { Closure, Outcome }
import ../entry/timing { TimingField }
import ../rules/plan { Plan }
import ./problem_list { ProblemList }
import ./timetable_wording

pub view Reopening(plan: Plan, outcome: Outcome) {
  match outcome {
    :no_drains => {}
    :no_start => <p id="timetable-offer" class="screen-only">
      <button class="link" on.click={Window.focus(TimingField.start_date.name)}>
        "Enter a start date"
      </button>
      " for a timetable, and the day that the pool reopens."
    </p>
    :refused(problems) => <section class="panel" id="reopening">
      <h3>{timetable_wording.refusal}</h3>
      <ProblemList problems={problems.map(it => (:timing(it.field), it.message))}/>
    </section>
    :too_long => <section class="panel" id="reopening">
      <h3>{timetable_wording.too_long}</h3>
    </section>
    :closed(closure) => <Overview plan={plan} closure={closure}/>
  }
}

view Overview(plan: Plan, closure: Closure) {
  <section class="panel" id="reopening">
    <h3 aria-live="polite">{timetable_wording.reopening(plan, closure.timetable)}</h3>
    if closure.deadline is some(deadline) {
      if deadline.is_met {
        <p class="success">{timetable_wording.deadline_text(deadline)}</p>
      } else {
        <p class="alert warning" role="alert">{timetable_wording.deadline_text(deadline)}</p>
      }
    }
    <dl>
      for fact in timetable_wording.facts(closure) {
        <div><dt>{fact.label}</dt><dd>{fact.value}</dd><dd>{fact.detail}</dd></div>
      }
    </dl>
    <button class="link screen-only" on.click={jump_to_steps()}>"See each step ↓"</button>
  </section>
}

fn jump_to_steps() {
  Window.focus("steps")
  Window.scroll_to("steps")
}
