// The sentences that describe a timetable, on the page and in the copy.
import fields
import ../entry/form { Estimate }
import ../entry/outcome { Closure, Deadline }
import ../entry/units { hours }
import ../rules/dilution { Reading }
import ../rules/plan { Plan }
import ../rules/timetable { Timetable, max_days_closed }
import ../rules/week { Step, day_of }
import ./dates { full_date, full_time, short_date, short_time }
import ./wording

pub const too_long = "The pool would be closed for more than {max_days_closed} days."
pub const refusal = "The timetable needs a little more"

pub const caveat =
  "These times are estimates. Stop the pump at the waterline, and not by the clock."

pub fn reopening(plan: Plan, timetable: Timetable) -> Text {
  misses = wording.missed_targets(plan).map(mineral => {
    reading = plan.job.reading(mineral)
    "{mineral.name} is {if reading.now > reading.target { "still" } else { "then" }} over its target"
  })

  but = if misses.is_empty() { "" } else { ", but {misses.join(" and ")}" }
  "The pool reopens {full_time(timetable.reopening())}{but}"
}

pub fn deadline_text(deadline: Deadline) -> Text {
  due = full_date(deadline.last_day)
  if deadline.is_met { "It reopens in time for {due}." } else { "It won't reopen by {due}." }
}

pub data Fact { key label: Text, value: Text, detail: Text }

pub fn facts(closure: Closure) -> List<Fact> {
  timetable = closure.timetable
  var found: List<Fact> = [
    Fact {
      label: "Closed for",
      value: timetable.days_closed().with_noun("day", "days"),
      detail: "from {full_date(day_of(timetable.closing()))}",
    },
    Fact {
      label: "Longest below full",
      value: hours(timetable.longest_below_full()),
      detail: "while groundwater can lift the pool",
    },
  ]
  if closure.deadline is some(deadline) {
    found.push(Fact {
      label: "Latest start",
      value: full_date(deadline.latest_start),
      detail: "to reopen by {short_date(deadline.last_day)}",
    })
  }

  found
}

pub table Chore | label: Str {
  pump          | "Pump out"
  refill        | "Refill"
  mix           | "Mix"
  check         | "Test"
}

// A test takes no time, so it has no end.
pub data ChoreText { start: Text, end: Text?, detail: Text, reminder: Text? }

// One drain's row of the timetable, with a text for each Chore in turn.
pub data DrainText { name: Text, chores: List<ChoreText> }

pub ChoreText is fields.Fields
pub DrainText is fields.Fields

pub fn drains(estimate: Estimate, closure: Closure) -> List<DrainText> {
  (plan, rounds) = (estimate.plan, closure.timetable.rounds)
  dose = estimate.salt_dose()
  salting = dose.map(milligrams => "Add {estimate.units.weight(milligrams)} of salt as it starts")
  calcium = wording.forecasts(plan, plan.job.calcium)
  stabilizer = wording.forecasts(plan, plan.job.stabilizer)
  salt = estimate.salt.map(reading => salt_at_tests(plan, reading, dose))

  List.filled_by(rounds.size, index => {
    round = rounds[index]
    levels = if salt is some(expected) {
      "Expect calcium {calcium[index]}, stabilizer {stabilizer[index]} and salt {expected[index]} ppm"
    } else {
      "Expect calcium {calcium[index]} and stabilizer {stabilizer[index]} ppm"
    }

    DrainText {
      name: "Drain {index + 1}",
      chores: [
        step_text(round.pump, none),
        step_text(round.refill, if closure.routine.needs_timer(round) { timer } else { none }),
        step_text(round.mix, if index + 1 == rounds.size { salting } else { none }),
        ChoreText { start: short_time(round.tested), end: none, detail: levels, reminder: none },
      ],
    }
  })
}

const timer = "It fills outside working hours, so the hose needs a timer"

fn step_text(step: Step, reminder: Text?) -> ChoreText {
  pauses = if step.end - step.start > step.minutes { " in working hours" } else { "" }
  detail = "Runs {hours(step.minutes)}{pauses}"
  ChoreText { start: short_time(step.start), end: short_time(step.end), detail, reminder }
}

// A dose goes in as the last mix starts, so the last test finds the salt at its target.
fn salt_at_tests(plan: Plan, salt: Reading, dose: Int?) -> List<Text> {
  refilled = plan.levels(salt)
  List.filled_by(plan.drops.size, index => {
    is_dosed = dose is not none and index + 1 == plan.drops.size
    wording.forecast(if is_dosed { salt.target } else { refilled[index + 1] }, salt)
  })
}
