// The sentences that describe a timetable, on the page and in the copy.
import ../entry/outcome { Closure, Deadline }
import ../entry/units { hours }
import ../rules/plan { Plan }
import ../rules/timetable { Timetable, max_days_closed }
import ../rules/week { day_of }
import ./dates { full_date, full_time, short_date }
import ./wording

pub const too_long = "The pool would be closed for more than {max_days_closed} days."
pub const refusal = "The timetable needs a little more"

pub fn reopening(plan: Plan, timetable: Timetable) -> Text {
  misses = wording.missed_targets(plan).map(mineral => {
    reading = plan.job.reading(mineral)
    "{mineral.name} is {if reading.now > reading.target { "still" } else { "then" }} over its target"
  })

  but = if misses.is_empty() { "" } else { ", but {misses.join(" and ")}" }
  "The pool reopens {full_time(timetable.reopening())}{but}"
}

pub fn verdict(deadline: Deadline) -> Text {
  due = full_date(deadline.last_day)
  if deadline.is_met { "It reopens in time for {due}." } else { "It won't reopen by {due}." }
}

pub data Fact { key label: Text, value: Text, detail: Text }

pub fn facts(closure: Closure) -> List<Fact> {
  timetable = closure.timetable
  var found: List<Fact> = [
    Fact {
      label: "Closed for",
      value: timetable.days_closed().with_noun("day", "days"),
      detail: "from {full_date(day_of(timetable.closing()))}",
    },
    Fact {
      label: "Longest below full",
      value: hours(timetable.longest_below_full()),
      detail: "while groundwater can lift the pool",
    },
  ]
  if closure.deadline is some(deadline) {
    found.push(Fact {
      label: "Latest start",
      value: full_date(deadline.latest_start),
      detail: "to reopen by {short_date(deadline.last_day)}",
    })
  }

  found
}
