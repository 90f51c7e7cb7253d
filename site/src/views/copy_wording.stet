// The text that "Copy plan" puts on the clipboard.
import ../entry/form { Estimate }
import ../entry/outcome { Closure, Outcome }
import ../rules/job { Mineral }
import ../rules/supplies { total_water }
import ./timetable_wording { Chore }
import ./wording

pub fn plan_and_timetable(estimate: Estimate, outcome: Outcome) -> Text {
  timetable = match outcome {
    :no_drains | :no_start => return plan_part(estimate)
    :refused(problems) => {
      reasons = problems.map(problem => "{problem.field.label}: {problem.message}")
      "{timetable_wording.refusal}.\n{reasons.join("\n")}"
    }
    :too_long => timetable_wording.too_long
    :closed(closure) => timetable_part(estimate, closure)
  }

  "{plan_part(estimate)}\n\n{timetable}"
}

fn plan_part(estimate: Estimate) -> Text {
  (plan, units) = (estimate.plan, estimate.units)
  var lines: List<Text> = [
    "{wording.headline(plan)}.",
    "The pool holds {units.volume(plan.job.pool.volume())}, and may be lowered {units.show(:drop, plan.job.limit)} at most.",
  ]
  for mineral in Mineral.all {
    words = wording.reading_text(plan, mineral)
    lines.push(words.outlook)
    lines.extend(words.notes)
  }

  if wording.salt_today(estimate) is some(advice) { lines.push(advice) }
  if plan.drops.is_empty() { return lines.join("\n") }

  refill = wording.refill_text(estimate, total_water(plan))
  lines.push(wording.what_governs(plan.job))
  lines.push(wording.instruction(plan, units))
  lines.push("Fresh water: {refill.water}")
  lines.push("Refill time: {refill.time}")
  lines.push("Water cost: {refill.cost}")
  if estimate.salt is some(salt) {
    lines.push("Salt to add after the last refill: {units.weight(estimate.salt_dose() else 0)}")
    lines.push(wording.salt_advice(estimate, salt))
  }

  if wording.bare_floor(plan, units) is some(warning) { lines.push(warning) }
  lines.join("\n")
}

fn timetable_part(estimate: Estimate, closure: Closure) -> Text {
  var lines: List<Text> = ["{timetable_wording.reopening(estimate.plan, closure.timetable)}."]
  if closure.deadline is some(deadline) { lines.push(timetable_wording.deadline_text(deadline)) }
  for fact in timetable_wording.facts(closure) {
    lines.push("{fact.label}: {fact.value}, {fact.detail}")
  }

  for drain in timetable_wording.drains(estimate, closure) {
    lines.push("\n{drain.name}")
    for chore in Chore.all {
      words = drain.chores[Int(chore)]
      end = words.end.map(text => " to {text}") else ""
      reminder = words.reminder.map(text => " {text}.") else ""
      lines.push("{chore.label}: {words.start}{end}. {words.detail}.{reminder}")
    }
  }

  lines.push("\n{timetable_wording.caveat}")
  lines.join("\n")
}
