// The proofs of what a safety margin does to a plan, and what it leaves alone. Nothing here runs.
import ./dilution { Reading, after_each }
import ./fewest { never_gives_up_too_soon }
import ./job { Job, Mineral }
import ./plan { Plan, Style, TapeMark, plan_for_aims, reaches_what_it_can }

// A plan meets each aim that's in reach, unless it has given up the margin.
pub proof fn meets_its_aim(plan: Plan, mineral: Mineral) {
  require plan.job.given_up_for is none

  spec job = plan.job
  spec reading = job.reading(mineral)
  claim if job.aim(mineral) is some(aim) and job.is_in_reach(reading, aim) {
    after_each(job.pool, reading, plan.drops) <= aim
  }
}

// With no margin, the drains go by the targets just as they were typed.
pub proof fn no_margin_goes_by_the_targets(job: Job, mineral: Mineral) {
  require job.margin == 0
  claim job.aim(mineral) is none and job.goal(mineral) == job.reading(mineral)
}

// A margin never closes a pool that would have had no drains without it.
pub proof fn margin_alone_calls_for_no_drain(plan: Plan, plain: Plan) {
  require plain.job == Job { ..plan.job, margin: 0, given_up_for: none }
  claim plan.drops.is_empty() == plain.drops.is_empty()
}

// A reading that comes down to its target with no margin does so with one too, even if its aim is
// out of reach. That's true of any plan, so the margin never has to be given up for such a reading.
pub proof fn high_reading_still_reaches_its_target(plan: Plan, plain: Plan, mineral: Mineral) {
  require plain.job == Job { ..plan.job, margin: 0, given_up_for: none }

  spec reading = plan.job.reading(mineral)
  claim if plain.verdict(reading) is :reached { plan.verdict(reading) is :reached }

  never_gives_up_too_soon(plan, mineral, plain.drops)
}

// The plan that the page gives keeps every target that the plan with no margin does. That includes
// a reading that starts within its target, which is what giving up the margin is for.
pub proof fn margin_spoils_no_target(job: Job, style: Style, mark: TapeMark, mineral: Mineral) {
  require job.given_up_for is none

  spec reading = job.reading(mineral)
  spec plain = Plan(Job { ..job, margin: 0 }, style, mark)
  claim if after_each(job.pool, reading, plain.drops) <= reading.target {
    after_each(job.pool, reading, Plan(job, style, mark).drops) <= reading.target
  }
}

// The margin only gives way for a reading that has no aim, and that tap water would push over its
// target. The other then reaches its own, so neither gets a warning.
pub proof fn giving_way_keeps_both_targets(job: Job, style: Style, mark: TapeMark) {
  require job.given_up_for is none

  spec plan = Plan(job, style, mark)
  claim if plan.job.given_up_for is some(kept) {
    plan_for_aims(job, style, mark).verdict(job.reading(kept)) is :pushed_over
      and plan.verdict(job.reading(kept)) is :stays_under
      and plan.verdict(job.reading(kept.other())) is :reached
      and job.aim(kept.other()) is not none
  }

  if Plan(job, style, mark).job.given_up_for is some(kept) {
    aimed = plan_for_aims(job, style, mark)
    plain = plan_for_aims(Job { ..job, margin: 0 }, style, mark)
    high_reading_still_reaches_its_target(aimed, plain, kept)
    margin_alone_calls_for_no_drain(aimed, plain)
  }
}
