// The proofs of what a safety margin does to a plan, and what it leaves alone. Nothing here runs.
import ./dilution { Reading, after_each }
import ./fewest { never_gives_up_too_soon }
import ./job { Job, Mineral }
import ./plan { Plan, Style, TapeMark, plan_for_aims, reaches_what_it_can }

// A plan meets each aim that's in reach, unless it has given up the margin.
pub proof fn meets_its_aim(plan: Plan, mineral: Mineral) {
  require plan.given_up is none

  spec job = plan.job_asked()
  spec reading = job.reading(mineral)
  claim if job.aim(mineral) is some(aim) and job.is_in_reach(reading, aim) {
    after_each(job.pool, reading, plan.drops) <= aim
  }
}

// With no margin, the drains go by the targets just as they were typed.
pub proof fn no_margin_goes_by_the_targets(job: Job, mineral: Mineral) {
  require job.margin == 0
  claim job.aim(mineral) is none and job.goal(mineral) == job.reading(mineral)
}

// A margin never closes a pool that would have had no drains without it.
pub proof fn margin_alone_calls_for_no_drain(plan: Plan, plain: Plan) {
  require plain.job == Job { ..plan.job, margin: 0 }
  claim plan.drops.is_empty() == plain.drops.is_empty()
}

// Asking for room to spare never leaves a reading over a target that it would have come down to.
pub proof fn margin_gives_up_no_target(plan: Plan, plain: Plan, mineral: Mineral) {
  require plain.job == Job { ..plan.job, margin: 0 }

  spec reading = plan.job.reading(mineral)
  claim if plain.verdict(reading) is :reached { plan.verdict(reading) is :reached }

  never_gives_up_too_soon(plan, mineral, plain.drops)
}

// Nor does it leave one over a target that it would have stayed within.
pub proof fn margin_spoils_no_target(job: Job, style: Style, mark: TapeMark, mineral: Mineral) {
  spec reading = job.reading(mineral)
  spec plain = Plan(Job { ..job, margin: 0 }, style, mark)
  claim if after_each(job.pool, reading, plain.drops) <= reading.target {
    after_each(job.pool, reading, Plan(job, style, mark).drops) <= reading.target
  }
}

// The margin only gives way for a reading that has no aim, and that tap water would push over its
// target. The other then reaches its own, so neither gets a warning.
pub proof fn giving_way_keeps_both_targets(job: Job, style: Style, mark: TapeMark) {
  spec plan = Plan(job, style, mark)
  claim if plan.given_up?.to_keep is some(kept) {
    plan_for_aims(job, style, mark).verdict(job.reading(kept)) is :pushed_over
      and plan.verdict(job.reading(kept)) is :stays_under
      and plan.verdict(job.reading(kept.other())) is :reached
      and job.aim(kept.other()) is not none
  }

  if Plan(job, style, mark).given_up?.to_keep is some(kept) {
    (aimed, plain) = (plan_for_aims(job, style, mark), Plan(job, style, mark))
    margin_gives_up_no_target(aimed, plain, kept)
    margin_alone_calls_for_no_drain(aimed, plain)
  }
}
