// The proofs that no other drains would do better than a plan's. Nothing here runs.
import ./dilution { Reading, after_each, deeper_dilutes_more, never_reaches_the_tap }
import ./job { Job, Mineral, max_drains }
import ./measures { Depth }
import ./plan { Plan }

// No shorter list of safe drains does the job, whatever their depths.
pub proof fn no_shorter_plan_works(plan: Plan, drops: [Depth]) {
  require drops.size < plan.drops.size and every drop in drops { drop <= plan.job.limit }
  claim not plan.job.is_done_by(drops)

  job = plan.job
  governing = if job.need(job.goal(:calcium)).drain_count() == plan.drops.size {
    job.goal(:calcium)
  } else {
    job.goal(:stabilizer)
  }

  // So few drains miss the governing goal even at the limit, and shallower ones do no better.
  prove job.after_deepest(governing, drops.size) > governing.target
  deepest_drains_do_most(job, governing, drops)
}

// Nobody is sent for purer water, or for a deeper drain, if safe drains would have done.
pub proof fn never_gives_up_too_soon(plan: Plan, mineral: Mineral, drops: [Depth]) {
  require every drop in drops { drop <= plan.job.limit }

  spec reading = plan.job.reading(mineral)
  spec is_missed = after_each(plan.job.pool, reading, drops) > reading.target
  claim if plan.verdict(reading) is :needs_purer_water { is_missed }
  claim if plan.verdict(reading) is :needs_too_many_drains and drops.size <= 50 { is_missed }

  if plan.verdict(reading) is :needs_purer_water {
    never_reaches_the_tap(plan.job.pool, reading, drops)
  }

  if plan.verdict(reading) is :needs_too_many_drains and drops.size <= 50 {
    deepest_drains_do_most(plan.job, reading, drops)
  }
}

proof fn deepest_drains_do_most(job: Job, reading: Reading, drops: [Depth]) {
  require reading.tap <= reading.now and drops.size <= max_drains
  require every drop in drops { drop <= job.limit }
  claim reading.tap
    <= job.after_deepest(reading, drops.size)
    <= after_each(job.pool, reading, drops)

  if drops.last() is some(last) {
    earlier = drops[..drops.size - 1]
    deepest_drains_do_most(job, reading, earlier)
    (low, high) = (job.after_deepest(reading, earlier.size), after_each(job.pool, reading, earlier))
    deeper_dilutes_more(job.pool, reading.tap, low, high, last, job.limit)
  }
}
