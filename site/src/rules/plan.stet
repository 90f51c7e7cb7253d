// The drains to make, and what they do for each reading.
import json { Json }
import ./dilution {
  Reading, after_each, diluted, level_after, never_reaches_the_tap, nothing_drained_changes_nothing,
  only_moves_toward_the_tap,
}
import ./job { DrainCount, Job, Mineral, deeper_drains_do_it_too, deepest_drains_do_the_job }
import ./measures { Depth, Level }

// How the work is shared among the drains. Either they all go to the limit but the last, which
// uses the least water, or they're all alike, which keeps the water highest.
pub type Style = least_water | even
pub Style is Json

// The finest mark on the caretaker's tape. A drain that stops short of the limit stops at a mark.
pub type TapeMark = Depth where it > 0

pub type Plan { pub readonly job: Job, pub readonly drops: List<Depth> }
  claim every drop in @drops { 0 < drop <= @job.limit }
  claim @drops.size == @job.drain_count()
  claim @job.is_done_by(@drops)
  // Only the last drain may differ from the first, and only by being shallower.
  claim every index, drop in @drops {
    drop == @drops[0] or (index == @drops.size - 1 and drop < @drops[0])
  }

// The plan for the aims, unless that misses a target that the plan with no margin keeps.
pub fn Plan.new(job: Job, style: Style, mark: TapeMark) -> Plan {
  require job.given_up_for is none
  spec for_aims = plan_for_aims(job, style, mark)
  spec for_targets = for_goals(Job { ..job, margin: 0 }, style, mark)
  claim result.job == Job { ..job, given_up_for: result.job.given_up_for }
  claim if result.job.given_up_for is some(kept) {
    result.drops == for_targets.drops and for_targets.keeps(kept) and not for_aims.keeps(kept)
  } else {
    result == for_aims
  }

  claim every mineral: Mineral {
    if for_targets.keeps(mineral) { result.keeps(mineral) }
  }

  claim never panics

  aimed = for_goals(job, style, mark)
  if job.margin == 0 or Mineral.all.all(mineral => aimed.keeps(mineral)) { return aimed }

  plain = for_goals(Job { ..job, margin: 0 }, style, mark)
  kept = Mineral.all.first_where(mineral => plain.keeps(mineral) and not aimed.keeps(mineral))
    else return aimed
  Plan { job: Job { ..job, given_up_for: kept }, drops: plain.drops }
}

// Whether a reading ends within its target.
pub fn Plan.keeps(self, mineral: Mineral) -> Bool { @job.meets(@job.reading(mineral), @drops) }

// The plan that keeps to the aims whatever they cost, for proofs to compare with.
pub spec fn plan_for_aims(job: Job, style: Style, mark: TapeMark) -> Plan {
  for_goals(job, style, mark)
}

// The fewest and shallowest drains that meet the job's goals.
fn for_goals(job: Job, style: Style, mark: TapeMark) -> Plan {
  claim result.job == job
  claim if result.drops.last() is some(last) {
    result.drops == in_style(style, job, last) and (last == job.limit or last % mark == 0)
  }

  // Stopping at any higher mark would miss a goal.
  claim if result.drops.last() is some(last) {
    every higher in 0..last {
      if higher % mark == 0 { not job.is_done_by(in_style(style, job, higher)) }
    }
  }

  claim never panics

  count = job.drain_count()
  var drops = List.filled(count, job.limit)
  proof deepest_drains_do_the_job(job)
  if count == 0 { return Plan { job, drops } }

  // Going to the limit every time is enough, so search the tape for the highest mark that still is.
  proof a_drain_of_nothing_is_too_little(style, job)
  var too_few = 0, enough = job.limit.ceil_div(mark)
  while enough - too_few > 1 {
    invariant 0 <= too_few and (enough - 1) * mark < job.limit

    // The search only proposes. What it keeps has been checked, so a slip there can't miss a
    // goal.
    invariant drops.size == count and job.is_done_by(drops)

    // The two marks close in on the point where drains start to be enough.
    invariant drops == in_style(style, job, min(enough * mark, job.limit))
    invariant too_few < enough and not job.is_done_by(in_style(style, job, too_few * mark))

    marks = (too_few + enough) / 2
    proposed = lay_out(style, count, job.limit, marks * mark)
    if job.is_done_by(proposed) { (enough, drops) = (marks, proposed) } else { too_few = marks }
  }

  // The next mark up is too little, and so is anything above it.
  prove every higher in 0..=too_few * mark { not job.is_done_by(in_style(style, job, higher)) } by {
    deeper_drains_do_it_too(job, in_style(style, job, higher), in_style(style, job, too_few * mark))
  }

  Plan { job, drops }
}

// The job's drains in a style, given how deep the last one goes.
pub spec fn in_style(style: Style, job: Job, last: Depth) -> [Depth] {
  earlier = if style is :even { last } else { job.limit }
  range_list(0, job.drain_count())
    .map(index => if index + 1 < job.drain_count() { earlier } else { last })
}

proof fn a_drain_of_nothing_is_too_little(style: Style, job: Job) {
  require job.drain_count() > 0
  claim not job.is_done_by(in_style(style, job, 0))

  // At best that's one drain fewer than the job needs.
  fewer = List.filled(job.drain_count() - 1, job.limit)
  prove not job.is_done_by(fewer)
  prove in_style(:least_water, job, 0)[..job.drain_count() - 1] == fewer
  nothing_drained_changes_nothing(job.pool, job.goal(:calcium), in_style(:least_water, job, 0))
  nothing_drained_changes_nothing(job.pool, job.goal(:stabilizer), in_style(:least_water, job, 0))
  prove not job.is_done_by(in_style(:least_water, job, 0))
  deeper_drains_do_it_too(job, in_style(style, job, 0), in_style(:least_water, job, 0))
}

fn lay_out(style: Style, count: DrainCount, limit: Depth, drop: Depth) -> List<Depth> {
  match style {
    :least_water => List.filled(count - 1, limit) + [drop]
    :even => List.filled(count, drop)
  }
}

// A reading's level today, and then after each refill.
pub fn Plan.levels(self, reading: Reading) -> List<Level> {
  claim result.size == @drops.size + 1
  claim every done in 0..result.size {
    result[done] == after_each(@job.pool, reading, @drops[..done])
  }

  var levels: List<Level> = [reading.now]
  for index, drop in @drops {
    levels.push(diluted(@job.pool, levels[index], reading.tap, drop))
  }

  levels
}

pub fn Plan.final_level(self, reading: Reading) -> Level { level_after(@job.pool, reading, @drops) }

// Only `reached` is a promise that draining gets a reading to its target.
pub type Verdict = reached | stays_under | pushed_over | needs_purer_water | needs_too_many_drains

pub fn Plan.verdict(self, reading: Reading) -> Verdict {
  spec ends_on_target = after_each(@job.pool, reading, @drops) <= reading.target
  claim (result is :reached) == (reading.now > reading.target and ends_on_target)
  claim (result is :stays_under) == (reading.now <= reading.target and ends_on_target)
  claim if reading.target <= reading.tap { result is not :reached }

  // Each way of missing a target gets its own advice.
  claim (result is :pushed_over) == (reading.now <= reading.target and not ends_on_target)
  claim (result is :needs_purer_water)
    == (reading.now > reading.target and reading.target <= reading.tap)
  claim (result is :needs_too_many_drains)
    == (reading.tap < reading.target < reading.now and not ends_on_target)

  // The tap water is only blamed if it's at fault.
  claim if result is :pushed_over { reading.tap > reading.target and not @drops.is_empty() }

  is_met = @job.meets(reading, @drops)
  if reading.now <= reading.target {
    proof only_moves_toward_the_tap(@job.pool, reading, @drops, 0)
    return if is_met { :stays_under } else { :pushed_over }
  }

  if reading.target <= reading.tap {
    proof never_reaches_the_tap(@job.pool, reading, @drops)
    return :needs_purer_water
  }

  if is_met { :reached } else { :needs_too_many_drains }
}

pub proof fn never_empties_the_pool(plan: Plan) {
  claim every drop in plan.drops { plan.job.pool.water_left(drop) > 0 }

  // However deep its wing is, an L keeps some water in its main part.
  claim every drop in plan.drops { drop < plan.job.pool.shape.deep }
}

// A reading that's said to stay within its target does so after every refill, and not just the
// last.
pub proof fn stays_under_throughout(plan: Plan, reading: Reading, done: Size) {
  require plan.verdict(reading) is :stays_under and done <= plan.drops.size
  claim after_each(plan.job.pool, reading, plan.drops[..done]) <= reading.target

  only_moves_toward_the_tap(plan.job.pool, reading, plan.drops, done)
}

// A plan reaches every target that can be reached.
pub proof fn reaches_what_it_can(plan: Plan, mineral: Mineral) {
  spec reading = plan.job.reading(mineral)
  claim if plan.job.need(reading) is :drains(_) { plan.verdict(reading) is :reached }
}

// A depth that the water is lowered to, and the drains that go there, which are numbered from 1.
pub data Waterline { key first: Int, last: Int, drop: Depth }

pub fn Plan.waterlines(self) -> List<Waterline> {
  // The lines name each drain once, in order, and at its own depth.
  claim result.is_empty() == @drops.is_empty()
  claim if result.last() is some(last) { result[0].first == 1 and last.last == @drops.size }
  claim every at in 1..result.size { result[at].first == result[at - 1].last + 1 }
  claim every line in result {
    1 <= line.first <= line.last <= @drops.size
      and every number in line.first..=line.last { @drops[number - 1] == line.drop }
  }

  // Nobody is told to go past the limit.
  claim every line in result { 0 < line.drop <= @job.limit }

  // The cross-section has room for two labels, if the second is the higher.
  claim result.size <= 2 and if result.size == 2 { result[1].drop < result[0].drop }
  claim never panics

  var lines = List<Waterline>()
  for index, drop in @drops {
    if index > 0 and drop == @drops[index - 1] {
      lines[lines.size - 1].last += 1
    } else {
      lines.push(Waterline { first: index + 1, last: index + 1, drop })
    }
  }

  lines
}
