// How many drains each reading needs.
import ./dilution { Reading, after_each, deeper_drains_end_lower, diluted, level_after }
import ./measures { Depth, Level, Margin, one_percent, ppm }
import ./pool { Pool }

// No plan is offered that has more drains than this, since nobody would carry it out.
pub const max_drains = 50

pub table Mineral | label: Str {
  calcium         | "Calcium"
  stabilizer      | "Stabilizer"
}

pub fn Mineral.other(self) -> Mineral {
  if self is :calcium { :stabilizer } else { :calcium }
}

// `limit` is the deepest safe drain. It has to leave some water, so that every drain is partial.
// Water that's only in a deep wing doesn't count.
pub data Job {
  pool: Pool,
  limit: Depth,
  calcium: Reading,
  stabilizer: Reading,

  // This is always the margin that was asked for, so the aims can be named even if it's given up.
  margin: Margin = 0,

  // Plan.new sets this if it gives up the margin, to the reading whose target that keeps.
  given_up_for: Mineral? = none,
} where 0 < limit < pool.shape.deep and pool.volume() > 0 and pool.water_left(limit) > 0

pub type DrainCount = Int where 0 <= it <= max_drains
pub type Need = nothing | drains(DrainCount) | purer_water | too_many_drains

// A reading that draining can't fix adds no drains to the plan.
pub fn Need.drain_count(self) -> DrainCount {
  if self is :drains(count) { count } else { 0 }
}

pub fn Job.reading(self, mineral: Mineral) -> Reading {
  claim result == if mineral is :calcium { @calcium } else { @stabilizer }

  match mineral {
    :calcium => @calcium
    :stabilizer => @stabilizer
  }
}

pub fn Job.meets(self, reading: Reading, drops: [Depth]) -> Bool {
  level_after(@pool, reading, drops) <= reading.target
}

// The level after `count` drains that each go right down to the limit.
pub spec fn Job.after_deepest(self, reading: Reading, count: DrainCount) -> Int {
  after_each(@pool, reading, List.filled(count, @limit))
}

// What it would take to bring this one reading to its target.
pub fn Job.need(self, reading: Reading) -> Need {
  claim match result {
    :nothing => reading.now <= reading.target
    :purer_water => reading.target < reading.now and reading.target <= reading.tap
    :drains(_) | :too_many_drains => reading.tap < reading.target < reading.now
  }

  claim if result is :drains(count) { @after_deepest(reading, count) <= reading.target }
  claim every fewer in 0..result.drain_count() { @after_deepest(reading, fewer) > reading.target }
  claim if result is :too_many_drains {
    every count in 0..=max_drains { @after_deepest(reading, count) > reading.target }
  }

  claim never panics

  if reading.now <= reading.target { return :nothing }
  if reading.target <= reading.tap { return :purer_water }

  var level = reading.now
  for count in 1..=max_drains {
    invariant level == @after_deepest(reading, count - 1)

    level = diluted(@pool, level, reading.tap, @limit)
    if level <= reading.target { return :drains(count) }
  }

  :too_many_drains
}

// The level to aim for, so that the last test has room to come out under the target.
pub fn Job.aim(self, mineral: Mineral) -> Level? {
  spec target = @reading(mineral).target
  claim (result is not none) == (@margin > 0 and @reading(mineral).now > target)

  // It's the highest whole ppm that leaves the margin to spare.
  claim if result is some(aim) {
    aim % ppm == 0
      and (target - aim) * 100 * one_percent >= target * @margin
      and (target - aim - ppm) * 100 * one_percent < target * @margin
  }

  claim if result is some(aim) { aim <= target }
  claim never panics

  reading = @reading(mineral)
  if @margin == 0 or reading.now <= reading.target { return none }

  whole = 100 * one_percent
  reading.target * (whole - @margin) / (whole * ppm) * ppm
}

// Whether this level is above the tap water's, and 50 drains to the limit or fewer get down to it.
pub spec fn Job.is_in_reach(self, reading: Reading, level: Level) -> Bool {
  reading.tap < level and any count in 0..=50 { @after_deepest(reading, count) <= level }
}

// The reading that the drains are planned for, which has its aim in place of its target. It keeps
// its target if the margin is given up, or if the aim is out of reach.
pub fn Job.goal(self, mineral: Mineral) -> Reading {
  spec typed = @reading(mineral)
  claim result.now == typed.now and result.tap == typed.tap and result.target <= typed.target
  claim result.target
    == if @given_up_for is none and @aim(mineral) is some(aim) and @is_in_reach(typed, aim) {
      aim
    } else {
      typed.target
    }

  reading = @reading(mineral)
  if @given_up_for is not none { return reading }

  aim = @aim(mineral) else return reading
  aimed = Reading { ..reading, target: aim }

  // A reading's levels don't depend on its target.
  prove every count in 0..=max_drains {
    @after_deepest(aimed, count) == @after_deepest(reading, count)
  }

  if @need(aimed) is :drains(_) { aimed } else { reading }
}

pub fn Job.drain_count(self) -> DrainCount {
  max(@need(@goal(:calcium)).drain_count(), @need(@goal(:stabilizer)).drain_count())
}

// Whether these drains meet every goal that draining can meet.
pub fn Job.is_done_by(self, drops: [Depth]) -> Bool {
  claim result == every reading in [@goal(:calcium), @goal(:stabilizer)] {
    if @need(reading) is :drains(_) { after_each(@pool, reading, drops) <= reading.target }
  }

  @is_settled_by(@goal(:calcium), drops) and @is_settled_by(@goal(:stabilizer), drops)
}

fn Job.is_settled_by(self, reading: Reading, drops: [Depth]) -> Bool {
  @need(reading) is not :drains(_) or @meets(reading, drops)
}

// The reading that governs is the one that needs the most drains, and of two that need as many,
// the one that needs more of the water replaced. Both govern if they tie on that too.
pub fn Job.is_governed_by(self, mineral: Mineral) -> Bool {
  spec fewer = min(@need(@goal(:calcium)).drain_count(), @need(@goal(:stabilizer)).drain_count())
  claim if @need(@goal(mineral)).drain_count() > fewer { result }
  claim if result { @need(@goal(mineral)) == :drains(@drain_count()) }

  mine = @goal(mineral)
  other = @goal(mineral.other())
  (count, other_count) = (@need(mine).drain_count(), @need(other).drain_count())
  count > other_count or (count == other_count and count > 0 and not other.is_stricter_than(mine))
}

pub proof fn something_governs(job: Job) {
  require job.drain_count() > 0
  claim job.is_governed_by(:calcium) or job.is_governed_by(:stabilizer)
}

// When both need as many drains, a reading governs just if any share of fresh water that's enough
// for it is enough for both.
pub proof fn thirstier_reading_governs(job: Job, mineral: Mineral) {
  require job.need(job.goal(:calcium)) is :drains(_)
    and job.need(job.goal(:calcium)) == job.need(job.goal(:stabilizer))
  claim job.is_governed_by(mineral) == every kept: Level {
    every whole: Level {
      if job.goal(mineral).can_keep(kept, whole) {
        job.goal(:calcium).can_keep(kept, whole) and job.goal(:stabilizer).can_keep(kept, whole)
      }
    }
  }

  (mine, other) = (job.goal(mineral), job.goal(mineral.other()))
  (allowed, excess) = (mine.target - mine.tap, mine.now - mine.tap)

  // The share that puts this reading exactly on its goal settles it.
  prove mine.can_keep(allowed, excess)
  prove other.can_keep(allowed, excess) == job.is_governed_by(mineral)
}

// Once a target has been met, further drains for the other reading's sake don't undo that.
proof fn more_drains_only_help(job: Job, reading: Reading, count: DrainCount, more: DrainCount) {
  require reading.tap <= reading.now and count <= more
  claim reading.tap <= job.after_deepest(reading, more) <= job.after_deepest(reading, count)

  if more > 0 {
    more_drains_only_help(job, reading, min(count, more - 1), more - 1)
  }
}

pub proof fn deepest_drains_do_the_job(job: Job) {
  claim job.is_done_by(List.filled(job.drain_count(), job.limit))

  if job.need(job.goal(:calcium)) is :drains(count) {
    more_drains_only_help(job, job.goal(:calcium), count, job.drain_count())
  }

  if job.need(job.goal(:stabilizer)) is :drains(count) {
    more_drains_only_help(job, job.goal(:stabilizer), count, job.drain_count())
  }
}

// If some drains do the job, so do any that each go at least as deep.
pub proof fn deeper_drains_do_it_too(job: Job, drops: [Depth], deeper: [Depth]) {
  require drops.size == deeper.size and every index, drop in drops { drop <= deeper[index] }
  claim if job.is_done_by(drops) { job.is_done_by(deeper) }

  if job.need(job.goal(:calcium)) is :drains(_) {
    deeper_drains_end_lower(job.pool, job.goal(:calcium), drops, deeper)
  }

  if job.need(job.goal(:stabilizer)) is :drains(_) {
    deeper_drains_end_lower(job.pool, job.goal(:stabilizer), drops, deeper)
  }
}
