// How many drains each reading needs.
import ./dilution { Reading, after_each, diluted, level_after }
import ./measures { Depth }
import ./pool { Pool }

// No plan is offered that has more drains than this, since nobody would carry it out.
pub const max_drains = 50

pub table Mineral | label: Str {
  calcium         | "Calcium"
  stabilizer      | "Stabilizer"
}

// `limit` is the deepest safe drain. It has to leave some water, so that every drain is partial.
pub data Job { pool: Pool, limit: Depth, calcium: Reading, stabilizer: Reading }
  where limit > 0 and pool.volume() > 0 and pool.water_left(limit) > 0

pub type DrainCount = Int where 0 <= it <= max_drains
pub type Need = nothing | drains(DrainCount) | purer_water | too_many_drains

// A reading that draining can't fix adds no drains to the plan.
pub fn Need.drain_count(self) -> DrainCount {
  if self is :drains(count) { count } else { 0 }
}

pub fn Job.reading(self, mineral: Mineral) -> Reading {
  match mineral {
    :calcium => @calcium
    :stabilizer => @stabilizer
  }
}

pub fn Job.meets(self, reading: Reading, drops: [Depth]) -> Bool {
  level_after(@pool, reading, drops) <= reading.target
}

// The level after `count` drains that each go right down to the limit.
pub spec fn Job.after_deepest(self, reading: Reading, count: DrainCount) -> Int {
  after_each(@pool, reading, List.filled(count, @limit))
}

// What it would take to bring this one reading to its target.
pub fn Job.need(self, reading: Reading) -> Need {
  claim match result {
    :nothing => reading.now <= reading.target
    :purer_water => reading.target < reading.now and reading.target <= reading.tap
    :drains(_) | :too_many_drains => reading.tap < reading.target < reading.now
  }

  claim if result is :drains(count) { @after_deepest(reading, count) <= reading.target }
  claim every fewer in 0..result.drain_count() { @after_deepest(reading, fewer) > reading.target }
  claim if result is :too_many_drains {
    every count in 0..=max_drains { @after_deepest(reading, count) > reading.target }
  }

  claim never panics

  if reading.now <= reading.target { return :nothing }
  if reading.target <= reading.tap { return :purer_water }

  var level = reading.now
  for count in 1..=max_drains {
    invariant level == @after_deepest(reading, count - 1)
    invariant every fewer in 0..count { @after_deepest(reading, fewer) > reading.target }

    level = diluted(@pool, level, reading.tap, @limit)
    prove List.filled(count, @limit)[..count - 1] == List.filled(count - 1, @limit)
    if level <= reading.target { return :drains(count) }
  }

  :too_many_drains
}
