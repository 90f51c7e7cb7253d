// Pools, jobs and plans for the tests of the rules.
import ./dilution { Reading }
import ./job { Job }
import ./measures { Depth, Volume, foot, inch, meter, one_percent, ppm }
import ./plan { Plan, Style }
import ./pool { Pool }
import ./shape { Shape }

// 40 by 20 ft. It's 3 ft deep for 10 ft, falls to 9 ft over the next 18, and holds 4,920 cubic
// feet.
pub const diving_pool = Shape {
  outline: :rectangle,
  length: 40 * foot,
  width: 20 * foot,
  shallow: 3 * foot,
  deep: 9 * foot,
  shelf: 10 * foot,
  slope: 18 * foot,
}

// This is 4 ft deep all over, so each foot is a quarter of its water.
pub const level_pool = Shape { ..diving_pool, shallow: 4 * foot, deep: 4 * foot }

pub fn cubic_feet(count: Int) -> Volume { i128(count) * foot * foot * foot }

pub fn reading(now: Int, tap: Int, target: Int) -> Reading {
  Reading { now: now * ppm, tap: tap * ppm, target: target * ppm }
}

// A reading that needs nothing.
pub const fine = reading(30, 0, 50)

pub fn level_plan(
  limit: Depth,
  calcium: Reading,
  stabilizer: Reading,
  style: Style = :least_water,
  margin: Int = 0,
) -> Plan {
  job = Job { pool: Pool(level_pool), limit, calcium, stabilizer, margin: margin * one_percent }
  Plan(job, style, inch)
}

pub type Ppm = Int where 1 <= it <= 500

// This stops just short of the diving pool's floor, and seldom falls on a mark of the tape.
pub type Millimeters = Int where 1 <= it <= 2743

// A drawn reading that's over its target, which is above the tap water's level.
pub data HighReading { tap: Ppm, allowed: Ppm, excess: Ppm }

pub fn HighReading.reading(self) -> Reading {
  reading(@tap + @allowed + @excess, @tap, @tap + @allowed)
}

pub fn diving_job(limit: Millimeters, calcium: Reading, stabilizer: Reading) -> Job {
  Job { pool: Pool(diving_pool), limit: limit * meter / 1000, calcium, stabilizer }
}
