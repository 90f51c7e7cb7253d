// Pools for the tests of the rules.
import ./dilution { Reading }
import ./measures { Volume, foot, ppm }
import ./shape { Shape }

// 40 by 20 ft. It's 3 ft deep for 10 ft, falls to 9 ft over the next 18, and holds 4,920 cubic
// feet.
pub const diving_pool = Shape {
  outline: :rectangle,
  length: 40 * foot,
  width: 20 * foot,
  shallow: 3 * foot,
  deep: 9 * foot,
  shelf: 10 * foot,
  slope: 18 * foot,
}

// This is 4 ft deep all over, so each foot is a quarter of its water.
pub const level_pool = Shape { ..diving_pool, shallow: 4 * foot, deep: 4 * foot }

pub fn cubic_feet(count: Int) -> Volume { i128(count) * foot * foot * foot }

pub fn reading(now: Int, tap: Int, target: Int) -> Reading {
  Reading { now: now * ppm, tap: tap * ppm, target: target * ppm }
}
