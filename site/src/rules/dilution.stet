// What draining and refilling does to a mineral's level.
import ./measures { Depth, Level, Volume, divide_up }
import ./pool { Pool, deeper_leaves_less }

// One mineral's level in the pool and in the tap water, and the level that's wanted.
pub data Reading { now: Level, tap: Level, target: Level }

// Whether keeping `kept` parts in `whole` of today's water, with the rest from the tap, is on
// target.
pub spec fn Reading.can_keep(self, kept: Level, whole: Level) -> Bool {
  @now * kept + @tap * (whole - kept) <= @target * whole
}

// Whether this reading may keep a smaller share of what it has beyond the tap water's level.
pub fn Reading.is_stricter_than(self, other: Reading) -> Bool {
  i128(@target - @tap) * (other.now - other.tap) < i128(other.target - other.tap) * (@now - @tap)
}

// The level once `kept` of the pool's water has been topped up to `whole` from the tap. It's
// rounded up, so that rounding can never make a target look as if it's met.
fn mix(level: Level, tap: Level, kept: Volume, whole: Volume) -> Level {
  require kept <= whole and whole > 0
  spec mineral = level * kept + tap * (whole - kept)
  claim mineral <= result * whole < mineral + whole
  claim min(level, tap) <= result <= max(level, tap)
  claim if kept > 0 and level > tap { result > tap }
  claim never panics

  Int(divide_up(level * kept + tap * (whole - kept), whole))
}

// The level after one drain and its refill.
pub fn diluted(pool: Pool, level: Level, tap: Level, drop: Depth) -> Level {
  require pool.volume() > 0
  spec mineral = level * pool.water_left(drop) + tap * (pool.volume() - pool.water_left(drop))
  claim mineral <= result * pool.volume() < mineral + pool.volume()
  claim never panics

  proof deeper_leaves_less(pool, 0, drop)
  mix(level, tap, pool.water_left(drop), pool.volume())
}

// The level after each of the drains in turn, with a refill after each.
pub fn level_after(pool: Pool, reading: Reading, drops: [Depth]) -> Level {
  require pool.volume() > 0
  claim result == after_each(pool, reading, drops)
  claim never panics

  var level = reading.now
  for drop in drops { level = diluted(pool, level, reading.tap, drop) }
  level
}

pub spec fn after_each(pool: Pool, reading: Reading, drops: [Depth]) -> Level {
  require pool.volume() > 0

  last = drops.last() else return reading.now
  diluted(pool, after_each(pool, reading, drops[..drops.size - 1]), reading.tap, last)
}

pub proof fn nothing_drained_changes_nothing(pool: Pool, reading: Reading, drops: [Depth]) {
  require pool.volume() > 0 and drops.last() == 0
  claim after_each(pool, reading, drops) == after_each(pool, reading, drops[..drops.size - 1])
}

// No refill turns a level back, or takes it past the tap water's.
pub proof fn only_moves_toward_the_tap(pool: Pool, reading: Reading, drops: [Depth], done: Size) {
  require pool.volume() > 0 and done <= drops.size

  spec midway = after_each(pool, reading, drops[..done])
  spec end = after_each(pool, reading, drops)
  claim if reading.now <= reading.tap { reading.now <= midway <= end <= reading.tap }
  claim if reading.tap <= reading.now { reading.tap <= end <= midway <= reading.now }

  if drops.size > 0 {
    only_moves_toward_the_tap(pool, reading, drops[..drops.size - 1], min(done, drops.size - 1))
  }
}

// However many partial drains there are, the pool never gets down to a target that's at or below
// the tap water's level.
pub proof fn never_reaches_the_tap(pool: Pool, reading: Reading, drops: [Depth]) {
  require pool.volume() > 0 and reading.target < reading.now and reading.target <= reading.tap
  require every drop in drops { pool.water_left(drop) > 0 }
  claim after_each(pool, reading, drops) > reading.target

  if drops.size > 0 {
    never_reaches_the_tap(pool, reading, drops[..drops.size - 1])
  }
}

// Starting lower and draining deeper can only end lower.
pub proof fn deeper_dilutes_more(
  pool: Pool,
  tap: Level,
  low: Level,
  high: Level,
  drop: Depth,
  deeper: Depth,
) {
  require pool.volume() > 0 and tap <= low <= high and drop <= deeper
  claim tap <= diluted(pool, low, tap, deeper) <= diluted(pool, high, tap, drop)

  deeper_leaves_less(pool, drop, deeper)
}

pub proof fn deeper_drains_end_lower(
  pool: Pool,
  reading: Reading,
  drops: [Depth],
  deeper: [Depth],
) {
  require pool.volume() > 0 and reading.tap <= reading.now
  require drops.size == deeper.size and every index, drop in drops { drop <= deeper[index] }
  claim reading.tap <= after_each(pool, reading, deeper) <= after_each(pool, reading, drops)

  if drops.size > 0 {
    last = drops.size - 1
    deeper_drains_end_lower(pool, reading, drops[..last], deeper[..last])
    (low, high) =
      (after_each(pool, reading, deeper[..last]), after_each(pool, reading, drops[..last]))
    deeper_dilutes_more(pool, reading.tap, low, high, drops[last], deeper[last])
  }
}
