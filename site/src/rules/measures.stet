// The units that the rules work in. They're small enough that inches, centimeters, gallons and
// liters are all whole numbers of them, so a drain of exactly half the pool is exactly half.

// Lengths are in micrometers.
pub const inch = 25_400
pub const foot = 12 * inch
pub const centimeter = 10_000
pub const meter = 100 * centimeter

// Volumes are in cubic micrometers.
pub const gallon = 231 * inch * inch * inch
pub const liter = 1000 * centimeter * centimeter * centimeter

// A mineral's level is in millionths of a part per million.
pub const ppm = 1_000_000

// A safety margin is in millionths of a percent.
pub const one_percent = 1_000_000
pub const max_margin = 25 * one_percent

// These are far beyond any real pool, and keep every product within an i128.
pub const max_length = 500 * foot
pub const max_depth = 50 * foot
pub const max_level = 50_000 * ppm
pub const max_slice_volume = i128(max_length) * max_length * max_depth

// Where the side walls curve, the slope is cut into this many slices. With one for each level end,
// that's the most that any pool has.
pub const slope_slice_count = 100
pub const max_slices = slope_slice_count + 2

pub type Length = Int where 0 <= it <= max_length
pub type Depth = Int where 0 <= it <= max_depth
pub type Area = Int where 0 <= it <= max_length * max_length
pub type Volume = i128 where 0 <= it <= max_slices * max_slice_volume
pub type Level = Int where 0 <= it <= max_level
pub type Margin = Int where 0 <= it <= max_margin

pub fn divide_up(amount: i128, divisor: i128) -> i128 {
  require amount >= 0 and divisor > 0
  claim result >= 0 and amount <= result * divisor < amount + divisor

  if amount == 0 { 0 } else { (amount - 1) / divisor + 1 }
}

expect divide_up(0, 3) == 0 and divide_up(6, 3) == 2 and divide_up(7, 3) == 3
