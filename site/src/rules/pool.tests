import ./measures { foot, inch, max_depth, max_length }
import ./samples { cubic_feet, diving_pool, level_pool }
import ./shape { Outline, Wing }

test "a drain takes less per foot once the floor shows" {
  pool = Pool(diving_pool)
  expect pool.volume() == cubic_feet(4920)
  expect pool.water_drained(3 * foot) == cubic_feet(2400)

  // 3 ft is left over the deep end's 12 ft, and a wedge over 9 ft of the slope.
  expect pool.water_left(6 * foot) == cubic_feet(720 + 270)
  expect pool.water_left(9 * foot) == 0
}

fn with_wing(depth: Depth) -> Pool {
  Pool(Shape { ..diving_pool, outline: :ell(Wing { length: 10 * foot, width: 15 * foot, depth }) })
}

test "a wing that's as deep as the shallow end runs dry with it" {
  pool = with_wing(3 * foot)
  expect pool.volume() == cubic_feet(4920 + 450)

  // The surface is 800 + 150 square feet, until the wing runs dry with the shallow end.
  expect pool.water_drained(2 * foot) == cubic_feet(2 * 950)
  expect pool.water_left(3 * foot) == cubic_feet(2520)
  expect pool.water_left(6 * foot) == cubic_feet(990)
}

test "any other wing holds water down to its own floor" {
  expect with_wing(0).volume() == cubic_feet(4920)
  expect with_wing(foot).water_drained(2 * foot) == cubic_feet(2 * 800 + 150)
  expect with_wing(12 * foot).volume() == cubic_feet(4920 + 1800)
  expect with_wing(12 * foot).water_left(6 * foot) == cubic_feet(990 + 900)
  expect with_wing(12 * foot).water_left(10 * foot) == cubic_feet(300)
}

test "a round pool is a cylinder" {
  pool =
    Pool(Shape { ..level_pool, outline: each(Outline.oval, Outline.rounded), width: 40 * foot })
  expect cubic_feet(5026) < pool.volume() < cubic_feet(5027)
}

test "an oval that slopes from wall to wall is exactly half full at half its mean depth" {
  pool = Pool(Shape { ..diving_pool, outline: :oval, deep: 5 * foot, shelf: 0, slope: 40 * foot })
  expect 2 * pool.water_left(2 * foot) == pool.volume()
}

test "any shape has a volume, which no drain exceeds" (shape: Shape, drop: Depth) {
  pool = Pool(shape)
  expect pool.water_drained(drop) <= pool.volume()
}

test "a puddle that lies in a round end holds what calculus says" {
  shape = Shape {
    outline: :rounded,
    length: 11 * foot,
    width: foot,
    shallow: 0,
    deep: inch,
    shelf: 10 * foot,
    slope: foot,
  }

  // That's 1/8 + π/16 + 1/12 square feet, times an inch.
  exact = 0.4046829 * F64(foot * foot * inch)
  expect (F64(Pool(shape).volume()) - exact).abs() <= 0.0001 * exact
}

// A slice's area is the difference of two floats, which mustn't come out negative.
test "a slope of a few hairs at either tip of the largest curved pool still has a volume" {
  slope = each(1, 100, 250)
  shape = Shape {
    outline: each(Outline.oval, Outline.rounded),
    length: max_length,
    width: max_length,
    shallow: max_depth - 1,
    deep: max_depth,
    shelf: each(0, max_length - slope),
    slope,
  }

  // That's π × 250² × 50 cubic feet.
  expect cubic_feet(9_817_476) < Pool(shape).volume() < cubic_feet(9_817_478)
}

type Feet = Int where 1 <= it <= 60
type FeetOrNone = Int where 0 <= it <= 60
type Inches = Int where 0 <= it <= 72
type Walls = straight | ell | rounded | oval

test "the slices agree with sounding the pool at many points" (
  width: Feet,
  wing: (Feet, Feet, Inches),
  shelf: FeetOrNone,
  slope: FeetOrNone,
  deep_end: FeetOrNone,
  shallow: Inches,
  fall: Inches,
  drop: Inches,
) {
  for walls in Walls.all {
    shape = Shape {
      outline: match walls {
        :straight => :rectangle
        :ell => :ell(Wing { length: wing.0 * foot, width: wing.1 * foot, depth: wing.2 * inch })
        :rounded => :rounded
        :oval => :oval
      },
      length: (shelf + slope + deep_end) * foot,
      width: width * foot,
      shallow: shallow * inch,
      deep: (shallow + fall) * inch,
      shelf: shelf * foot,
      slope: slope * foot,
    }

    // The second waterline always meets the slope, where the volume is hardest to get right.
    allowed = 0.0001 * sounded_volume(shape, 0.0)
    for depth in [drop * inch, shallow * inch + fall * inch * drop / 72] {
      error = F64(Pool(shape).water_left(depth)) - sounded_volume(shape, F64(depth))
      expect error.abs() <= allowed
    }
  }
}

// A slow model, which adds up width times depth at 2,000 points along each part of the floor.
fn sounded_volume(shape: Shape, drop: F64) -> F64 {
  (brink, bottom) = (F64(shape.shelf), F64(shape.shelf + shape.slope))
  sounded_between(shape, drop, 0.0, brink)
    + sounded_between(shape, drop, brink, bottom)
    + sounded_between(shape, drop, bottom, F64(shape.length))
    + sounded_wing(shape, drop)
}

// A wing is sounded as a pool of its own, with a level floor.
fn sounded_wing(shape: Shape, drop: F64) -> F64 {
  :ell(Wing { length, width, depth }) = shape.outline else return 0.0
  wing = Shape {
    outline: :rectangle,
    length,
    width,
    shallow: depth,
    deep: depth,
    shelf: length,
    slope: 0,
  }

  sounded_between(wing, drop, 0.0, F64(length))
}

fn sounded_between(shape: Shape, drop: F64, from: F64, to: F64) -> F64 {
  if from == to { return 0.0 }

  step = (to - from) / 2000.0
  var total = 0.0
  for index in 0..2000 {
    x = from + (F64(index) + 0.5) * step
    down_slope = ((x - F64(shape.shelf)) / F64(shape.slope)).clamp(0.0, 1.0)
    depth = F64(shape.shallow) + down_slope * F64(shape.deep - shape.shallow)
    total += max(depth - drop, 0.0) * width_at(shape, x) * step
  }

  total
}

fn width_at(shape: Shape, x: F64) -> F64 {
  (length, width) = (F64(shape.length), F64(shape.width))
  radius = match shape.outline {
    :oval => length / 2.0
    :rounded => min(length, width) / 2.0
    else => return width
  }

  outward = max(radius - min(x, length - x), 0.0) / radius
  width * (1.0 - outward * outward).sqrt()
}
