import ./measures { foot, inch, ppm }
import ./samples { diving_pool, level_pool, reading }

test "each refill brings in the tap water's own minerals" {
  pool = Pool(level_pool)
  calcium = reading(900, 100, 400)
  expect level_after(pool, calcium, []) == 900 * ppm
  expect level_after(pool, calcium, [2 * foot]) == 500 * ppm
  expect level_after(pool, calcium, [2 * foot, foot]) == 400 * ppm
}

test "tap water that's harder than the pool raises its level" {
  expect level_after(Pool(level_pool), reading(200, 600, 400), [foot]) == 300 * ppm
}

test "the share that's replaced follows the floor, and not the depth" {
  // Two thirds of the way down the deep end, 990 of 4,920 cubic feet are left.
  expect level_after(Pool(diving_pool), reading(492, 0, 50), [6 * foot]) == 99 * ppm
}

test "a hundred drains of all but an inch still leave the pool above the tap water" {
  drops = List<Depth>.filled(100, 47 * inch)
  expect level_after(Pool(level_pool), reading(900, 100, 100), drops) > 100 * ppm
}
