import ./measures { foot, inch, max_level, max_margin }
import ./samples { level_pool, reading }

fn need_in_level_pool(limit: Depth, mineral: Reading) -> Need {
  Job { pool: Pool(level_pool), limit, calcium: mineral, stabilizer: mineral }.need(mineral)
}

test "landing exactly on the target is enough" {
  expect need_in_level_pool(2 * foot, reading(100, 0, 50)) == :drains(1)
  expect need_in_level_pool(2 * foot, reading(101, 0, 50)) == :drains(2)
  expect need_in_level_pool(16 * inch, reading(900, 0, 400)) == :drains(2)
}

test "hard tap water takes more drains" {
  expect need_in_level_pool(2 * foot, reading(800, 0, 400)) == :drains(1)
  expect need_in_level_pool(2 * foot, reading(800, 350, 400)) == :drains(4)
}

test "a reading at or under its target needs nothing, whatever the tap water has" {
  expect need_in_level_pool(foot, reading(each(0, 400), each(0, 400, 900), 400)) == :nothing
}

test "a target at or under the tap water's level needs purer water" {
  expect need_in_level_pool(47 * inch, reading(800, each(400, 401, 900), 400)) == :purer_water
  expect need_in_level_pool(47 * inch, reading(1, 0, 0)) == :purer_water
}

test "fifty drains are planned, and fifty-one aren't" {
  // Fifty drains of an inch leave (47/48)^50 of the old water, which is 34.9%.
  expect need_in_level_pool(inch, reading(1000, 0, 350)) == :drains(50)
  expect need_in_level_pool(inch, reading(1000, 0, 348)) == :too_many_drains
}

fn calcium_aim(calcium: Reading, margin: Margin) -> Level? {
  Job { pool: Pool(level_pool), limit: foot, calcium, stabilizer: calcium, margin }.aim(:calcium)
}

test "an aim is the target less the margin, rounded down to a whole ppm" {
  expect calcium_aim(reading(950, 180, 350), 5 * one_percent) == 332 * ppm
  expect calcium_aim(reading(950, 180, 350), 10 * one_percent) == 315 * ppm
  expect calcium_aim(reading(950, 180, 350), 1) == 349 * ppm
  expect calcium_aim(reading(950, 180, 0), max_margin) == 0
  expect calcium_aim(Reading { now: max_level, tap: 0, target: max_level - 1 }, 1) == 49_999 * ppm
}

test "there's no aim without a margin, or for a reading that's within its target" {
  expect calcium_aim(reading(950, 180, 350), 0) is none
  expect calcium_aim(reading(each(340, 350), 180, 350), max_margin) is none
}
