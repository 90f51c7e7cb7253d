import ./job { Job }
import ./measures { centimeter, meter }
import ./pool { Pool }
import ./samples { reading }
import ./shape { Shape }

const kilogram = 1_000_000

// This drains half and then a quarter of 100,000 liters, which keeps 3/8 of the old water.
fn two_drains() -> Plan {
  shape = Shape {
    outline: :rectangle,
    length: 10 * meter,
    width: 5 * meter,
    shallow: 2 * meter,
    deep: 2 * meter,
    shelf: 0,
    slope: 0,
  }

  job = Job {
    pool: Pool(shape),
    limit: meter,
    calcium: reading(900, 100, 400),
    stabilizer: reading(0, 0, 50),
  }

  Plan(job, :least_water, centimeter)
}

test "the water is that of every drain" { expect total_water(two_drains()) == i128(liter) * 75_000 }

test "time is rounded up to a minute, and money to the nearest cent" {
  tap = Tap { flow: 9 * gallon / nanoliter, price: 7 * dollar }
  expect tap.minutes_to_fill(900 * gallon) == 100 and tap.minutes_to_fill(901 * gallon) == 101
  expect tap.cents_for(901 * gallon) == 631 and tap.cents_for(902 * gallon) == 631
}

test "half a cent goes up, and no water takes no time or money" {
  tap = Tap { flow: gallon / nanoliter, price: 5 * dollar }
  expect tap.cents_for(gallon) == 1 and tap.cents_for(gallon - 1) == 0
  expect tap.minutes_to_fill(0) == 0 and tap.cents_for(0) == 0
}

test "tap water that's saltier than the pool loses no salt, and leaves less to add" {
  // The pool ends at 1,300 ppm.
  expect salt_lost(two_drains(), reading(800, 1600, 3200)) == 0
  expect salt_to_add(two_drains(), reading(800, 1600, 3200)) == 190 * kilogram
}

test "a later drain takes out less salt, since the water is weaker by then" {
  expect salt_lost(two_drains(), reading(3200, 0, 3200)) == 200 * kilogram
  expect salt_to_add(two_drains(), reading(3200, 0, 3200)) == 200 * kilogram
}

test "salt in the tap water doesn't have to be bought" {
  expect salt_to_add(two_drains(), reading(3200, 800, 3200)) == 150 * kilogram
}

test "the salt to add aims at the target, and not at today's level" {
  expect salt_lost(two_drains(), reading(2400, 0, 3200)) == 150 * kilogram
  expect salt_to_add(two_drains(), reading(2400, 0, 3200)) == 230 * kilogram
  expect salt_to_add(two_drains(), reading(9000, 0, 3200)) == 0
}
