// The water, time, money and salt that a plan takes.
import ./dilution { Reading, after_each, only_moves_toward_the_tap }
import ./measures { Level, Volume, divide_up, gallon, liter, ppm }
import ./plan { Plan }
import ./pool { deeper_leaves_less }

pub const nanoliter = liter / 1_000_000_000
pub const dollar = 1_000_000_000

// A millionth of a liter a minute is the least that can be typed. At a thousandth of that, the
// largest pool's minutes wouldn't fit in an Int.
const min_flow = 1000
pub const max_flow = 10_000 * (gallon / nanoliter)
pub const max_price = 1000 * dollar

// A flow is in nanoliters a minute, and a price is in billionths of a dollar for 1,000 gallons.
pub type Flow = Int where min_flow <= it <= max_flow
pub type Price = Int where 0 <= it <= max_price

pub data Tap { flow: Flow, price: Price }

// A minute that's begun counts as a whole one.
pub fn minutes_to_move(water: Volume, flow: Flow) -> Int {
  claim (result - 1) * flow * nanoliter < water <= result * flow * nanoliter
  claim never panics

  Int(divide_up(water, i128(flow) * nanoliter))
}

pub fn Tap.minutes_to_fill(self, water: Volume) -> Int {
  claim (result - 1) * @flow * nanoliter < water <= result * @flow * nanoliter
  claim never panics

  minutes_to_move(water, @flow)
}

// This is the nearest cent, and half a cent goes up.
pub fn Tap.cents_for(self, water: Volume) -> Int {
  spec half_cent = 1000 * gallon * dollar / 200
  claim (2 * result - 1) * half_cent <= water * @price < (2 * result + 1) * half_cent
  claim never panics

  divisor = i128(gallon) * 1000 * (dollar / 100)
  Int((water * @price + divisor / 2) / divisor)
}

// What it takes to fill the pool again from each waterline.
pub fn total_water(plan: Plan) -> Volume {
  spec pool = plan.job.pool
  claim result == plan.drops.sum(drop => pool.water_left(0) - pool.water_left(drop))

  // Nobody is billed for more water than safe drains could take out.
  claim result <= plan.drops.size * pool.water_drained(plan.job.limit)

  prove every drop in plan.drops {
    pool.water_drained(drop) <= pool.water_drained(plan.job.limit)
  } by {
    deeper_leaves_less(pool, drop, plan.job.limit)
  }

  plan.drops.sum(drop => plan.job.pool.water_drained(drop))
}

// The milligrams of salt that leave with the drains, less what the tap water brings in.
pub fn salt_lost(plan: Plan, salt: Reading) -> Int {
  claim makes_up(plan, result, salt.now - after_each(plan.job.pool, salt, plan.drops))

  milligrams_to_raise(plan.job.pool.volume(), plan.final_level(salt), salt.now)
}

// The milligrams of salt to add after the last refill.
pub fn salt_to_add(plan: Plan, salt: Reading) -> Int {
  claim makes_up(plan, result, salt.target - after_each(plan.job.pool, salt, plan.drops))

  // Too much salt takes another drain to undo, so none is added to water that has enough.
  claim result >= 0 and if salt.target <= min(salt.now, salt.tap) { result == 0 }

  proof only_moves_toward_the_tap(plan.job.pool, salt, plan.drops, 0)
  milligrams_to_raise(plan.job.pool.volume(), plan.final_level(salt), salt.target)
}

// Whether these are the fewest milligrams that raise the full pool's level by `shortfall`.
spec fn makes_up(plan: Plan, milligrams: Int, shortfall: Int) -> Bool {
  missing = max(shortfall, 0) * plan.job.pool.volume()
  (milligrams - 1) * ppm * liter < missing <= milligrams * ppm * liter
}

// One part per million is a milligram in each liter.
fn milligrams_to_raise(water: Volume, from: Level, to: Level) -> Int {
  claim if from >= to { result == 0 }
  claim if from < to {
    (result - 1) * ppm * liter < (to - from) * water <= result * ppm * liter
  }

  claim never panics

  Int(divide_up(max(to - from, 0) * water, i128(ppm) * liter))
}
