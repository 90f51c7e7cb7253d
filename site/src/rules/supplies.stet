// The water, time, money and salt that a plan takes.
import ./dilution { Reading }
import ./measures { Level, Volume, divide_up, gallon, liter, ppm }
import ./plan { Plan }

pub const nanoliter = liter / 1_000_000_000
pub const dollar = 1_000_000_000

pub const max_flow = 10_000 * (gallon / nanoliter)
pub const max_price = 1000 * dollar

// A flow is in nanoliters a minute, and a price is in billionths of a dollar for 1,000 gallons.
pub type Flow = Int where 0 < it <= max_flow
pub type Price = Int where 0 <= it <= max_price

pub data Tap { flow: Flow, price: Price }

// A minute that's begun counts as a whole one.
pub fn Tap.minutes_to_fill(self, water: Volume) -> Int {
  Int(divide_up(water, i128(@flow) * nanoliter))
}

pub fn Tap.cents_for(self, water: Volume) -> Int {
  divisor = i128(gallon) * 1000 * (dollar / 100)
  Int((water * @price + divisor / 2) / divisor)
}

pub fn total_water(plan: Plan) -> Volume {
  plan.drops.sum(drop => plan.job.pool.water_drained(drop))
}

// The milligrams of salt that leave with the drains, less what the tap water brings in.
pub fn salt_lost(plan: Plan, salt: Reading) -> Int {
  milligrams_to_raise(plan.job.pool.volume(), plan.final_level(salt), salt.now)
}

// The milligrams of salt to add after the last refill.
pub fn salt_to_add(plan: Plan, salt: Reading) -> Int {
  milligrams_to_raise(plan.job.pool.volume(), plan.final_level(salt), salt.target)
}

// One part per million is a milligram in each liter.
fn milligrams_to_raise(water: Volume, from: Level, to: Level) -> Int {
  claim if from >= to { result == 0 }
  claim if from < to {
    (result - 1) * ppm * liter < (to - from) * water <= result * ppm * liter
  }

  Int(divide_up(max(to - from, 0) * water, i128(ppm) * liter))
}
