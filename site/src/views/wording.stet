// The sentences that describe a plan.
import ../entry/form { Estimate }
import ../entry/units { Units, dollars, hours, unit_of }
import ../rules/dilution { Reading, after_each }
import ../rules/job { Job, Mineral, max_drains }
import ../rules/measures { Level, Volume, ppm }
import ../rules/plan { Plan, Waterline }
import ../rules/supplies { salt_lost }

const all_is_well = "No drain is needed"

pub fn headline(plan: Plan) -> Text {
  // A pool that draining can't help has no drains either, and mustn't be told that all is well.
  spec calcium = plan.job.calcium
  spec stabilizer = plan.job.stabilizer
  claim (result == all_is_well)
    == (calcium.now <= calcium.target and stabilizer.now <= stabilizer.target)

  match plan.drops.size {
    0 if missed_targets(plan).is_empty() => all_is_well
    0 => "Partial drains won't do it"
    1 => "Drain and refill once"
    2 => "Drain and refill twice"
    else => "Drain and refill {plan.drops.size} times"
  }
}

// The page shows a warning for each of these.
pub fn missed_targets(plan: Plan) -> List<Mineral> {
  claim every mineral: Mineral {
    reading = plan.job.reading(mineral)
    ends_over = after_each(plan.job.pool, reading, plan.drops) > reading.target
    result.count(missed => missed == mineral) == if ends_over { 1 } else { 0 }
  }

  // A warning's words come from the verdict, so the two have to agree.
  claim every mineral: Mineral {
    result.has(mineral) == (plan.verdict(plan.job.reading(mineral)) is not :reached | :stays_under)
  }

  Mineral.all.filter(mineral => not plan.keeps(mineral))
}

pub fn drain_numbers(line: Waterline) -> Text {
  if line.first == line.last { "Drain {line.first}" } else { "Drains {line.first}–{line.last}" }
}

pub fn instruction(plan: Plan, units: Units) -> Text {
  lines = plan.waterlines()
  if lines is [only] {
    how_often = if only.last > 1 { " each time" } else { "" }
    return "Lower the water {units.show(:drop, only.drop)}{how_often}."
  }

  parts =
    lines.map(line => "{units.show(:drop, line.drop)} for {drain_numbers(line).lower_ascii()}")
  "Lower the water {parts.join(", and ")}."
}

pub data RefillText { water: Text, time: Text, cost: Text }

// What it takes to put this much water back, be it one drain's or the whole plan's.
pub fn refill_text(estimate: Estimate, water: Volume) -> RefillText {
  RefillText {
    water: estimate.units.volume(water),
    time: hours(estimate.tap.minutes_to_fill(water)),
    cost: dollars(estimate.tap.cents_for(water)),
  }
}

// What to do about salt in a pool that needs no drain.
pub fn salt_today(estimate: Estimate) -> Text? {
  // Salt isn't put in water that has yet to be replaced.
  claim (result is not none)
    == (estimate.salt is not none and headline(estimate.plan) == all_is_well)

  (plan, units) = (estimate.plan, estimate.units)
  salt = try estimate.salt
  if not plan.drops.is_empty() or not missed_targets(plan).is_empty() { return none }

  (now, target) = (exact(salt.now), exact(salt.target))
  if estimate.salt_dose() is some(dose) {
    "Add {units.weight(dose)} of salt now ({units.bags(dose)}), to bring it to {target} ppm."
  } else if salt.now > salt.target {
    "Salt is at {now} ppm, over its target of {target}, so add none. This page plans no drains for salt."
  } else if salt.now < salt.target {
    "Salt is at {now} ppm, which is near enough to its target of {target}, so add none."
  } else {
    "Salt is at its target of {target} ppm, so add none."
  }
}

// What to do about salt after the drains.
pub fn salt_advice(estimate: Estimate, salt: Reading) -> Text {
  loss = "The pool loses {estimate.units.weight(salt_lost(estimate.plan, salt))} of salt."
  target = exact(salt.target)
  if estimate.salt_dose() is some(dose) {
    return "{loss} Add {estimate.units.weight(dose)} after the last refill, to bring it to {target} ppm."
  }

  level = estimate.plan.final_level(salt)
  miss = if level > salt.target { ", which is over its target of {target}" } else { "" }
  "{loss} It ends at {forecast(level, salt)} ppm{miss}, so add none."
}

pub fn bare_floor(plan: Plan, units: Units) -> Text? {
  // No drain reaches a floor without a warning, and there's no warning unless one does.
  claim (result is not none) == any drop in plan.drops {
    drop >= plan.job.pool.shape.shallow
      or (plan.job.pool.shape.outline is :ell(wing) and drop >= wing.depth)
  }

  shape = plan.job.pool.shape
  deepest = try plan.drops.max()
  is_wing_bare = shape.outline is :ell(wing) and deepest >= wing.depth
  floors = match (deepest >= shape.shallow, is_wing_bare) {
    (true, true) => "both the shallow floor and the wing's floor"
    (true, false) => "the shallow floor"
    (false, true) => "the wing's floor"
    (false, false) => return none
  }

  "Lowering the water {units.show(:drop, deepest)} uncovers {floors}. A vinyl liner can shift or shrink when it's bare, and plaster can crack in the sun."
}

// This is only asked of a job that has drains.
pub fn what_governs(job: Job) -> Text {
  [governor] = Mineral.all.filter(mineral => job.is_governed_by(mineral))
    else return "Calcium and stabilizer govern equally."

  other = governor.other()
  drains = job.drain_count().with_noun("drain", "drains")
  reason = match job.need(job.goal(other)) {
    :drains(count) if count == job.drain_count() =>
      "both readings need {drains}, but it needs more of the water replaced"
    :drains(count) => "it needs {drains}, where {other.name} needs {count}"
    :nothing => "{other.name} isn't over its target today"
    :purer_water | :too_many_drains => "the {other.name} target is out of reach"
  }

  "{governor.label} governs: {reason}."
}

// What's said of one reading. The page shows `outlook`, as a warning or under the reading's chart.
// A copy has no charts, so it adds `notes`, which give the levels that the outlook leaves out.
pub data ReadingText { outlook: Text, notes: List<Text> = [] }

pub fn reading_text(plan: Plan, mineral: Mineral) -> ReadingText {
  reading = plan.job.reading(mineral)
  (now, tap, target) = (exact(reading.now), exact(reading.tap), exact(reading.target))
  end = forecast(plan.final_level(reading), reading)
  name = mineral.label
  course = if now == end { "starts and ends at {now}" } else { "goes from {now} to {end}" }
  both_ends: List<Text> = if plan.drops.is_empty() { [] } else { ["{name} {course} ppm."] }

  match plan.verdict(reading) {
    :reached => ReadingText {
      outlook: "{name} falls from {now} to {end} ppm, which meets {what_is_met(plan, mineral)}.",
    }
    :stays_under if now == end => ReadingText {
      outlook: "{name} is at {now} ppm, which is within its target of {target}.",
      notes: both_ends,
    }
    :stays_under => ReadingText {
      outlook: "{name} goes from {now} to {end} ppm, and stays within its target of {target}.",
    }
    :pushed_over => ReadingText {
      outlook: "{name} rises from {now} to {end} ppm, past its target of {target}, because the tap water has {tap}. Refill with purer water to avoid that.",
    }
    :needs_purer_water if reading.tap == 0 => ReadingText {
      outlook: "{name} can't reach 0 ppm by partial drains, because each one leaves some behind. Choose a target above 0.",
      notes: both_ends + missed_aim(plan.job, mineral, end),
    }
    :needs_purer_water => ReadingText {
      outlook: "{name} can't reach {target} ppm by partial drains, because the tap water itself has {tap}. Choose a target above {tap}, or refill with purer water.",
      notes: both_ends + missed_aim(plan.job, mineral, end),
    }
    :needs_too_many_drains => ReadingText {
      outlook: "{name} would take more than {max_drains} drains within your limit to reach {target} ppm. Choose a higher target, or ask a pool service whether a deeper drain is safe.",
      notes: both_ends + missed_aim(plan.job, mineral, end),
    }
  }
}

// This is only asked of a reading that reaches its target.
fn what_is_met(plan: Plan, mineral: Mineral) -> Text {
  reading = plan.job.reading(mineral)
  target = "its target of {exact(reading.target)}"
  aim = plan.job.aim(mineral) else return target
  if plan.final_level(reading) <= aim { return "its aim of {exact(aim)} and {target}" }
  if plan.job.given_up_for is some(other) {
    kept = "{other.name} within its target of {exact(plan.job.reading(other).target)}"
    return "{target}. Its aim of {exact(aim)} is given up to keep {kept}"
  }

  reason = if aim > reading.tap {
    "that would take more than {max_drains} drains within your limit"
  } else if reading.tap == 0 {
    "each drain leaves some behind"
  } else {
    "the tap water itself has {exact(reading.tap)}"
  }

  "{target}, but not its aim of {exact(aim)}, because {reason}"
}

// Where a reading ends if it misses its target. Its outlook gives the reason.
pub fn shortfall(plan: Plan, mineral: Mineral) -> Text {
  reading = plan.job.reading(mineral)
  left_at(plan.job, mineral, forecast(plan.final_level(reading), reading))
}

// A warning goes by the target alone, so an aim needs a note of its own.
fn missed_aim(job: Job, mineral: Mineral, end: Str) -> List<Text> {
  if job.aim(mineral) is none { [] } else { [left_at(job, mineral, end)] }
}

fn left_at(job: Job, mineral: Mineral, end: Str) -> Text {
  left = "{mineral.label} is left at {end} ppm"
  aim = job.aim(mineral) else return "{left}."
  "{left}, over its aim of {exact(aim)} and its target of {exact(job.reading(mineral).target)}."
}

// A level is in millionths of a ppm, so two that differ are never written alike.
pub fn exact(level: Level) -> Text { unit_of(:level, :us).number(level, places: 6) }

pub fn forecast(level: Level, reading: Reading) -> Text { exact(rounded_for_show(level, reading)) }

// The level after each refill.
pub fn forecasts(plan: Plan, reading: Reading) -> List<Text> {
  plan.levels(reading)[1..].map(level => forecast(level, reading))
}

// A forecast is rounded up to a whole ppm, but never to the other side of its target.
fn rounded_for_show(level: Level, reading: Reading) -> Level {
  claim level <= result < level + ppm
  claim (result <= reading.target) == (level <= reading.target)

  // An aim is a whole ppm, so a forecast stays on its side of that too.
  claim every aim: Level {
    if aim % ppm == 0 { (result <= aim) == (level <= aim) }
  }

  if level == reading.now { return level }
  whole = level.ceil_div(ppm) * ppm
  if level <= reading.target { min(whole, reading.target) } else { whole }
}
