import ./measures { centimeter, foot, inch, one_percent, ppm }
import ./pool { Pool }
import ./samples {
  HighReading, Millimeters, Ppm, diving_job, diving_pool, fine, level_plan, reading,
}

fn governors(plan: Plan) -> List<Mineral> {
  Mineral.all.filter(mineral => plan.job.is_governed_by(mineral))
}

test "the last drain goes only as deep as it has to" {
  plan = level_plan(2 * foot, reading(900, 100, 400), fine)
  expect plan.drops == [24 * inch, 12 * inch]
  expect plan.verdict(plan.job.calcium) == :reached and plan.verdict(fine) == :stays_under
}

test "even drains share the work, and round up to a mark" {
  // Each has to keep the square root of 3/8 of the water, which is a drop of 18.6 inches.
  expect level_plan(2 * foot, reading(900, 100, 400), fine, style: :even).drops
    == [19 * inch, 19 * inch]
}

test "rounding up to a mark never passes a limit that's between two marks" {
  limit = 18 * inch + 3 * inch / 4
  expect level_plan(limit, reading(900, 100, 400), fine, style: :even).drops == [limit, limit]
}

test "the tap water decides which reading governs" {
  stabilizer = reading(150, 0, 50)
  expect governors(level_plan(foot, reading(800, 0, 400), stabilizer)) == [:stabilizer]
  expect governors(level_plan(foot, reading(800, 350, 400), stabilizer)) == [:calcium]
}

test "of two readings that need as many drains, the one that needs more water governs" {
  calcium = reading(800, 0, 400)
  expect governors(level_plan(3 * foot, calcium, reading(99, 0, 50))) == [:calcium]
  expect governors(level_plan(3 * foot, calcium, reading(101, 0, 50))) == [:stabilizer]
  expect governors(level_plan(3 * foot, calcium, reading(100, 0, 50))) == [:calcium, :stabilizer]
}

test "the tap water settles a tie too" {
  // Calcium is only twice its target, but may keep 1/5 of the water, where stabilizer may keep 1/3.
  plan = level_plan(42 * inch, reading(800, 300, 400), reading(150, 0, 50))
  expect plan.drops == [39 * inch] and governors(plan) == [:calcium]
}

test "a pool that's on target gets no drains, and nothing governs" {
  plan = level_plan(foot, fine, fine)
  expect plan.drops.is_empty() and governors(plan).is_empty()
}

test "one target that's out of reach doesn't stop the other from being met" {
  plan = level_plan(2 * foot, reading(800, 400, 400), reading(100, 0, 50))
  expect plan.drops == [2 * foot] and governors(plan) == [:stabilizer]
  expect plan.verdict(plan.job.calcium) == :needs_purer_water
}

test "refilling for one reading can push the other over its target" {
  plan = level_plan(2 * foot, reading(300, 600, 400), reading(100, 0, 50))
  expect plan.final_level(plan.job.calcium) == 450 * ppm
  expect plan.verdict(plan.job.calcium) == :pushed_over
}

test "a margin takes a reading down to its aim, in either style" {
  // The aim of 300 keeps a quarter of the water, where the target of 400 keeps 3/8.
  style = each(Style.all)
  expect level_plan(2 * foot, reading(900, 100, 400), fine, style: style, margin: 25).drops
    == [2 * foot, 2 * foot]
}

test "the aims decide which reading governs" {
  (calcium, stabilizer) = (reading(700, 200, 400), reading(130, 0, 50))
  expect governors(level_plan(42 * inch, calcium, stabilizer)) == [:stabilizer]
  expect governors(level_plan(42 * inch, calcium, stabilizer, margin: 10)) == [:calcium]
}

test "a margin calls for no drain in a pool that's within both targets" {
  expect level_plan(foot, reading(400, 100, 400), reading(49, 0, 50), margin: 25).drops.is_empty()
}

test "a target is still met if its aim is at or below the tap water's level" {
  calcium = reading(800, each(360, 390), 400)
  plan = level_plan(2 * foot, calcium, fine, margin: 10)
  expect plan.drops == level_plan(2 * foot, calcium, fine).drops
  expect plan.verdict(calcium) == :reached and governors(plan) == [:calcium]
}

test "a target is still met if its aim would take more than fifty drains" {
  plan = level_plan(inch, reading(1000, 0, 350), fine, margin: 1)
  expect plan.drops.size == 50 and plan.verdict(plan.job.calcium) == :reached
}

test "one aim that's out of reach doesn't stop the other from being met" {
  plan = level_plan(2 * foot, reading(420, 380, 400), reading(100, 0, 50), margin: 10)
  expect plan.drops == [24 * inch, 5 * inch] and governors(plan) == [:stabilizer]
}

type Inches = Int where 1 <= it < 108

test "the number of drains agrees with the textbook's logarithm, and no inch is wasted" (
  tap: Ppm,
  allowed: Ppm,
  excess: Ppm,
  limit: Inches,
  style: Style,
) {
  pool = Pool(diving_pool)
  calcium = reading(tap + allowed + excess, tap, tap + allowed)
  plan = Plan(Job { pool, limit: limit * inch, calcium, stabilizer: fine }, style, inch)

  kept = F64(pool.water_left(limit * inch)) / F64(pool.volume())
  drains = (F64(allowed) / F64(allowed + excess)).ln() / kept.ln()
  last = plan.drops.last() else {
    expect drains > 49.9999 and plan.verdict(calcium) == :needs_too_many_drains
    return
  }

  expect drains - 0.0001 <= F64(plan.drops.size) < drains + 1.0001
  expect not plan.job.meets(calcium, lay_out(style, plan.drops.size, limit * inch, last - inch))
}

test "the reading that governs would get the same plan by itself" (
  limit: Millimeters,
  calcium: HighReading,
  stabilizer: HighReading,
  style: Style,
) {
  plan = Plan(diving_job(limit, calcium.reading(), stabilizer.reading()), style, inch)
  for mineral in governors(plan) {
    expect Plan(diving_job(limit, plan.job.reading(mineral), fine), style, inch).drops == plan.drops
  }
}

// A slow model, which tries each mark from the top of the tape down, and mixes with floats.
fn shallowest_by_trial(job: Job, style: Style, count: Int, mark: Int, slack: F64) -> Int {
  for drop in 0..job.limit by mark {
    earlier = if style is :even { drop } else { job.limit }
    var kept = F64(job.pool.water_left(drop)) / F64(job.pool.volume())
    for _ in 1..count {
      kept *= F64(job.pool.water_left(earlier)) / F64(job.pool.volume())
    }

    if [job.calcium, job.stabilizer].all(
      it => F64(it.now - it.tap) * kept <= F64(it.target - it.tap) + slack
    ) {
      return drop
    }
  }

  job.limit
}

test "with both readings over their targets, the search stops at the first mark that will do" (
  limit: Millimeters,
  calcium: HighReading,
  stabilizer: HighReading,
  style: Style,
) {
  job = diving_job(limit, calcium.reading(), stabilizer.reading())
  if [job.calcium, job.stabilizer].any(it => job.need(it) is :too_many_drains) { return }

  for mark in [inch / 2, centimeter] {
    drops = Plan(job, style, mark).drops

    // The two only differ at a mark that's within the refills' rounding of a target.
    hopeful = shallowest_by_trial(job, style, drops.size, mark, 0.001)
    wary = shallowest_by_trial(job, style, drops.size, mark, -F64(drops.size))
    expect hopeful <= drops[drops.size - 1] <= wary
  }
}

type Percent = Int where 1 <= it <= 25

// A slow model of the margin: the reading of a caretaker who counts down to its aim and types that
// as its target, unless fifty drains wouldn't get there.
fn lowered_by_hand(job: Job, typed: Reading, margin: Percent) -> Reading {
  if typed.now <= typed.target { return typed }

  var aim = typed.target
  while 100 * aim > (100 - margin) * typed.target { aim -= ppm }
  fifty = List.filled(50, job.limit)
  if level_after(job.pool, typed, fifty) <= aim { Reading { ..typed, target: aim } } else { typed }
}

// He goes back to the targets as they were if the lowered ones cost him a target.
fn planned_by_hand(job: Job, margin: Percent, style: Style) -> Plan {
  calcium = lowered_by_hand(job, job.calcium, margin)
  stabilizer = lowered_by_hand(job, job.stabilizer, margin)
  (lowered, plain) = (Plan(Job { ..job, calcium, stabilizer }, style, inch), Plan(job, style, inch))
  is_spoiled = [job.calcium, job.stabilizer].any(
    it => plain.final_level(it) <= it.target < lowered.final_level(it)
  )
  if is_spoiled { plain } else { lowered }
}

test "a margin gives the plan that lowering the targets by hand would" (
  limit: Millimeters,
  calcium: HighReading,
  stabilizer: (Ppm, Ppm, Ppm),
  margin: Percent,
  style: Style,
) {
  job = diving_job(limit, calcium.reading(), reading(stabilizer.0, stabilizer.1, stabilizer.2))
  plan = Plan(Job { ..job, margin: margin * one_percent }, style, inch)
  by_hand = planned_by_hand(job, margin, style)
  expect plan.drops == by_hand.drops and governors(plan) == governors(by_hand)
}

// A drawn reading that's within its target, which is below the tap water's level.
data RisingReading { now: Ppm, room: Ppm, excess: Ppm }

fn RisingReading.reading(self) -> Reading { reading(@now, @now + @room + @excess, @now + @room) }

test "no margin leaves a reading over a target that the plan without one keeps" (
  limit: Millimeters,
  high: HighReading,
  rising: RisingReading,
  style: Style,
) {
  for job in [
    diving_job(limit, high.reading(), rising.reading()),
    diving_job(limit, rising.reading(), high.reading()),
  ] {
    plain = Plan(job, style, inch)
    kept = [job.calcium, job.stabilizer].filter(it => plain.final_level(it) <= it.target)
    for margin in [1, 10, 25] {
      plan = Plan(Job { ..job, margin: margin * one_percent }, style, inch)
      expect kept.all(it => plan.final_level(it) <= it.target)
      expect plan.drops == planned_by_hand(job, margin, style).drops
    }
  }
}
