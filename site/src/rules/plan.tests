import ./measures { centimeter, foot, inch, ppm }
import ./pool { Pool }
import ./samples { HighReading, Millimeters, Ppm, diving_job, diving_pool, level_pool, reading }

const fine = reading(30, 0, 50)

fn level_plan(
  limit: Depth,
  calcium: Reading,
  stabilizer: Reading,
  style: Style = :least_water,
) -> Plan {
  Plan(Job { pool: Pool(level_pool), limit, calcium, stabilizer }, style, inch)
}

fn governors(plan: Plan) -> List<Mineral> {
  Mineral.all.filter(mineral => plan.job.is_governed_by(mineral))
}

test "the last drain goes only as deep as it has to" {
  plan = level_plan(2 * foot, reading(900, 100, 400), fine)
  expect plan.drops == [24 * inch, 12 * inch]
  expect plan.verdict(plan.job.calcium) == :reached and plan.verdict(fine) == :stays_under
}

test "even drains share the work, and round up to a mark" {
  // Each has to keep the square root of 3/8 of the water, which is a drop of 18.6 inches.
  expect level_plan(2 * foot, reading(900, 100, 400), fine, style: :even).drops
    == [19 * inch, 19 * inch]
}

test "rounding up to a mark never passes a limit that's between two marks" {
  limit = 18 * inch + 3 * inch / 4
  expect level_plan(limit, reading(900, 100, 400), fine, style: :even).drops == [limit, limit]
}

test "the tap water decides which reading governs" {
  stabilizer = reading(150, 0, 50)
  expect governors(level_plan(foot, reading(800, 0, 400), stabilizer)) == [:stabilizer]
  expect governors(level_plan(foot, reading(800, 350, 400), stabilizer)) == [:calcium]
}

test "of two readings that need as many drains, the one that needs more water governs" {
  calcium = reading(800, 0, 400)
  expect governors(level_plan(3 * foot, calcium, reading(99, 0, 50))) == [:calcium]
  expect governors(level_plan(3 * foot, calcium, reading(101, 0, 50))) == [:stabilizer]
  expect governors(level_plan(3 * foot, calcium, reading(100, 0, 50))) == [:calcium, :stabilizer]
}

test "the tap water settles a tie too" {
  // Calcium is only twice its target, but may keep 1/5 of the water, where stabilizer may keep 1/3.
  plan = level_plan(42 * inch, reading(800, 300, 400), reading(150, 0, 50))
  expect plan.drops == [39 * inch] and governors(plan) == [:calcium]
}

test "a pool that's on target gets no drains, and nothing governs" {
  plan = level_plan(foot, fine, fine)
  expect plan.drops.is_empty() and governors(plan).is_empty()
}

test "one target that's out of reach doesn't stop the other from being met" {
  plan = level_plan(2 * foot, reading(800, 400, 400), reading(100, 0, 50))
  expect plan.drops == [2 * foot] and governors(plan) == [:stabilizer]
  expect plan.verdict(plan.job.calcium) == :needs_purer_water
}

test "refilling for one reading can push the other over its target" {
  plan = level_plan(2 * foot, reading(300, 600, 400), reading(100, 0, 50))
  expect plan.final_level(plan.job.calcium) == 450 * ppm
  expect plan.verdict(plan.job.calcium) == :pushed_over
}

type Inches = Int where 1 <= it < 108

test "the number of drains agrees with the textbook's logarithm, and no inch is wasted" (
  tap: Ppm,
  allowed: Ppm,
  excess: Ppm,
  limit: Inches,
  style: Style,
) {
  pool = Pool(diving_pool)
  calcium = reading(tap + allowed + excess, tap, tap + allowed)
  plan = Plan(Job { pool, limit: limit * inch, calcium, stabilizer: fine }, style, inch)

  kept = F64(pool.water_left(limit * inch)) / F64(pool.volume())
  drains = (F64(allowed) / F64(allowed + excess)).ln() / kept.ln()
  last = plan.drops.last() else {
    expect drains > 49.9999 and plan.verdict(calcium) == :needs_too_many_drains
    return
  }

  expect drains - 0.0001 <= F64(plan.drops.size) < drains + 1.0001
  expect not plan.job.meets(calcium, lay_out(style, plan.drops.size, limit * inch, last - inch))
}

test "the reading that governs would get the same plan by itself" (
  limit: Millimeters,
  calcium: HighReading,
  stabilizer: HighReading,
  style: Style,
) {
  plan = Plan(diving_job(limit, calcium.reading(), stabilizer.reading()), style, inch)
  for mineral in governors(plan) {
    expect Plan(diving_job(limit, plan.job.reading(mineral), fine), style, inch).drops == plan.drops
  }
}

// A slow model, which tries each mark from the top of the tape down, and mixes with floats.
fn shallowest_by_trial(job: Job, style: Style, count: Int, mark: Int, slack: F64) -> Int {
  for drop in 0..job.limit by mark {
    earlier = if style is :even { drop } else { job.limit }
    var kept = F64(job.pool.water_left(drop)) / F64(job.pool.volume())
    for _ in 1..count {
      kept *= F64(job.pool.water_left(earlier)) / F64(job.pool.volume())
    }

    if [job.calcium, job.stabilizer].all(
      it => F64(it.now - it.tap) * kept <= F64(it.target - it.tap) + slack
    ) {
      return drop
    }
  }

  job.limit
}

test "with both readings over their targets, the search stops at the first mark that will do" (
  limit: Millimeters,
  calcium: HighReading,
  stabilizer: HighReading,
  style: Style,
) {
  job = diving_job(limit, calcium.reading(), stabilizer.reading())
  if [job.calcium, job.stabilizer].any(it => job.need(it) is :too_many_drains) { return }

  for mark in [inch / 2, centimeter] {
    drops = Plan(job, style, mark).drops

    // The two only differ at a mark that's within the refills' rounding of a target.
    hopeful = shallowest_by_trial(job, style, drops.size, mark, 0.001)
    wary = shallowest_by_trial(job, style, drops.size, mark, -F64(drops.size))
    expect hopeful <= drops[drops.size - 1] <= wary
  }
}
