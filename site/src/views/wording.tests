import ../rules/measures { foot }
import ../rules/plan { Style }
import ../rules/samples { HighReading, Millimeters, diving_job, fine, level_plan, reading }

test "two drains of different depths are each named" {
  expect instruction(level_plan(2 * foot, reading(900, 100, 400), fine), :us)
    == "Lower the water 24 in for drain 1, and 12 in for drain 2."
}

// The depth of each drain, as a caretaker would take it from the headline and the instruction.
fn depths_told(plan: Plan, units: Units) -> List<i128> {
  times = match headline(plan).words().list()[3] {
    "once" => 1
    "twice" => 2
    number => number.to_int() else panic("the headline has no count")
  }

  unit = unit_of(:drop, units)
  sentence = instruction(plan, units)
  var depths = List<i128>()
  for part in sentence["Lower the water ".size..sentence.size - 1].split_text(", and ") {
    words = part.words().list()
    depth = unit.read(words[0]) else panic("that isn't a depth")
    range = if words.get(2) == "for" { "{words[4]}" } else { "1–{times}" }
    ends = range.split_text("–").list().filter_map(end => end.to_int())
    expect words[1] == unit.symbol and ends[0] == depths.size + 1
    for _ in ends[0]..=ends[ends.size - 1] { depths.push(depth) }
  }

  expect depths.size == times
  depths
}

test "a caretaker who follows the words makes the plan's drains" (
  limit: Millimeters,
  calcium: HighReading,
  style: Style,
  units: Units,
) {
  plan = Plan(diving_job(limit, calcium.reading(), fine), style, units.tape_mark)
  if plan.drops.is_empty() { return }

  told = depths_told(plan, units)
  expect told.size == plan.drops.size
  for index, drop in plan.drops {
    expect 0 <= 1000 * (drop - told[index]) < unit_of(:drop, units).size + 1000
  }
}

test "a forecast reads back on the same side of its target" (level: Level, about: Reading) {
  unit = unit_of(:level, :us)
  shown = unit.read(forecast(level, about)) else panic("that isn't a level")
  expect unit.read(exact(about.target)) == about.target
  expect level <= shown < level + ppm and (shown <= about.target) == (level <= about.target)
}
