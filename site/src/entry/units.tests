import ./form_helpers { first_figure }

const feet = unit_of(:distance, :us)
const meters = unit_of(:distance, :metric)

test "feet may be written with decimals or with inches" {
  expect feet.read(each("3.5", " 3.50 ", "3,5", "3'6", "3' 6\"", "3’6”")) == 42 * inch
  expect unit_of(:drop, :us).read(each("24", "2'")) == 24 * inch
  expect meters.read("3'6") is none
}

test "a length may be marked in feet, in inches or in both, whichever its field is in" (
  whole_feet: u8,
  half_inches: u8,
) {
  inches = "{half_inches / 2}.{half_inches % 2 * 5}"
  (in_feet, in_inches) = (Int(whole_feet) * foot, Int(half_inches) * inch / 2)
  for unit in [feet, unit_of(:drop, :us)] {
    for (foot_mark, inch_mark) in [("'", "\""), ("’", "”")] {
      expect unit.read("{whole_feet}{foot_mark}") == in_feet
      expect unit.read("{whole_feet}{foot_mark} {inches}{inch_mark}") == in_feet + in_inches
      expect unit.read("{inches}{inch_mark}") == in_inches
    }
  }
}

test "a comma before three digits separates thousands, unless nothing is before it" {
  expect unit_of(:level, :us).read("3,200") == 3200 * ppm
  expect meters.read(each("0,915", ",915")) == 915_000
}

test "a point is always a decimal point" {
  expect unit_of(:level, each(Units.all)).read("1.200") == 12 * ppm / 10
}

test "a comma that can't be separating thousands isn't dropped" {
  expect meters.read(each("00,915", "+0,915", "+,915")) == 915_000
  expect meters.read(each("1.2,500", "1,000.5,5")) is none
}

const pieces: List<Text> = ["", "0", "1", "25", "915", ",", ".", "+", "e1"]

// Whether the only commas are those that would be written in the number's whole part.
fn is_grouped_by_thousands(text: Str) -> Bool {
  whole = text.cut('.').0
  grouped = (whole.replace(",", "").to_int() else return false).with_commas()
  whole.ends_with(grouped) and text.split(',').list().size == grouped.split(',').list().size
}

test "a comma is a decimal point, unless it's just where the number's thousands would put it" {
  texts = List.filled_by(pieces.size.pow(5), choice => {
    List.filled_by(5, at => pieces[choice / pieces.size.pow(at) % pieces.size]).join("")
  })

  misread = texts.first_where(text => {
    meant = text.replace(",", if is_grouped_by_thousands(text) { "" } else { "." })
    meters.read(text) is some(amount) and meters.read(meant) != amount
  })

  expect misread == none
}

type Millionths = Int where 0 <= it < 1_000_000

test "a limit is read to the micrometer, and never as deeper than it's written" (
  whole: u16,
  decimals: Millionths,
) {
  written = Int(whole) * 1_000_000 + decimals
  for (units, micrometers) in [(Units.us, 25_400), (Units.metric, 10_000)] {
    for text in [
      "{Int(whole).with_commas()}.{decimals.zero_pad(6)}",
      "{whole},{decimals.zero_pad(6)}",
    ] {
      expect unit_of(:drop, units).read(text) == written * micrometers / 1_000_000
    }
  }
}

test "what isn't a number isn't read" {
  expect feet.read(each("", "deep", "3..5", "1,2,3", "3'-6", "'", "NaN", "1e99")) is none
}

test "an amount is written without trailing zeros, and is never rounded up" {
  expect Units.us.show(:drop, 18 * inch) == "18 in"
  expect Units.metric.show(:drop, 18 * inch) == "45.72 cm"
  expect Units.us.show(:drop, 45 * centimeter) == "17.716 in"
  expect Units.metric.show(:price, 10 * dollar) == "2.641 $/m³"
}

test "what's written reads back to within a thousandth" (
  quantity: Quantity,
  units: Units,
  amount: u32,
) {
  unit = unit_of(quantity, units)
  read_back = unit.read(unit.number(amount)) else panic("it didn't read")
  expect 0 <= amount - read_back <= unit.size / 1000 + 1
}

test "a number that's typed with up to three decimals is written as the same number" (
  quantity: Quantity,
  units: Units,
  thousandths: u32,
) {
  unit = unit_of(quantity, units)
  typed = "{thousandths / 1000}.{Int(thousandths % 1000).zero_pad(3)}"
  written = unit.number(Int(unit.read(typed) else panic("it didn't read")))
  expect Number.read(written.replace(",", "")) == Number.read(typed)
}

test "totals" {
  expect Units.us.volume(i128(gallon) * 1000) == "1,000 gal"
  expect Units.metric.volume(i128(gallon) * 1000) == "3,785 L"
  expect Units.us.weight(100_000_000) == "220 lb"
    and Units.us.bags(100_000_000) == "6 bags of 40 lb"
  expect Units.metric.bags(25_000_000) == "1 bag of 25 kg"
  expect [hours(59), hours(60), hours(605)] == ["59 min", "1 h", "10 h 5 min"]
  expect dollars(123_405) == "$1,234.05" and percent(2, 3) == "67%"
}

test "a pound over a full bag takes another bag" {
  // A tonne is 2,204.62 lb, and 18.6 kg is 41.
  expect Units.us.weight(1000 * 1_000_000_000) == "2,204,623 lb"
  expect Units.us.bags(18_600_000) == "2 bags of 40 lb"
  expect Units.metric.bags(26_000_000) == "2 bags of 25 kg"
}

// These run from a milligram to 65 tonnes, with as many small weights as large ones.
test "a weight is written to within half a percent or 5 grams, and its bags hold that much" (
  digits: u16,
  units: Units,
) {
  milligrams_each = if units is :us { 453_592.37 } else { 1_000_000.0 }
  for zeros in 0..=6 {
    milligrams = Int(digits) * 10.pow(zeros)
    written = first_figure(units.weight(milligrams))
    error = written * milligrams_each - F64(milligrams)
    expect error.abs() <= max(F64(milligrams) / 200.0, 5000.0) + 0.001

    spare = first_figure(units.bags(milligrams)) * F64(units.bag) - written
    expect 0.0 <= spare < F64(units.bag)
  }
}
