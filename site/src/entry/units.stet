// Reads and writes amounts in the units that a person has chosen.
import json { Json }
import ../rules/measures { Volume, centimeter, foot, gallon, inch, liter, meter, one_percent, ppm }
import ../rules/supplies { dollar, nanoliter }

pub table Units | label: Str       | tape_mark: Int | bag: Int | weight_symbol: Str {
  us            | "Feet, gallons"  | inch / 2       | 40       | "lb"
  metric        | "Meters, liters" | centimeter     | 25       | "kg"
}

pub Units is Json

pub type Quantity = distance | drop | level | flow | price | duration | percent

// `size` is one of these in the units of the rules.
pub data Unit { symbol: Text, size: Int }

// A duration is read in millionths of a minute, so that six decimals of an hour lose nothing.
pub const minute = 1_000_000

const gallon_a_minute = gallon / nanoliter
const liter_a_minute = liter / nanoliter
const dollar_a_cubic_meter = Int(i128(dollar) * gallon / liter)

pub table unit_of(quantity: Quantity, units: Units) -> Unit {
  :distance | :us     => Unit { symbol: "ft", size: foot }
  :distance | :metric => Unit { symbol: "m", size: meter }
  :drop     | :us     => Unit { symbol: "in", size: inch }
  :drop     | :metric => Unit { symbol: "cm", size: centimeter }
  :level    | _       => Unit { symbol: "ppm", size: ppm }
  :flow     | :us     => Unit { symbol: "gal/min", size: gallon_a_minute }
  :flow     | :metric => Unit { symbol: "L/min", size: liter_a_minute }
  :price    | :us     => Unit { symbol: "$/1,000 gal", size: dollar }
  :price    | :metric => Unit { symbol: "$/m³", size: dollar_a_cubic_meter }
  :duration | _       => Unit { symbol: "hours", size: 60 * minute }
  :percent  | _       => Unit { symbol: "%", size: one_percent }
}

type Number = Decimal(6)

const millionths = 1_000_000

// The result is rounded down, so that a limit is never read as deeper than it was written.
pub fn Unit.read(self, text: Str) -> i128? {
  if (@size == foot or @size == inch) and read_feet_and_inches(text) is some(length) {
    return length
  }

  read_multiple(text, @size)
}

// Reads a length such as 3'6" or 42". A phone's keyboard may have curled the marks.
fn read_feet_and_inches(text: Str) -> i128? {
  straight = text.trim().replace("’", "'").replace("”", "\"")
  if straight.has('-') { return none }

  (feet, some(rest)) =
    straight.cut('\'') else return read_multiple(try straight.strip_suffix("\""), inch)
  inches = if rest.is_empty() { "0" } else { rest.strip_suffix("\"") else rest }
  (try read_multiple(feet, foot)) + (try read_multiple(inches, inch))
}

fn read_multiple(text: Str, size: Int) -> i128? {
  number = try Number.read(without_commas(text.trim()))
  (i128(number.units) * size).floor_div(millionths)
}

// The comma in "3,200" separates thousands, but those in "1,5" and "0,915" are decimal points.
fn without_commas(text: Str) -> Text {
  whole = text.cut('.').0
  (before, some(after)) = whole.cut(',') else return text
  is_thousands = before.to_int() is some(1..=999 | -999..=-1)
    and after.split(',').list().all(group => group.size == 3 and group.parse_digits(10) is not none)
  whole.replace(",", if is_thousands { "" } else { "." }) + text[whole.size..]
}

pub type Places = Int where 1 <= it <= 6

// Writes up to `places` decimals. What's written never reads back as more, so that no drain is
// shown as deeper than it is.
pub fn Unit.number(self, amount: Int, places: Places = 3) -> Text {
  whole = (amount / @size).with_commas()
  (rest, scale) = (amount % @size, 10.pow(places))

  // Reading rounds down, so the decimals that were typed may be just above the amount.
  above = (rest * scale).ceil_div(@size)
  var decimals = (if above * @size / scale == rest { above } else { above - 1 }).zero_pad(places)
  while decimals.ends_with("0") { decimals.truncate(decimals.size - 1) }
  if decimals.is_empty() { whole } else { "{whole}.{decimals}" }
}

pub fn Units.show(self, quantity: Quantity, amount: Int) -> Text {
  unit = unit_of(quantity, self)
  gap = if quantity is :percent { "" } else { " " }
  "{unit.number(amount)}{gap}{unit.symbol}"
}

pub fn Units.price(self, amount: Int) -> Text {
  number = unit_of(:price, self).number(amount)
  (whole, decimals) = number.cut('.')
  "${whole}.{(decimals else "").pad_end(2, fill: '0')} per {if self is :us { "1,000 gal" } else { "m³" }}"
}

pub fn Units.volume(self, water: Volume) -> Text {
  match self {
    :us => "{nearest(water, gallon).with_commas()} gal"
    :metric => "{nearest(water, liter).with_commas()} L"
  }
}

pub fn Units.weight(self, milligrams: Int) -> Text {
  unit = Unit { symbol: @weight_symbol, size: 100 }
  "{unit.number(@rounded_weight(milligrams))} {unit.symbol}"
}

pub fn Units.bags(self, milligrams: Int) -> Text {
  bags = @rounded_weight(milligrams).ceil_div(100 * @bag)
  "{bags.with_noun("bag", "bags")} of {@bag} {@weight_symbol}"
}

// In hundredths of a pound or a kilogram. A spa needs little salt, so a small weight keeps three
// figures.
pub fn Units.rounded_weight(self, milligrams: Int) -> Int {
  micrograms_each = if self is :us { 453_592_370 } else { 1_000_000_000 }
  micrograms = i128(milligrams) * 1000
  whole = micrograms / micrograms_each
  step = if whole < 10 { 1 } else if whole < 100 { 10 } else { 100 }
  nearest(micrograms * 100, micrograms_each * step) * step
}

pub fn hours(minutes: Int) -> Text {
  if minutes < 60 { return "{minutes} min" }
  whole_hours = "{(minutes / 60).with_commas()} h"
  if minutes % 60 == 0 { whole_hours } else { "{whole_hours} {minutes % 60} min" }
}

pub fn dollars(cents: Int) -> Text { "${(cents / 100).with_commas()}.{(cents % 100).zero_pad(2)}" }

pub fn percent(part: Volume, whole: Volume) -> Text {
  "{nearest(part * 100, whole).with_commas()}%"
}

fn nearest(amount: i128, size: i128) -> Int { Int((amount + size / 2) / size) }
