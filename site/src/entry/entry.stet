// The text of one field that holds a number.
import json { Json }
import ./units { Quantity, Units, unit_of }

// An entry keeps the units that it was typed in, so that changing units back and forth loses
// nothing.
pub data Entry { text: Text, units: Units }
pub Entry is Json

pub data Mistake { message: Text }

// The number, going by the units that it was typed in.
pub fn Entry.typed(self, quantity: Quantity) -> i128? { unit_of(quantity, @units).read(@text) }

// What its field shows when these units are chosen.
pub fn Entry.shown(self, quantity: Quantity, units: Units) -> Text {
  unit = unit_of(quantity, units)
  if unit == unit_of(quantity, @units) { return @text }

  // What can't be converted stays as it was typed, so that it can be corrected.
  amount = @typed(quantity) else return @text
  if 0 <= amount <= Int.max_value() { unit.number(Int(amount)) } else { @text }
}

// A number keeps its meaning, and any other text is read as if it had been typed just now. A blank
// has nothing to read, and is left alone so that Undo doesn't take it for a newer entry.
pub fn Entry.change_units(edit self, quantity: Quantity, units: Units) {
  if @typed(quantity) is none and not @text.is_blank() { @units = units }
}

// `units` are those to explain a mistake in.
pub fn Entry.amount(
  self,
  quantity: Quantity,
  most: Int,
  units: Units,
  may_be_zero: Bool = false,
) -> Int fails Mistake {
  if @text.is_blank() { fail Mistake { message: "Fill this in." } }

  amount = @typed(quantity) else fail Mistake { message: "Enter a number." }
  if amount < 0 { fail Mistake { message: "This can't be negative." } }
  if amount == 0 and not may_be_zero { fail Mistake { message: "Enter more than 0." } }
  if amount > most {
    fail Mistake { message: "Enter at most {units.show(quantity, most)}." }
  }

  Int(amount)
}
