// What has been typed, and how it becomes a plan.
import json { Json }
import ../rules/dilution { Reading }
import ../rules/job { Job }
import ../rules/plan { Plan, Style }
import ../rules/pool { Pool }
import ../rules/shape { Outline, Shape }
import ../rules/supplies { Tap }
import ./field { Field }
import ./units { Units, unit_of }

pub table OutlineChoice | label: Str {
  rectangle             | "Rectangle"
  ell                   | "L-shape"
  rounded               | "Round ends"
  oval                  | "Oval or circle"
}

// An entry keeps the units that it was typed in, so that changing units back and forth loses
// nothing.
pub data Entry { text: Text, units: Units }

pub data Form {
  units: Units,
  outline: OutlineChoice,
  has_salt: Bool,
  style: Style,
  entries: Map<Field, Entry>,
}

pub OutlineChoice is Json
pub Entry is Json
pub Form is Json

pub data Problem { key field: Field, message: Text }

// Everything that the page shows comes from one of these.
pub data Estimate { plan: Plan, tap: Tap, salt: Reading?, units: Units }

pub fn Form.example() -> Form {
  entries = Map.of(Field.all, field => (field, Entry { text: field.example, units: :us }))
  Form { units: :us, outline: :rectangle, has_salt: true, style: :least_water, entries }
}

pub fn Form.enter(edit self, field: Field, text: Str) {
  @entries[field] = Entry { text, units: @units }
}

// What a field shows, in the units that are chosen now.
pub fn Form.text(self, field: Field) -> Text {
  entry = @entries.get(field) else return ""
  unit = unit_of(field.quantity, @units)
  if unit == unit_of(field.quantity, entry.units) { return entry.text }

  // What can't be converted stays as it was typed, so that it can be corrected.
  amount = unit_of(field.quantity, entry.units).read(entry.text) else return entry.text
  if 0 <= amount <= Int.max_value() { unit.number(Int(amount)) } else { entry.text }
}

pub fn Form.amount(self, field: Field) -> Int fails Problem {
  entry = @entries.get(field) else fail Problem { field, message: "Fill this in." }
  if entry.text.is_blank() { fail Problem { field, message: "Fill this in." } }

  unit = unit_of(field.quantity, entry.units)
  amount = unit.read(entry.text) else fail Problem { field, message: "Enter a number." }
  if amount < 0 { fail Problem { field, message: "This can't be negative." } }
  if amount == 0 and not field.may_be_zero { fail Problem { field, message: "Enter more than 0." } }
  if amount > field.most {
    fail Problem { field, message: "Enter at most {@units.show(field.quantity, field.most)}." }
  }

  Int(amount)
}

pub fn Form.needs(self, field: Field) -> Bool {
  match field {
    :wing_length | :wing_width => @outline is :ell
    :salt_now | :salt_tap | :salt_target => @has_salt
    :shelf | :slope => not @has_level_floor()
    else => true
  }
}

fn Form.has_level_floor(self) -> Bool {
  (@amount(:shallow) == @amount(:deep)) catch _ { false }
}

pub fn Form.shape(self) -> Shape fails Problem {
  (length, width) = (@amount(:length), @amount(:width))
  (shallow, deep) = (@amount(:shallow), @amount(:deep))
  (shelf, slope) = if @has_level_floor() { (0, 0) } else { (@amount(:shelf), @amount(:slope)) }
  if deep < shallow {
    fail Problem { field: :deep, message: "The deep end can't be shallower than the shallow end." }
  }

  if shelf + slope > length {
    total = @units.show(:distance, shelf + slope)
    message = "The shallow end and the slope come to {total}, which is longer than the pool."
    fail Problem { field: :slope, message }
  }

  if shelf == length {
    fail Problem { field: :shelf, message: "This leaves no room for the deep end." }
  }

  Shape { outline: @measured_outline(), length, width, shallow, deep, shelf, slope }
}

fn Form.measured_outline(self) -> Outline fails Problem {
  match @outline {
    :rectangle => :rectangle
    :ell => :ell(@amount(:wing_length), @amount(:wing_width))
    :rounded => :rounded
    :oval => :oval
  }
}

fn Form.reading(self, now: Field, tap: Field, target: Field) -> Reading fails Problem {
  Reading { now: @amount(now), tap: @amount(tap), target: @amount(target) }
}

fn Form.job(self) -> Job fails Problem {
  pool = Pool(@shape())
  limit = @amount(:limit)
  if pool.water_left(limit) == 0 {
    deep = @units.show(:drop, pool.shape.deep)
    message = "That would empty the pool. A partial drain has to be less than {deep}."
    fail Problem { field: :limit, message }
  }

  calcium = @reading(:calcium_now, :calcium_tap, :calcium_target)
  stabilizer = @reading(:stabilizer_now, :stabilizer_tap, :stabilizer_target)
  Job { pool, limit, calcium, stabilizer }
}

pub fn Form.estimate(self) -> Estimate fails Problem {
  Estimate {
    plan: Plan(@job(), @style, @units.tape_mark),
    tap: Tap { flow: @amount(:flow), price: @amount(:price) },
    salt: if @has_salt { @reading(:salt_now, :salt_tap, :salt_target) } else { none },
    units: @units,
  }
}

// Each field that's wrong by itself, and then the first that disagrees with another.
pub fn Form.problems(self) -> List<Problem> {
  var problems = List<Problem>()
  for field in Field.all {
    if @needs(field) {
      _ = @amount(field) catch problem { problems.push(problem) }
    }
  }

  _ = @job() catch problem {
    if not problems.has(problem) { problems.push(problem) }
  }

  problems
}
