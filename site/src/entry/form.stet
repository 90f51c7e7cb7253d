// What has been typed, and how it becomes a plan.
import json { Json }
import ../rules/dilution { Reading }
import ../rules/job { Job }
import ../rules/measures { Margin }
import ../rules/plan { Plan, Style }
import ../rules/pool { Pool }
import ../rules/shape { Outline, Shape, Wing }
import ../rules/supplies { Tap, salt_to_add }
import ./entry { Entry }
import ./field { Field }
import ./timing { Timing }
import ./undo { after_undo }
import ./units { Units, unit_of }

pub table OutlineChoice | label: Str {
  rectangle             | "Rectangle"
  ell                   | "L-shape"
  rounded               | "Round ends"
  oval                  | "Oval or circle"
}

pub data Form {
  units: Units,
  outline: OutlineChoice,
  has_salt: Bool,
  style: Style,
  entries: Map<Field, Entry>,
  timing: Timing = Timing {},
}

pub OutlineChoice is Json
pub Form is Json

pub data Problem { key field: Field, message: Text }

// Everything that the page shows comes from one of these.
pub data Estimate { plan: Plan, tap: Tap, salt: Reading?, units: Units }

// The milligrams of salt that the caretaker is told to add. It's none for a freshwater pool, and
// wherever the salt that's missing is too little to weigh.
pub fn Estimate.salt_dose(self) -> Int? {
  needed = salt_to_add(@plan, try @salt)
  if @units.rounded_weight(needed) > 0 { needed } else { none }
}

pub fn Form.example() -> Form {
  entries = Map.of(Field.all, field => (field, Entry { text: field.example, units: :us }))
  Form { units: :us, outline: :rectangle, has_salt: true, style: :least_water, entries }
}

// Whether nothing but the units differs from the example.
pub fn Form.is_example(self) -> Bool {
  // A pool of the caretaker's own is never passed off as the example, whichever part of it differs.
  spec example = Form { ..Form.example(), units: @units }
  claim if result { Form { ..self, entries: example.entries } == example }
  claim if result {
    every field: Field { @typed(field) == example.typed(field) }
  }

  claim if identical(self, example) { result }

  // An entry that was typed in other units is compared by what it shows and means in these.
  original = Form.example()
  converted = Form { ..self, units: original.units }
  Form { ..converted, entries: original.entries } == original and Field.all.all(field => {
    converted.text(field) == original.text(field) and @typed(field) == original.typed(field)
  })
}

pub fn Form.enter(edit self, field: Field, text: Str) {
  claim @text(field) == text and @typed(field) == unit_of(field.quantity, @units).read(text)
  claim every other: Field {
    other == field or @entries.get(other) == old @entries.get(other)
  }

  claim identical(self, Form { ..old self, entries: @entries })

  @entries[field] = Entry { text, units: @units }
}

pub fn Form.change_units(edit self, units: Units) {
  // A number keeps its meaning, and any other text but a blank is read in the new units.
  claim every field: Field {
    if (old @entries).get(field) is some(entry) {
      meant = if old @typed(field) is none and not entry.text.is_blank() {
        units
      } else {
        entry.units
      }

      @entries.get(field) == Entry { text: entry.text, units: meant }
    }
  }

  spec pump = (old @timing).pump_flow
  spec is_unread = pump.typed(:flow) is none and not pump.text.is_blank()
  spec pump_flow = if is_unread { Entry { text: pump.text, units } } else { pump }
  claim @timing == Timing { ..old @timing, pump_flow }
  claim identical(self, Form { ..old self, units, entries: @entries, timing: @timing })

  @units = units
  for field, edit entry in @entries { entry.change_units(field.quantity, units) }
  @timing.pump_flow.change_units(:flow, units)
}

// `reset` is the form that took the place of `before`.
pub fn Form.undo_reset(edit self, before: Form, reset: Form) {
  // Whatever has been entered since the reset stays, and the rest comes back.
  claim every field, entry in old @entries {
    is_newer = reset.entries.get(field) != entry
    @entries.get(field) == if is_newer { entry } else { before.entries.get(field) else entry }
  }

  claim @outline == if old @outline == reset.outline { before.outline } else { old @outline }
  claim @has_salt == if old @has_salt == reset.has_salt { before.has_salt } else { old @has_salt }
  claim @style == if old @style == reset.style { before.style } else { old @style }
  claim @timing == (old @timing).undone(before.timing, reset.timing)
  claim @units == old @units

  @timing = @timing.undone(before.timing, reset.timing)
  @outline = after_undo(@outline, before.outline, reset.outline)
  @has_salt = after_undo(@has_salt, before.has_salt, reset.has_salt)
  @style = after_undo(@style, before.style, reset.style)
  for field, edit entry in @entries {
    if before.entries.get(field) is some(earlier) and reset.entries.get(field) is some(example) {
      entry = after_undo(entry, earlier, example)
    }
  }
}

// A form that was saved before the wing's depth or the margin was asked for has the example's.
fn Form.entry(self, field: Field) -> Entry {
  is_later_addition = field is :wing_depth | :margin
  @entries.get(field)
    else Entry { text: if is_later_addition { field.example } else { "" }, units: :us }
}

// What a field shows, in the units that are chosen now.
pub fn Form.text(self, field: Field) -> Text { @entry(field).shown(field.quantity, @units) }

// The number in a field, going by the units that it was typed in.
pub fn Form.typed(self, field: Field) -> i128? { @entry(field).typed(field.quantity) }

pub fn Form.amount(self, field: Field) -> Int fails Problem {
  spec least = if field.may_be_zero { 0 } else { 1 }
  spec is_filled_in = not @entry(field).text.is_blank()
  claim succeeds
    == (is_filled_in and @typed(field) is some(number) and least <= number <= field.most)
  claim if succeeds { @typed(field) == result }
  claim never panics

  entry = @entry(field)
  entry.amount(field.quantity, field.most, @units, may_be_zero: field.may_be_zero) catch mistake {
    fail Problem { field, message: mistake.message }
  }
}

pub fn Form.is_blank(self, field: Field) -> Bool { @entry(field).text.is_blank() }

// Whether there's no plan without a number in this field.
pub fn Form.needs(self, field: Field) -> Bool {
  @asks_for(field) and not (field is :wing_depth | :margin and @is_blank(field))
}

pub fn Form.asks_for(self, field: Field) -> Bool {
  match field {
    :wing_length | :wing_width | :wing_depth => @outline is :ell
    :salt_now | :salt_tap | :salt_target => @has_salt
    :shelf | :slope => not @has_level_floor()
    else => true
  }
}

fn Form.has_level_floor(self) -> Bool {
  (@amount(:shallow) == @amount(:deep)) catch _ { false }
}

pub spec fn Form.is_complete(self) -> Bool {
  every field: Field {
    if @needs(field) { @amount(field) succeeds }
  }
}

pub spec fn Form.floor_fits(self) -> Bool fails Problem {
  if @amount(:shallow) == @amount(:deep) { return true }

  past_shelf = @amount(:length) - @amount(:shelf)
  @amount(:shallow) < @amount(:deep) and past_shelf > 0 and past_shelf >= @amount(:slope)
}

// A level floor has no slope, so the two fields for that are ignored.
pub spec fn Form.describes(self, shape: Shape) -> Bool {
  has_outline = match shape.outline {
    :rectangle => @outline is :rectangle
    :ell(wing) => @outline is :ell
      and @typed(:wing_length) == wing.length
      and @typed(:wing_width) == wing.width
      and if @is_blank(:wing_depth) {
        wing.depth == shape.shallow
      } else {
        @typed(:wing_depth) == wing.depth
      }
    :rounded => @outline is :rounded
    :oval => @outline is :oval
  }

  has_size = @typed(:length) == shape.length and @typed(:width) == shape.width
  has_depths = @typed(:shallow) == shape.shallow and @typed(:deep) == shape.deep
  has_slope = @typed(:shelf) == shape.shelf and @typed(:slope) == shape.slope
  has_outline and has_size and has_depths and (has_slope or shape.shallow == shape.deep)
}

pub fn Form.shape(self) -> Shape fails Problem {
  claim if succeeds { @describes(result) }
  claim if @is_complete() { succeeds == @floor_fits() }
  claim never panics

  (length, width) = (@amount(:length), @amount(:width))
  (shallow, deep) = (@amount(:shallow), @amount(:deep))
  (shelf, slope) = if @has_level_floor() { (0, 0) } else { (@amount(:shelf), @amount(:slope)) }
  if deep < shallow {
    fail Problem { field: :deep, message: "The deep end can't be shallower than the shallow end." }
  }

  if shelf + slope > length {
    total = @units.show(:distance, shelf + slope)
    message = "The shallow end and the slope come to {total}, which is longer than the pool."
    fail Problem { field: :slope, message }
  }

  if shelf == length {
    fail Problem { field: :shelf, message: "This leaves no room for the deep end." }
  }

  Shape { outline: @measured_outline(), length, width, shallow, deep, shelf, slope }
}

fn Form.measured_outline(self) -> Outline fails Problem {
  match @outline {
    :rectangle => :rectangle
    :ell => {
      depth = @amount(if @is_blank(:wing_depth) { :shallow } else { :wing_depth })
      :ell(Wing { length: @amount(:wing_length), width: @amount(:wing_width), depth })
    }
    :rounded => :rounded
    :oval => :oval
  }
}

pub spec fn Form.states(self, reading: Reading, now: Field, tap: Field, target: Field) -> Bool {
  @typed(now) == reading.now and @typed(tap) == reading.tap and @typed(target) == reading.target
}

fn Form.reading(self, now: Field, tap: Field, target: Field) -> Reading fails Problem {
  require now.quantity is :level and tap.quantity is :level and target.quantity is :level
  claim never panics

  Reading { now: @amount(now), tap: @amount(tap), target: @amount(target) }
}

fn Form.margin(self) -> Margin fails Problem {
  claim never panics

  if @is_blank(:margin) { 0 } else { @amount(:margin) }
}

fn Form.job(self) -> Job fails Problem {
  claim if succeeds { result.given_up_for is none }
  claim never panics except [Shape.area_between, Shape.area_past_middle]

  pool = Pool(@shape())
  limit = @amount(:limit)
  is_emptied = pool.water_left(limit) == 0
  if is_emptied or limit >= pool.shape.deep {
    emptied = if is_emptied { "the pool" } else { "the pool, apart from its wing" }
    deep = @units.show(:drop, pool.shape.deep)
    message = "That would empty {emptied}. A partial drain has to be less than {deep}."
    fail Problem { field: :limit, message }
  }

  calcium = @reading(:calcium_now, :calcium_tap, :calcium_target)
  stabilizer = @reading(:stabilizer_now, :stabilizer_tap, :stabilizer_target)
  margin = @margin()
  prove 0 < limit < pool.shape.deep
  prove pool.volume() > 0
  prove pool.water_left(limit) > 0
  Job { pool, limit, calcium, stabilizer, margin }
}

// A form is only refused for a bad field, a floor that doesn't fit or a limit that leaves no water
// in the main part.
pub spec fn Form.is_sound(self) -> Bool {
  @is_complete()
    and @shape() returns shape
    and @amount(:limit) returns limit
    and limit < shape.deep
    and Pool(shape).water_left(limit) > 0
}

pub fn Form.estimate(self) -> Estimate fails Problem {
  claim succeeds == @is_sound()

  // A curved pool's areas come from floats, so it's only tested that they're in range.
  claim never panics except [Shape.area_between, Shape.area_past_middle]

  // The plan is for what was typed and chosen.
  claim if succeeds {
    job = result.plan.job
    @typed(:limit) == job.limit
      and @describes(job.pool.shape)
      and @states(job.calcium, :calcium_now, :calcium_tap, :calcium_target)
      and @states(job.stabilizer, :stabilizer_now, :stabilizer_tap, :stabilizer_target)
      and (if @is_blank(:margin) { job.margin == 0 } else { @typed(:margin) == job.margin })
      and result.plan == Plan(Job { ..job, given_up_for: none }, @style, @units.tape_mark)
  }

  claim if succeeds {
    @typed(:flow) == result.tap.flow
      and @typed(:price) == result.tap.price
      and result.units == @units
  }

  claim if succeeds {
    if result.salt is some(salt) {
      @has_salt and @states(salt, :salt_now, :salt_tap, :salt_target)
    } else {
      not @has_salt
    }
  }

  // The caretaker is never told to go deeper than he said was safe.
  claim if succeeds {
    @typed(:limit) is some(limit) and every line in result.plan.waterlines() { line.drop <= limit }
  }

  Estimate {
    plan: Plan(@job(), @style, @units.tape_mark),
    tap: Tap { flow: @amount(:flow), price: @amount(:price) },
    salt: if @has_salt { @reading(:salt_now, :salt_tap, :salt_target) } else { none },
    units: @units,
  }
}

// Each field that's wrong by itself, and then the first that disagrees with another.
pub fn Form.problems(self) -> List<Problem> {
  // The page always has a plan or a reason to show, and never both.
  claim result.is_empty() == @is_sound()
  claim never panics except [Shape.area_between, Shape.area_past_middle]

  var problems = List<Problem>()
  for field in Field.all {
    if @needs(field) {
      _ = @amount(field) catch problem { problems.push(problem) }
    }
  }

  _ = @job() catch problem {
    if not problems.has(problem) { problems.push(problem) }
  }

  problems
}

// Nothing in the timetable's section changes the plan, or takes it away.
pub proof fn timing_leaves_the_plan_alone(form: Form, timing: Timing) {
  spec retimed = Form { ..form, timing }
  claim (retimed.estimate() succeeds) == (form.estimate() succeeds)
  claim if form.estimate() returns estimate { retimed.estimate() == estimate }
}
