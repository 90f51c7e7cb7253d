// The form as it stands, which is saved in the browser, and what follows from it.
import storage
import widgets/toasts
import ./entry/any_field { AnyField }
import ./entry/form { Estimate, Form, OutlineChoice }
import ./entry/units { Units }
import ./rules/plan { Style }
import ./rules/shape { Shape }
import ./rules/week { Weekday }

live saved = storage.slot("pool-worksheet", Form.example())

pub live current = @saved.value
pub live is_example = @current.is_example()
pub live problems = @current.problems()
pub live pool_shape: Shape? = @current.shape() catch _ { none }
pub live estimate: Estimate? = @current.estimate() catch _ { none }
live timing_problems = @current.timing.problems(@current.units)

pub fn text_in(entry: AnyField) -> Text {
  match entry {
    :plan(field) => @current.text(field)
    :timing(field) => @current.timing.text(field, @current.units)
  }
}

pub fn problem_with(entry: AnyField) -> Text? {
  match entry {
    :plan(field) => @problems.first_where(it => it.field == field)?.message
    :timing(field) => @timing_problems.first_where(it => it.field == field)?.message
  }
}

pub fn enter(entry: AnyField, text: Str) {
  match entry {
    :plan(field) => @saved.change(it => it.enter(field, text))
    :timing(field) => @saved.change(it => it.timing.enter(field, text, it.units))
  }
}

pub fn set_units(chosen: Units) { @saved.change(it => it.change_units(chosen)) }
pub fn set_outline(outline: OutlineChoice) { @saved.change(it => it.outline = outline) }
pub fn set_has_salt(has_salt: Bool) { @saved.change(it => it.has_salt = has_salt) }
pub fn set_style(style: Style) { @saved.change(it => it.style = style) }

pub fn set_working_day(day: Weekday, is_worked: Bool) {
  @saved.change(it => it.timing.working_days[day] = is_worked)
}

pub fn set_hose_unattended(is_allowed: Bool) {
  @saved.change(it => it.timing.is_hose_unattended = is_allowed)
}

pub action return_to_example() {
  overlap if running

  before = @saved.change(it => replace(edit it, Form { ..Form.example(), units: it.units }))
  if await toasts.show_with_button("The example is back.", "Undo") {
    @saved.change(it => it.undo_reset(before, Form.example()))
  }
}
