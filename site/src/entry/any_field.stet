// The plan's fields and the timetable's are read apart, but the page shows them alike.
import ./field { Field }
import ./timing { TimingField }

pub type AnyField = plan(Field) | timing(TimingField)

// The id of its input on the page.
pub fn AnyField.id(self) -> Literal {
  match self {
    :plan(field) => field.name
    :timing(field) => field.name
  }
}

pub fn AnyField.label(self) -> Str {
  match self {
    :plan(field) => field.label
    :timing(field) => field.label
  }
}
