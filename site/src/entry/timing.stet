// What has been entered in the form's section for the timetable. It's kept apart from the entries
// that the plan is made from.
import json { Json }
import ./entry { Entry }
import ./units { Units }

pub table TimingField | label: Str {
  start_date          | "Start date"
  reopen_by           | "Reopen by"
  pump_flow           | "Pump flow"
  mixing_time         | "Mixing time"
  work_starts         | "Work starts"
  work_ends           | "Work ends"
  working_days        | "Working days"
}

// The working days are ticked, and the rest are typed.
pub type TypedField = TimingField where it is not :working_days

// The defaults are the example's. Dates and times are written as a browser's fields give them.
pub data Timing {
  start_date: Text = "",
  reopen_by: Text = "",
  pump_flow: Entry = Entry { text: "50", units: :us },
  mixing_time: Text = "24",
  work_starts: Text = "08:00",
  work_ends: Text = "17:00",
  working_days: [Bool; 7] = [true, true, true, true, true, false, false],
  is_hose_unattended: Bool = true,
}

pub Timing is Json

// What a field shows when these units are chosen.
pub fn Timing.text(self, field: TypedField, units: Units) -> Text {
  match field {
    :start_date => @start_date
    :reopen_by => @reopen_by
    :pump_flow => @pump_flow.shown(:flow, units)
    :mixing_time => @mixing_time
    :work_starts => @work_starts
    :work_ends => @work_ends
    :working_days => never
  }
}

pub fn Timing.enter(edit self, field: TypedField, text: Str, units: Units) {
  claim @text(field, units) == text
  claim every other: TimingField {
    other is :working_days or other == field or @text(other, units) == old @text(other, units)
  }

  match field {
    :start_date => @start_date = text
    :reopen_by => @reopen_by = text
    :pump_flow => @pump_flow = Entry { text, units }
    :mixing_time => @mixing_time = text
    :work_starts => @work_starts = text
    :work_ends => @work_ends = text
    :working_days => never
  }
}

// Whatever has been entered since the reset stays, and the rest comes back.
pub fn Timing.undone(self, before: Timing, reset: Timing) -> Timing {
  claim if self == reset { result == before }
  claim if before == reset { result == self }

  var working_days = @working_days
  for day, edit is_worked in working_days {
    is_worked = newer(is_worked, before.working_days[day], reset.working_days[day])
  }

  Timing {
    start_date: newer(@start_date, before.start_date, reset.start_date),
    reopen_by: newer(@reopen_by, before.reopen_by, reset.reopen_by),
    pump_flow: newer(@pump_flow, before.pump_flow, reset.pump_flow),
    mixing_time: newer(@mixing_time, before.mixing_time, reset.mixing_time),
    work_starts: newer(@work_starts, before.work_starts, reset.work_starts),
    work_ends: newer(@work_ends, before.work_ends, reset.work_ends),
    working_days,
    is_hose_unattended: newer(
      @is_hose_unattended, before.is_hose_unattended, reset.is_hose_unattended,
    ),
  }
}

fn newer<T: Equal + Copy>(now: T, before: T, reset: T) -> T {
  if now == reset { before } else { now }
}
