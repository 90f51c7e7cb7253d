// What has been entered in the form's section for the timetable. It's kept apart from the entries
// that the plan is made from.
import json { Json }
import time
import ../rules/supplies { max_flow }
import ../rules/timetable { Routine, max_mixing_minutes }
import ../rules/week { ClockTime, Week }
import ./entry { Entry }
import ./undo { after_undo }
import ./units { Units, minute, unit_of }

pub table TimingField | label: Str {
  start_date          | "Start date"
  reopen_by           | "Reopen by"
  pump_flow           | "Pump flow"
  mixing_time         | "Mixing time"
  work_starts         | "Work starts"
  work_ends           | "Work ends"
  working_days        | "Working days"
}

// The working days are ticked, and the rest are typed.
pub type TypedField = TimingField where it is not :working_days

// The defaults are the example's. Dates and times are written as a browser's fields give them.
pub data Timing {
  start_date: Text = "",
  reopen_by: Text = "",
  pump_flow: Entry = Entry { text: "50", units: :us },
  mixing_time: Text = "24",
  work_starts: Text = "08:00",
  work_ends: Text = "17:00",
  working_days: [Bool; 7] = [true, true, true, true, true, false, false],
  is_hose_unattended: Bool = true,
}

pub Timing is Json

pub data TimingProblem { key field: TimingField, message: Text }

// What the entries ask for. `last_day` is the day to reopen by.
pub data Request { start_day: Int, last_day: Int?, routine: Routine }

// What a field shows when these units are chosen.
pub fn Timing.text(self, field: TypedField, units: Units) -> Text {
  match field {
    :start_date => @start_date
    :reopen_by => @reopen_by
    :pump_flow => @pump_flow.shown(:flow, units)
    :mixing_time => @mixing_time
    :work_starts => @work_starts
    :work_ends => @work_ends
    :working_days => never
  }
}

pub fn Timing.enter(edit self, field: TypedField, text: Str, units: Units) {
  claim @text(field, units) == text
  claim every other: TimingField {
    other is :working_days or other == field or @text(other, units) == old @text(other, units)
  }

  match field {
    :start_date => @start_date = text
    :reopen_by => @reopen_by = text
    :pump_flow => @pump_flow = Entry { text, units }
    :mixing_time => @mixing_time = text
    :work_starts => @work_starts = text
    :work_ends => @work_ends = text
    :working_days => never
  }
}

// Whatever has been entered since the reset stays, and the rest comes back.
pub fn Timing.undone(self, before: Timing, reset: Timing) -> Timing {
  claim if self == reset { result == before }
  claim if before == reset { result == self }

  var working_days = @working_days
  for day, edit is_worked in working_days {
    is_worked = after_undo(is_worked, before.working_days[day], reset.working_days[day])
  }

  Timing {
    start_date: after_undo(@start_date, before.start_date, reset.start_date),
    reopen_by: after_undo(@reopen_by, before.reopen_by, reset.reopen_by),
    pump_flow: after_undo(@pump_flow, before.pump_flow, reset.pump_flow),
    mixing_time: after_undo(@mixing_time, before.mixing_time, reset.mixing_time),
    work_starts: after_undo(@work_starts, before.work_starts, reset.work_starts),
    work_ends: after_undo(@work_ends, before.work_ends, reset.work_ends),
    working_days,
    is_hose_unattended: after_undo(
      @is_hose_unattended, before.is_hose_unattended, reset.is_hose_unattended,
    ),
  }
}

// A browser takes a year that's typed as 27 for the year 0027.
const first_year = 2000

// A date's day number, which is none if the date is blank.
fn read_day(field: TimingField, text: Str) -> Int? fails TimingProblem {
  if text.is_blank() { return none }

  date = time.Date.parse(text) else fail TimingProblem { field, message: "Enter a date." }
  if date.year < first_year {
    fail TimingProblem { field, message: "Enter the whole year, {first_year} or later." }
  }

  date.day_number()
}

fn read_clock(field: TimingField, text: Str) -> ClockTime fails TimingProblem {
  clock = time.TimeOfDay.parse(text) else fail TimingProblem { field, message: "Enter a time." }
  clock.hour * 60 + clock.minute
}

fn Timing.end_of_work(self) -> ClockTime fails TimingProblem {
  ends = read_clock(:work_ends, @work_ends)

  // A start that can't be read is a problem of its own.
  starts = read_clock(:work_starts, @work_starts) catch _ { return ends }
  if ends <= starts {
    fail TimingProblem { field: :work_ends, message: "Enter a time after work starts." }
  }

  ends
}

fn Timing.days_of_work(self) -> [Bool; 7] fails TimingProblem {
  if not @working_days.has(true) {
    fail TimingProblem { field: :working_days, message: "Choose at least one." }
  }

  @working_days
}

fn Timing.flow(self, units: Units) -> Int fails TimingProblem {
  @pump_flow.amount(:flow, max_flow, units, may_be_zero: false) catch mistake {
    fail TimingProblem { field: :pump_flow, message: mistake.message }
  }
}

fn Timing.mixing_minutes(self) -> Int fails TimingProblem {
  entry = Entry { text: @mixing_time, units: :us }
  most = max_mixing_minutes * minute
  amount = entry.amount(:duration, most, :us, may_be_zero: true) catch mistake {
    fail TimingProblem { field: :mixing_time, message: mistake.message }
  }

  amount.ceil_div(minute)
}

// Whether the routine is the one that was entered, with its mixing rounded up to a minute.
pub spec fn Timing.states(self, routine: Routine) -> Bool {
  week = routine.week
  time.TimeOfDay.parse(@work_starts) is some(starts)
    and time.TimeOfDay.parse(@work_ends) is some(ends)
    and (week.starts, week.ends) == (starts.hour * 60 + starts.minute, ends.hour * 60 + ends.minute)
    and week.days == @working_days
    and routine.is_hose_unattended == @is_hose_unattended
    and @pump_flow.typed(:flow) == routine.pump_flow
    and unit_of(:duration, :us).read(@mixing_time) is some(mixing)
    and (routine.mixing - 1) * minute < mixing <= routine.mixing * minute
}

spec fn is_usable_date(text: Str) -> Bool {
  time.Date.parse(text) is some(date) and date.year >= 2000
}

pub spec fn Timing.is_sound(self) -> Bool {
  is_usable_date(@start_date)
    and (@reopen_by.is_blank() or is_usable_date(@reopen_by))
    and not @pump_flow.text.is_blank()
    and @pump_flow.typed(:flow) is some(flow)
    and 0 < flow <= max_flow
    and not @mixing_time.is_blank()
    and unit_of(:duration, :us).read(@mixing_time) is some(mixing)
    and 0 <= mixing <= 168 * 60 * minute
    and time.TimeOfDay.parse(@work_starts) is some(starts)
    and time.TimeOfDay.parse(@work_ends) is some(ends)
    and (starts.hour, starts.minute) < (ends.hour, ends.minute)
    and @working_days.has(true)
}

// This is none while there's no start date.
pub fn Timing.request(self, units: Units) -> Request? fails TimingProblem {
  claim succeeds == (@start_date.is_blank() or @is_sound())
  claim never panics
  claim (succeeds and result is none) == @start_date.is_blank()
  claim if succeeds and result is some(request) {
    time.Date.parse(@start_date)?.day_number() == request.start_day
      and (request.last_day is none) == @reopen_by.is_blank()
      and (@reopen_by.is_blank() or time.Date.parse(@reopen_by)?.day_number() == request.last_day)
      and @states(request.routine)
  }

  start_day = try read_day(:start_date, @start_date)
  starts = read_clock(:work_starts, @work_starts)
  routine = Routine {
    week: Week { days: @days_of_work(), starts, ends: @end_of_work() },
    pump_flow: @flow(units),
    mixing: @mixing_minutes(),
    is_hose_unattended: @is_hose_unattended,
  }

  Request { start_day, last_day: read_day(:reopen_by, @reopen_by), routine }
}

fn Timing.check(self, field: TimingField, units: Units) fails TimingProblem {
  match field {
    :start_date => _ = read_day(field, @start_date)
    :reopen_by => _ = read_day(field, @reopen_by)
    :pump_flow => _ = @flow(units)
    :mixing_time => _ = @mixing_minutes()
    :work_starts => _ = read_clock(field, @work_starts)
    :work_ends => _ = @end_of_work()
    :working_days => _ = @days_of_work()
  }
}

pub fn Timing.problems(self, units: Units) -> List<TimingProblem> {
  // A timetable is never withheld without a reason.
  claim result.is_empty() == (@request(units) succeeds)

  var problems = List<TimingProblem>()
  if @start_date.is_blank() { return problems }

  for field in TimingField.all {
    @check(field, units) catch problem { problems.push(problem) }
  }

  problems
}
