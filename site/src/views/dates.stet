// How days and times are written.
import time
import ../rules/week { clock_time, day_of, weekday }

pub const weekday_names: [Str; 7] = [
  "Monday", "Tuesday", "Wednesday", "Thursday", "Friday", "Saturday", "Sunday",
]

const days_in_400_years = 146_097

// A timetable can run past the year 9999, which is the last that a Date has, but the calendar
// repeats every 400 years.
fn date_in_cycle(day: Int) -> time.Date {
  time.Date.from_day_number(day.floor_mod(days_in_400_years))
}

// As in "Mon 3 May".
pub fn short_date(day: Int) -> Text {
  date = date_in_cycle(day)
  "{weekday_names[weekday(day)][..3]} {date.day} {time.month_names[date.month - 1][..3]}"
}

pub fn full_date(day: Int) -> Text {
  "{short_date(day)} {date_in_cycle(day).year + 400 * day.floor_div(days_in_400_years)}"
}

fn clock(minute: Int) -> Text {
  "{clock_time(minute) / 60}:{(clock_time(minute) % 60).zero_pad(2)}"
}

pub fn short_time(minute: Int) -> Text { "{short_date(day_of(minute))}, {clock(minute)}" }
pub fn full_time(minute: Int) -> Text { "{full_date(day_of(minute))} at {clock(minute)}" }
