import time

const office = Week {
  days: [true, true, true, true, true, false, false],
  starts: 8 * 60,
  ends: 17 * 60,
}

// A time in May 2027, when the 3rd is a Monday.
fn may(day: Int, hour: Int, minute: Int) -> Int {
  time.Date { year: 2027, month: 5, day }.day_number() * minutes_a_day + hour * 60 + minute
}

test "weekdays are the calendar's, before 1970 too" (day: time.DayNumber) {
  expect weekday(day) + 1 == time.Date.from_day_number(day).weekday()
  expect day_of(day * 1440) == day and day_of(day * 1440 + 1439) == day
}

test "the minutes that work starts and ends are both working hours" {
  expect office.first_at_work(may(3, 7, 59)) == may(3, 8, 0)
  expect office.first_at_work(may(3, 8, 0)) == may(3, 8, 0)
  expect office.first_at_work(may(3, 17, 0)) == may(3, 17, 0)
  expect office.first_at_work(may(3, 17, 1)) == may(4, 8, 0)
  expect office.first_at_work(may(8, 12, 0)) == may(10, 8, 0)
}

test "an attended step pauses overnight and at the weekend" {
  expect office.attend(may(7, 0, 0), 540).end == may(7, 17, 0)
  expect office.attend(may(7, 0, 0), 541)
    == Step { start: may(7, 8, 0), end: may(10, 8, 1), minutes: 541 }
}

test "an attended step starts when it first runs" {
  expect office.attend(may(3, 16, 59), 2).start == may(3, 16, 59)
  expect office.attend(may(3, 17, 0), 2).start == may(4, 8, 0)
}

test "a week may have one working minute" {
  sundays = Week { days: [false, false, false, false, false, false, true], starts: 0, ends: 1 }
  expect sundays.attend(may(2, 0, 1), 3)
    == Step { start: may(9, 0, 0), end: may(23, 0, 1), minutes: 3 }
}
