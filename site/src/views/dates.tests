test "a date is written as the calendar has it" (day: time.DayNumber) {
  date = time.Date.from_day_number(day)
  names = ["Mon", "Tue", "Wed", "Thu", "Fri", "Sat", "Sun"]
  month = time.month_names[date.month - 1][..3]
  expect full_date(day) == "{names[date.weekday() - 1]} {date.day} {month} {date.year}"
}

test "the days past either end of the calendar can be written" {
  expect full_date(2_932_897) == "Sat 1 Jan 10000" and full_date(-719_529) == "Fri 31 Dec -1"
}

test "times go by a 24-hour clock" {
  expect [full_time(5), full_time(-1)] == ["Thu 1 Jan 1970 at 0:05", "Wed 31 Dec 1969 at 23:59"]
}
