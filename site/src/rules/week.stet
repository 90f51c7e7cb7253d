// When the caretaker is at work. Days are numbered from 1 January 1970, and minutes from the start
// of that day. Every day has 24 hours.

pub const minutes_a_day = 24 * 60

// The minutes since midnight.
pub type ClockTime = Int where 0 <= it < minutes_a_day

// Monday is 0.
pub type Weekday = Int where 0 <= it < 7

pub fn day_of(minute: Int) -> Int { minute.floor_div(minutes_a_day) }
pub fn clock_time(minute: Int) -> ClockTime { minute.floor_mod(minutes_a_day) }

// Day 0 was a Thursday.
pub fn weekday(day: Int) -> Weekday { (day.floor_mod(7) + 3) % 7 }

pub data Week { days: [Bool; 7], starts: ClockTime, ends: ClockTime }
  where starts < ends and days.has(true)

// A step of the work. It runs for `minutes` between its start and its end, and is paused for the
// rest.
pub data Step { start: Int, end: Int, minutes: Int }

pub fn Week.works_on(self, day: Int) -> Bool { @days[weekday(day)] }

// Whether something that takes no time can be done then. The minute that work ends still counts.
pub spec fn Week.is_working_hours(self, minute: Int) -> Bool {
  @days[(minute.floor_div(1440) + 3).floor_mod(7)] and @starts <= minute.floor_mod(1440) <= @ends
}

pub fn Week.is_at_work(self, minute: Int) -> Bool {
  claim result == @is_working_hours(minute)

  @works_on(day_of(minute)) and @starts <= clock_time(minute) <= @ends
}

// Whether a pump can run from this minute until the next.
pub spec fn Week.can_run(self, minute: Int) -> Bool {
  @is_working_hours(minute) and minute.floor_mod(1440) != @ends
}

// How long a pump can run between two times.
pub spec fn Week.running_time(self, from: Int, to: Int) -> Int {
  range_list(from, to).count(minute => @can_run(minute))
}

fn Week.first_working_day(self, from: Int) -> Int {
  claim from <= result < from + 7 and @works_on(result)
  claim every day in from..result { not @works_on(day) }

  for day in from..from + 7 {
    if @works_on(day) { return day }
  }

  panic("a week has a working day")
}

pub spec fn Week.is_first_at_work(self, ready: Int, minute: Int) -> Bool {
  ready <= minute
    and @is_working_hours(minute)
    and every earlier in ready..minute { not @is_working_hours(earlier) }
}

pub fn Week.first_at_work(self, ready: Int) -> Int {
  claim @is_first_at_work(ready, result)

  if @is_at_work(ready) { ready } else { @first_run(ready) }
}

fn Week.first_run(self, ready: Int) -> Int {
  claim ready <= result and @can_run(result)
  claim every earlier in ready..result { not @can_run(earlier) }

  day = @first_working_day(day_of(ready) + if clock_time(ready) < @ends { 0 } else { 1 })
  prove every earlier in ready..day * minutes_a_day { not @can_run(earlier) }

  max(ready, day * minutes_a_day + @starts)
}

// Whether a step gets just its time in working hours, starting and ending as early as it can.
pub spec fn Week.is_attended(self, ready: Int, step: Step) -> Bool {
  ready <= step.start <= step.end
    and @can_run(step.start)
    and (every earlier in ready..step.start { not @can_run(earlier) })
    and @running_time(step.start, step.end) == step.minutes
    and (step.end == step.start or @can_run(step.end - 1))
}

// A step that only runs in working hours. Working it out takes a turn of the loop for each day.
pub fn Week.attend(self, ready: Int, minutes: Int) -> Step {
  require minutes >= 0
  claim result.minutes == minutes and @is_attended(ready, result)

  start = @first_run(ready)
  var end = start, left = minutes
  while left > 0 {
    invariant start <= end and left >= 0 and @running_time(start, end) == minutes - left

    resumed = @first_run(end)
    stint = min(left, @ends - clock_time(resumed))
    proof pause_then_run(self, start, end, resumed, resumed + stint)
    (end, left) = (resumed + stint, left - stint)
  }

  Step { start, end, minutes }
}

proof fn running_times_add_up(week: Week, from: Int, middle: Int, to: Int) {
  require from <= middle <= to
  claim week.running_time(from, to)
    == week.running_time(from, middle) + week.running_time(middle, to)
}

proof fn pause_then_run(week: Week, start: Int, paused: Int, resumed: Int, end: Int) {
  require start <= paused <= resumed <= end
  require every minute in paused..resumed { not week.can_run(minute) }
  require every minute in resumed..end { week.can_run(minute) }
  claim week.running_time(start, end) == week.running_time(start, paused) + end - resumed

  running_times_add_up(week, paused, resumed, end)
}

// Being ready later never gets a step done sooner.
pub proof fn later_ends_later(week: Week, ready: Int, step: Step, later: Int, delayed: Step) {
  require week.is_attended(ready, step) and week.is_attended(later, delayed)
  require ready <= later and step.minutes == delayed.minutes
  claim step.start <= delayed.start and step.end <= delayed.end

  // Otherwise the first step would run for all of the delayed one's time, and a minute more.
  if delayed.end < step.end {
    running_times_add_up(week, delayed.start, delayed.end, step.end)
  }
}

// No stretch of the calendar has more running time than its working days could.
proof fn fits_in_its_days(week: Week, from: Int, to: Int) {
  require from <= to

  spec whole_days = to.floor_div(1440) - from.floor_div(1440)
  spec on_last_day = max(0, min(to.floor_mod(1440), week.ends) - week.starts)
  claim week.running_time(from, to) <= whole_days * (week.ends - week.starts) + on_last_day

  decreases to - from

  if from < to {
    fits_in_its_days(week, from, to - 1)
    running_times_add_up(week, from, to - 1, to)
  }
}

pub proof fn needs_more_days(week: Week, step: Step, days: Int) {
  require step.start <= step.end
  require week.running_time(step.start, step.end) > days * (week.ends - week.starts)
  claim day_of(step.end) - day_of(step.start) >= days

  fits_in_its_days(week, step.start, step.end)
}
