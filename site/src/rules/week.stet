// When the caretaker is at work. Days are numbered from 1 January 1970, and minutes from the start
// of that day. Every day has 24 hours.

pub const minutes_a_day = 24 * 60

// The minutes since midnight.
pub type ClockTime = Int where 0 <= it < minutes_a_day

// Monday is 0.
pub type Weekday = Int where 0 <= it < 7

pub fn day_of(minute: Int) -> Int { minute.floor_div(minutes_a_day) }
pub fn clock_time(minute: Int) -> ClockTime { minute.floor_mod(minutes_a_day) }

// Day 0 was a Thursday.
pub fn weekday(day: Int) -> Weekday { (day.floor_mod(7) + 3) % 7 }

pub data Week { days: [Bool; 7], starts: ClockTime, ends: ClockTime }
  where starts < ends and days.has(true)

// A step of the work. It runs for `minutes` between its start and its end, and is paused for the
// rest.
pub data Step { start: Int, end: Int, minutes: Int }

pub fn Week.works_on(self, day: Int) -> Bool { @days[weekday(day)] }

// Whether something that takes no time can be done then. The minute that work ends still counts.
pub fn Week.is_at_work(self, minute: Int) -> Bool {
  @works_on(day_of(minute)) and @starts <= clock_time(minute) <= @ends
}

// Whether a pump can run from this minute until the next.
pub spec fn Week.can_run(self, minute: Int) -> Bool {
  @works_on(day_of(minute)) and @starts <= clock_time(minute) < @ends
}

// How long a pump can run between two times.
pub spec fn Week.running_time(self, from: Int, to: Int) -> Int {
  range_list(from, to).count(minute => @can_run(minute))
}

pub fn Week.first_working_day(self, from: Int) -> Int {
  claim from <= result < from + 7 and @works_on(result)
  claim every day in from..result { not @works_on(day) }

  for day in from..from + 7 {
    if @works_on(day) { return day }
  }

  panic("a week has a working day")
}

pub spec fn Week.is_first_at_work(self, ready: Int, minute: Int) -> Bool {
  ready <= minute
    and @is_at_work(minute)
    and every earlier in ready..minute { not @is_at_work(earlier) }
}

pub fn Week.first_at_work(self, ready: Int) -> Int {
  claim @is_first_at_work(ready, result)

  if @is_at_work(ready) { ready } else { @first_run(ready) }
}

fn Week.first_run(self, ready: Int) -> Int {
  claim ready <= result and @can_run(result)
  claim every earlier in ready..result { not @can_run(earlier) }

  day = @first_working_day(day_of(ready) + if clock_time(ready) < @ends { 0 } else { 1 })
  max(ready, day * minutes_a_day + @starts)
}

// Whether a step gets just its time in working hours, starting and ending as early as it can.
pub spec fn Week.is_attended(self, ready: Int, step: Step) -> Bool {
  ready <= step.start <= step.end
    and @can_run(step.start)
    and (every earlier in ready..step.start { not @can_run(earlier) })
    and @running_time(step.start, step.end) == step.minutes
    and (step.end == step.start or @can_run(step.end - 1))
}

// A step that only runs in working hours. Working it out takes a turn of the loop for each day.
pub fn Week.attend(self, ready: Int, minutes: Int) -> Step {
  require minutes >= 0
  claim result.minutes == minutes and @is_attended(ready, result)

  start = @first_run(ready)
  var end = start, left = minutes
  while left > 0 {
    resumed = @first_run(end)
    stint = min(left, @ends - clock_time(resumed))
    (end, left) = (resumed + stint, left - stint)
  }

  Step { start, end, minutes }
}
