import time
import ./week { ClockTime, Weekday }

const every_day = Week { days: [true; 7], starts: 8 * 60, ends: 17 * 60 }

fn work_of(week: Week, drains: List<Lengths>, is_hose_unattended: Bool = true) -> Work {
  Work { routine: Routine { week, pump_flow: 1000, mixing: 0, is_hose_unattended }, drains }
}

// A slow model of README.md's rules for the timetable: a caretaker who looks at the clock every
// minute. It's kept apart from the code that it checks.
type Caretaker { week: Week, date: time.Date, clock: Int = 0 }

fn Caretaker.now(self) -> Int { @date.day_number() * 1440 + @clock }

fn Caretaker.tick(edit self) {
  @clock += 1
  if @clock == 1440 {
    (@date, @clock) = (@date.plus_days(1) else panic("it's too late"), 0)
  }
}

fn Caretaker.is_there(self) -> Bool {
  @week.starts <= @clock <= @week.ends and @week.days[@date.weekday() - 1]
}

fn Caretaker.arrive(edit self) -> Int {
  while not @is_there() { @tick() }
  @now()
}

fn Caretaker.run(edit self, minutes: Int, is_watched: Bool) -> Step {
  var start = @now(), done = 0
  while done < minutes {
    if not is_watched or (@is_there() and @clock != @week.ends) {
      if done == 0 { start = @now() }
      done += 1
    }

    @tick()
  }

  Step { start, end: @now(), minutes }
}

fn slow_rounds(work: Work, start_day: time.DayNumber) -> List<Round> {
  var caretaker = Caretaker { week: work.routine.week, date: time.Date.from_day_number(start_day) }
  var rounds = List<Round>()
  for lengths in work.drains {
    pump = caretaker.run(lengths.pump, true)
    refill = caretaker.run(lengths.refill, not work.routine.is_hose_unattended)
    _ = caretaker.arrive()
    mix = caretaker.run(work.routine.mixing, false)
    rounds.push(Round { pump, refill, mix, tested: caretaker.arrive() })
  }

  rounds
}

pub type NearbyDay = Int where -20 <= it <= 20
pub type Slack = Int where -1 <= it <= 1
pub type DaysOfWork = Int where 0 <= it <= 3

// A drawn length is at or next to a number of half days, so that it often ends as work does.
pub data DrawnLength { halves: DaysOfWork, slack: Slack }

pub data DrawnWork {
  days: [Bool; 7],
  working_day: Weekday,
  times: (ClockTime, ClockTime),
  drains: [(DrawnLength, DrawnLength); 3],
  mixing: DrawnLength,
  is_hose_unattended: Bool,
}

pub fn DrawnWork.work(self) -> Work {
  var days = @days
  days[@working_day] = true
  starts = min(min(@times.0, @times.1), 1438)
  ends = max(max(@times.0, @times.1), starts + 1)
  drains = @drains.map(((pump, refill)) => Lengths {
    pump: max(1, pump.halves * (ends - starts) / 2 + pump.slack),
    refill: max(1, refill.halves * (ends - starts) / 2 + refill.slack),
  })

  mixing = max(0, @mixing.halves * 720 + @mixing.slack)
  week = Week { days, starts, ends }
  routine = Routine { week, pump_flow: 1000, mixing, is_hose_unattended: @is_hose_unattended }
  Work { routine, drains }
}

test "a timetable is what a caretaker would do minute by minute" (
  drawn: DrawnWork,
  start_day: NearbyDay,
) {
  set_time_limit(120s)
  work = drawn.work()
  expect work.timetable(start_day)?.rounds == slow_rounds(work, start_day)
}

test "a pool may be closed for 366 days, and no more" {
  // The last pumping ends at 16:59, which leaves a minute to fill the pool and test it.
  pump = 366 * 540 - 1
  expect work_of(every_day, [Lengths { pump, refill: 1 }]).timetable(0)?.days_closed() == 366
  expect work_of(every_day, [Lengths { pump, refill: 2 }]).timetable(0) is none

  // An unattended hose isn't held to working hours.
  refill = 365 * 1440 + 539
  expect work_of(every_day, [Lengths { pump: 1, refill }]).timetable(0)?.days_closed() == 366
  expect work_of(every_day, [Lengths { pump: 1, refill: refill + 1 }]).timetable(0) is none
}

test "a trickle is found to be too slow without going through its days" {
  ages = 1_000_000_000_000_000
  lengths = each(Lengths { pump: ages, refill: 1 }, Lengths { pump: 1, refill: ages })
  work = work_of(every_day, List.filled(50, lengths), is_hose_unattended: each(true, false))
  expect work.timetable(0) is none
}

test "the days closed begin with the first pumping, and not the start date" {
  // Day 0 is a Thursday.
  mondays = Week { ..every_day, days: [true, false, false, false, false, false, false] }
  timetable = work_of(mondays, [Lengths { pump: 60, refill: 60 }]).lay_out(0)
  expect timetable.closing() == 4 * 1440 + 8 * 60 and timetable.days_closed() == 1
}

test "with no mixing time, each drain is still its own stretch below full" {
  drains: List<Lengths> = [Lengths { pump: 10, refill: 20 }, Lengths { pump: 30, refill: 40 }]
  expect work_of(every_day, drains).lay_out(0).longest_below_full() == 70
}

test "a hose needs a timer from the minute after work ends" {
  for (refill, needs_timer) in [(480, false), (481, true)] {
    work = work_of(every_day, [Lengths { pump: 60, refill }])
    expect work.routine.needs_timer(work.lay_out(0).rounds[0]) == needs_timer
  }
}

test "the latest start is in time, and none in the next week is" (
  drawn: DrawnWork,
  last_day: NearbyDay,
) {
  set_time_limit(120s)
  work = drawn.work()
  latest = work.latest_start(last_day)
  expect work.routine.week.days[time.Date.from_day_number(latest).weekday() - 1]
  for day in latest..=latest + 7 {
    reopening = slow_rounds(work, day)[2].tested
    expect (reopening < (last_day + 1) * 1440) == (day == latest)
  }
}

test "work that takes one day may start on the day that it's due" {
  expect work_of(every_day, [Lengths { pump: 60, refill: 60 }]).latest_start(9) == 9
}
