// When each drain's steps are done, and how long the pool is closed.
import ./plan { Plan }
import ./supplies { Flow, Tap, minutes_to_move }
import ./week { Step, Week, day_of, later_ends_later, minutes_a_day, needs_more_days }

pub const max_days_closed = 366
pub const max_mixing_minutes = 168 * 60

pub type MixingMinutes = Int where 0 <= it <= max_mixing_minutes

// How the caretaker works, whatever the plan.
pub data Routine { week: Week, pump_flow: Flow, mixing: MixingMinutes, is_hose_unattended: Bool }

// The minutes that the pump and the hose run for in one drain.
pub data Lengths { pump: Int, refill: Int } where pump >= 0 and refill >= 0

// All that has to be fitted into the calendar.
pub data Work { routine: Routine, drains: List<Lengths> } where drains.size > 0

// One drain's four steps. The test takes no time.
pub data Round { pump: Step, refill: Step, mix: Step, tested: Int }

pub data Timetable { rounds: List<Round> } where rounds.size > 0

pub fn Routine.work_for(self, plan: Plan, tap: Tap) -> Work {
  require plan.drops.size > 0
  claim result.routine == self and result.drains.size == plan.drops.size
  claim every index, drop in plan.drops {
    water = plan.job.pool.water_drained(drop)
    result.drains[index].pump == minutes_to_move(water, @pump_flow)
      and result.drains[index].refill == tap.minutes_to_fill(water)
  }

  drains = plan.drops.map(drop => {
    water = plan.job.pool.water_drained(drop)
    Lengths { pump: minutes_to_move(water, @pump_flow), refill: tap.minutes_to_fill(water) }
  })

  Work { routine: self, drains }
}

// Whether each step gets its time, as early as the rules allow after `ready`.
pub spec fn Routine.is_followed(self, ready: Int, lengths: Lengths, round: Round) -> Bool {
  (pump, refill, mix) = (round.pump, round.refill, round.mix)
  is_refilled = if @is_hose_unattended {
    refill.start == pump.end and refill.end - refill.start == refill.minutes
  } else {
    @week.is_attended(pump.end, refill)
  }

  (pump.minutes, refill.minutes, mix.minutes) == (lengths.pump, lengths.refill, @mixing)
    and @week.is_attended(ready, pump)
    and is_refilled
    and @week.is_first_at_work(refill.end, mix.start)
    and mix.end - mix.start == mix.minutes
    and @week.is_first_at_work(mix.end, round.tested)
}

fn Routine.round(self, ready: Int, lengths: Lengths) -> Round {
  claim @is_followed(ready, lengths, result)

  pump = @week.attend(ready, lengths.pump)
  refill = if @is_hose_unattended {
    day_and_night(pump.end, lengths.refill)
  } else {
    @week.attend(pump.end, lengths.refill)
  }

  mix = day_and_night(@week.first_at_work(refill.end), @mixing)
  Round { pump, refill, mix, tested: @week.first_at_work(mix.end) }
}

fn day_and_night(start: Int, minutes: Int) -> Step { Step { start, end: start + minutes, minutes } }

// Whether the pool fills while nobody is there to turn off the hose.
pub fn Routine.needs_timer(self, round: Round) -> Bool { not @week.is_at_work(round.refill.end) }

// A drain may begin once the one before it has been tested.
pub spec fn ready_for(index: Int, start_day: Int, rounds: [Round]) -> Int {
  require 0 <= index <= rounds.size

  if index == 0 { start_day * minutes_a_day } else { rounds[index - 1].tested }
}

pub spec fn Work.is_laid_out(self, start_day: Int, rounds: [Round]) -> Bool {
  rounds.size == @drains.size and every index, round in rounds {
    @routine.is_followed(ready_for(index, start_day, rounds), @drains[index], round)
  }
}

// The timetable from a start date, however long it is.
pub fn Work.lay_out(self, start_day: Int) -> Timetable {
  claim @is_laid_out(start_day, result.rounds)

  var rounds = List<Round>(), ready = start_day * minutes_a_day
  for done, lengths in @drains {
    invariant rounds.size == done and ready == ready_for(done, start_day, rounds)

    // The drains so far follow the rules.
    invariant every index, round in rounds {
      @routine.is_followed(ready_for(index, start_day, rounds), @drains[index], round)
    }

    round = @routine.round(ready, lengths)
    ready = round.tested
    rounds.push(round)
  }

  Timetable { rounds }
}

// This is none if the pool would be closed for too long.
pub fn Work.timetable(self, start_day: Int) -> Timetable? {
  claim if result is some(timetable) {
    @is_laid_out(start_day, timetable.rounds) and timetable.days_closed() <= max_days_closed
  } else {
    @takes_too_long(start_day)
  }

  // A trickle could take millions of years, which are too many to go through day by day.
  if @drains.find_where(lengths => @routine.is_endless(lengths)) is some(index) {
    prove every other: Timetable {
      if @is_laid_out(start_day, other.rounds) { other.days_closed() > max_days_closed }
    } by {
      if @is_laid_out(start_day, other.rounds) {
        endless_is_too_long(self, start_day, other, index)
      }
    }

    return none
  }

  timetable = @lay_out(start_day)
  proof nothing_is_sooner(self, start_day, timetable)
  if timetable.days_closed() > max_days_closed { none } else { timetable }
}

pub spec fn Work.takes_too_long(self, start_day: Int) -> Bool {
  every timetable: Timetable {
    if @is_laid_out(start_day, timetable.rounds) { timetable.days_closed() > max_days_closed }
  }
}

// Whether one step alone would keep the pool closed for too long.
fn Routine.is_endless(self, lengths: Lengths) -> Bool {
  working_day = @week.ends - @week.starts
  hose_day = if @is_hose_unattended { minutes_a_day } else { working_day }
  lengths.pump > max_days_closed * working_day or lengths.refill > max_days_closed * hose_day
}

pub spec fn Work.is_in_time(self, start_day: Int, last_day: Int) -> Bool {
  any timetable: Timetable {
    @is_laid_out(start_day, timetable.rounds) and day_of(timetable.reopening()) <= last_day
  }
}

// This goes back a day at a time, so it's only for work that has a timetable.
pub fn Work.latest_start(self, last_day: Int) -> Int {
  claim @routine.week.works_on(result) and @is_in_time(result, last_day)
  claim every later: Int {
    if later > result { not @is_in_time(later, last_day) }
  }

  proof never_reopens_before_its_start(self, last_day)
  var day = last_day
  loop {
    invariant every later: Int {
      if later > day { not @is_in_time(later, last_day) }
    }

    timetable = @lay_out(day)
    if timetable.reopens_by(last_day) {
      // A start on a day off is the same as one on the next day, which is too late.
      prove @routine.week.works_on(day) or @is_laid_out(day + 1, timetable.rounds)
      return day
    }

    proof nothing_is_sooner(self, day, timetable)
    day -= 1
  }
}

pub fn Timetable.closing(self) -> Int { @rounds[0].pump.start }
pub fn Timetable.reopening(self) -> Int { @rounds[@rounds.size - 1].tested }

pub fn Timetable.reopens_by(self, last_day: Int) -> Bool { day_of(@reopening()) <= last_day }

// Both the day of the first pumping and the day of reopening count.
pub fn Timetable.days_closed(self) -> Int { day_of(@reopening()) - day_of(@closing()) + 1 }

// In minutes.
pub fn Timetable.longest_below_full(self) -> Int {
  claim every round in @rounds { round.refill.end - round.pump.start <= result }
  claim any round in @rounds { round.refill.end - round.pump.start == result }

  @rounds.map(round => round.refill.end - round.pump.start).max() else panic("there's a drain")
}

// No step starts before the start date, or before an earlier one has ended.
pub proof fn in_order(work: Work, start_day: Int, rounds: [Round], earlier: Int, later: Int) {
  require work.is_laid_out(start_day, rounds) and 0 <= earlier <= later < rounds.size

  spec (pump, refill, mix) = (rounds[later].pump, rounds[later].refill, rounds[later].mix)
  claim start_day * minutes_a_day <= rounds[earlier].pump.start <= pump.start
  claim pump.start <= pump.end <= refill.start <= refill.end <= mix.start <= mix.end
  claim mix.end <= rounds[later].tested
  claim if earlier < later { rounds[earlier].tested <= pump.start }

  if later > 0 {
    in_order(work, start_day, rounds, min(earlier, later - 1), later - 1)
  }
}

// The caretaker is never needed outside working hours, and no step is cut short.
pub proof fn keeps_working_hours(work: Work, start_day: Int, rounds: [Round], index: Int) {
  require work.is_laid_out(start_day, rounds) and 0 <= index < rounds.size

  spec (week, lengths) = (work.routine.week, work.drains[index])
  spec round = rounds[index]
  spec (pump, refill) = (round.pump, round.refill)
  claim every minute in [pump.start, pump.end, refill.start, round.mix.start, round.tested] {
    week.is_working_hours(minute)
  }

  claim week.running_time(pump.start, pump.end) >= lengths.pump
  claim round.mix.end - round.mix.start >= work.routine.mixing
  claim if work.routine.is_hose_unattended {
    refill.end - refill.start >= lengths.refill
      and (week.is_working_hours(refill.end) or work.routine.needs_timer(round))
  } else {
    week.running_time(refill.start, refill.end) >= lengths.refill
      and week.is_working_hours(refill.end)
      and not work.routine.needs_timer(round)
  }
}

proof fn endless_is_too_long(work: Work, start_day: Int, timetable: Timetable, index: Int) {
  require work.is_laid_out(start_day, timetable.rounds) and 0 <= index < work.drains.size
  require work.routine.is_endless(work.drains[index])
  claim timetable.days_closed() > max_days_closed

  // The pool closes no later than this drain, and reopens no sooner.
  in_order(work, start_day, timetable.rounds, 0, index)
  in_order(work, start_day, timetable.rounds, index, timetable.rounds.size - 1)

  (week, round) = (work.routine.week, timetable.rounds[index])
  if round.pump.minutes > max_days_closed * (week.ends - week.starts) {
    needs_more_days(week, round.pump, max_days_closed)
  } else if not work.routine.is_hose_unattended {
    needs_more_days(week, round.refill, max_days_closed)
  }
}

// A later start never gets a drain tested sooner.
proof fn later_start_tests_later(
  work: Work,
  day: Int,
  rounds: [Round],
  later: Int,
  delayed: [Round],
  index: Int,
) {
  require work.is_laid_out(day, rounds) and work.is_laid_out(later, delayed)
  require day <= later and 0 <= index < rounds.size
  claim rounds[index].tested <= delayed[index].tested

  if index > 0 {
    later_start_tests_later(work, day, rounds, later, delayed, index - 1)
  }

  later_round_tests_later(
    work.routine,
    work.drains[index],
    ready_for(index, day, rounds),
    rounds[index],
    ready_for(index, later, delayed),
    delayed[index],
  )
}

proof fn later_round_tests_later(
  routine: Routine,
  lengths: Lengths,
  ready: Int,
  round: Round,
  later: Int,
  delayed: Round,
) {
  require routine.is_followed(ready, lengths, round)
    and routine.is_followed(later, lengths, delayed)
  require ready <= later
  claim round.tested <= delayed.tested

  later_ends_later(routine.week, ready, round.pump, later, delayed.pump)
  if not routine.is_hose_unattended {
    later_ends_later(routine.week, round.pump.end, round.refill, delayed.pump.end, delayed.refill)
  }
}

// Any timetable from the same start closes the pool at the same time, and reopens it no sooner.
proof fn nothing_is_sooner(work: Work, start_day: Int, timetable: Timetable) {
  require work.is_laid_out(start_day, timetable.rounds)
  claim every other: Timetable {
    if work.is_laid_out(start_day, other.rounds) {
      other.closing() == timetable.closing() and other.reopening() >= timetable.reopening()
    }
  }

  prove every other: Timetable {
    if work.is_laid_out(start_day, other.rounds) { other.reopening() >= timetable.reopening() }
  } by {
    if work.is_laid_out(start_day, other.rounds) {
      later_start_tests_later(
        work,
        start_day,
        timetable.rounds,
        start_day,
        other.rounds,
        work.drains.size - 1,
      )
    }
  }
}

proof fn never_reopens_before_its_start(work: Work, last_day: Int) {
  claim every later: Int {
    if later > last_day { not work.is_in_time(later, last_day) }
  }

  prove every later: Int {
    every timetable: Timetable {
      if work.is_laid_out(later, timetable.rounds) {
        timetable.reopening() >= later * minutes_a_day
      }
    }
  } by {
    if work.is_laid_out(later, timetable.rounds) {
      in_order(work, later, timetable.rounds, 0, work.drains.size - 1)
    }
  }
}
