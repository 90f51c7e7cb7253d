// When each drain's steps are done, and how long the pool is closed.
import ./plan { Plan }
import ./supplies { Flow, Tap, minutes_to_move }
import ./week { Step, Week, day_of, minutes_a_day }

pub const max_days_closed = 366
pub const max_mixing_minutes = 168 * 60

pub type MixingMinutes = Int where 0 <= it <= max_mixing_minutes

// How the caretaker works, whatever the plan.
pub data Routine { week: Week, pump_flow: Flow, mixing: MixingMinutes, is_hose_unattended: Bool }

// The minutes that the pump and the hose run for in one drain.
pub data Lengths { pump: Int, refill: Int } where pump >= 0 and refill >= 0

// All that has to be fitted into the calendar.
pub data Work { routine: Routine, drains: List<Lengths> } where drains.size > 0

// One drain's four steps. The test takes no time.
pub data Round { pump: Step, refill: Step, mix: Step, tested: Int }

pub data Timetable { rounds: List<Round> } where rounds.size > 0

pub fn Routine.work_for(self, plan: Plan, tap: Tap) -> Work {
  require plan.drops.size > 0
  claim result.routine == self and result.drains.size == plan.drops.size
  claim every index, drop in plan.drops {
    water = plan.job.pool.water_drained(drop)
    result.drains[index].pump == minutes_to_move(water, @pump_flow)
      and result.drains[index].refill == tap.minutes_to_fill(water)
  }

  drains = plan.drops.map(drop => {
    water = plan.job.pool.water_drained(drop)
    Lengths { pump: minutes_to_move(water, @pump_flow), refill: tap.minutes_to_fill(water) }
  })

  Work { routine: self, drains }
}

// Whether each step gets its time, as early as the rules allow after `ready`.
pub spec fn Routine.is_followed(self, ready: Int, lengths: Lengths, round: Round) -> Bool {
  (pump, refill, mix) = (round.pump, round.refill, round.mix)
  is_refilled = if @is_hose_unattended {
    refill.start == pump.end and refill.end - refill.start == refill.minutes
  } else {
    @week.is_attended(pump.end, refill)
  }

  (pump.minutes, refill.minutes, mix.minutes) == (lengths.pump, lengths.refill, @mixing)
    and @week.is_attended(ready, pump)
    and is_refilled
    and @week.is_first_at_work(refill.end, mix.start)
    and mix.end - mix.start == mix.minutes
    and @week.is_first_at_work(mix.end, round.tested)
}

fn Routine.round(self, ready: Int, lengths: Lengths) -> Round {
  claim @is_followed(ready, lengths, result)

  pump = @week.attend(ready, lengths.pump)
  refill = if @is_hose_unattended {
    day_and_night(pump.end, lengths.refill)
  } else {
    @week.attend(pump.end, lengths.refill)
  }

  mix = day_and_night(@week.first_at_work(refill.end), @mixing)
  Round { pump, refill, mix, tested: @week.first_at_work(mix.end) }
}

fn day_and_night(start: Int, minutes: Int) -> Step { Step { start, end: start + minutes, minutes } }

// Whether the pool fills while nobody is there to turn off the hose.
pub fn Routine.needs_timer(self, round: Round) -> Bool { not @week.is_at_work(round.refill.end) }

pub spec fn Work.is_laid_out(self, start_day: Int, rounds: [Round]) -> Bool {
  rounds.size == @drains.size and every index, round in rounds {
    ready = if index == 0 { start_day * minutes_a_day } else { rounds[index - 1].tested }
    @routine.is_followed(ready, @drains[index], round)
  }
}

// The timetable from a start date, however long it is.
pub fn Work.lay_out(self, start_day: Int) -> Timetable {
  claim @is_laid_out(start_day, result.rounds)

  var rounds = List<Round>(), ready = start_day * minutes_a_day
  for lengths in @drains {
    round = @routine.round(ready, lengths)
    ready = round.tested
    rounds.push(round)
  }

  Timetable { rounds }
}

// This is none if the pool would be closed for too long.
pub fn Work.timetable(self, start_day: Int) -> Timetable? {
  claim if result is some(timetable) { timetable == @lay_out(start_day) }
  claim (result is none) == (@lay_out(start_day).days_closed() > max_days_closed)

  // A trickle could take millions of years, which are too many to go through day by day.
  if @drains.any(lengths => @routine.is_endless(lengths)) { return none }

  timetable = @lay_out(start_day)
  if timetable.days_closed() > max_days_closed { none } else { timetable }
}

// Whether one step alone would keep the pool closed for too long.
fn Routine.is_endless(self, lengths: Lengths) -> Bool {
  working_day = @week.ends - @week.starts
  hose_day = if @is_hose_unattended { minutes_a_day } else { working_day }
  lengths.pump > max_days_closed * working_day or lengths.refill > max_days_closed * hose_day
}

pub fn Work.reopens_by(self, start_day: Int, last_day: Int) -> Bool {
  @lay_out(start_day).reopening() < (last_day + 1) * minutes_a_day
}

// This goes back a day at a time, so it's only for work that has a timetable.
pub fn Work.latest_start(self, last_day: Int) -> Int {
  claim @routine.week.works_on(result) and @reopens_by(result, last_day)
  claim every later: Int {
    if later > result { not @reopens_by(later, last_day) }
  }

  var day = last_day
  while not @reopens_by(day, last_day) { day -= 1 }
  day
}

pub fn Timetable.closing(self) -> Int { @rounds[0].pump.start }
pub fn Timetable.reopening(self) -> Int { @rounds[@rounds.size - 1].tested }

// Both the day of the first pumping and the day of reopening count.
pub fn Timetable.days_closed(self) -> Int { day_of(@reopening()) - day_of(@closing()) + 1 }

// In minutes.
pub fn Timetable.longest_below_full(self) -> Int {
  claim every round in @rounds { round.refill.end - round.pump.start <= result }
  claim any round in @rounds { round.refill.end - round.pump.start == result }

  @rounds.map(round => round.refill.end - round.pump.start).max() else panic("there's a drain")
}
