// What the page has to say about the timetable, given a plan and the timetable's entries.
import ../rules/timetable { Routine, Timetable, max_days_closed }
import ../rules/week { day_of }
import ./form { Estimate }
import ./timing { Request, Timing, TimingProblem }

pub data Deadline { last_day: Int, is_met: Bool, latest_start: Int }
pub data Closure { routine: Routine, timetable: Timetable, deadline: Deadline? }

pub type Outcome = no_drains | no_start | refused(List<TimingProblem>) | too_long | closed(Closure)

pub fn Outcome.new(estimate: Estimate, timing: Timing) -> Outcome {
  spec has_drains = not estimate.plan.drops.is_empty()
  claim (result is :no_drains) == not has_drains
  claim (result is :no_start) == (has_drains and timing.start_date.is_blank())
  claim (result is :refused(_)) == (has_drains and timing.request(estimate.units) fails)
  claim if result is :refused(problems) {
    not problems.is_empty() and problems == timing.problems(estimate.units)
  }

  claim if has_drains and timing.request(estimate.units) returns asked and asked is some(request) {
    result == for_request(estimate, request)
  }

  if estimate.plan.drops.is_empty() { return :no_drains }

  request = timing.request(estimate.units) catch _ {
    return :refused(timing.problems(estimate.units))
  }

  for_request(estimate, request else return :no_start)
}

fn for_request(estimate: Estimate, request: Request) -> Outcome {
  require not estimate.plan.drops.is_empty()
  spec asked = request.routine.work_for(estimate.plan, estimate.tap)
  claim match result {
    :closed(closure) => asked.is_laid_out(request.start_day, closure.timetable.rounds)
      and closure.timetable.days_closed() <= max_days_closed
      and closure.routine == request.routine
      and closure.deadline?.last_day == request.last_day
    :too_long => asked.takes_too_long(request.start_day)
    else => false
  }

  claim if result is :closed(closure) and closure.deadline is some(deadline) {
    deadline.is_met == (day_of(closure.timetable.reopening()) <= deadline.last_day)
      and deadline.latest_start == asked.latest_start(deadline.last_day)
  }

  work = request.routine.work_for(estimate.plan, estimate.tap)
  timetable = work.timetable(request.start_day) else return :too_long
  deadline = request.last_day.map(last_day => Deadline {
    last_day,
    is_met: timetable.reopens_by(last_day),
    latest_start: work.latest_start(last_day),
  })

  :closed(Closure { routine: request.routine, timetable, deadline })
}
