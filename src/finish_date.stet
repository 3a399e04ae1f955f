// Forecasts the day on which a project will finish, from its pace so far. Costs play no part.
import time { Date }
import ./calendar
import ./plan { Plan, planned_on, planned_value_never_falls }
import ./stage { stage }
import ./values { Money }

// Returns none if it's too early to judge, or if the day is beyond the calendar.
pub fn finish_on(plan: Plan) -> Date? {
  claim if plan.earned_value() == 0 or plan.earned_value() * 100 < plan.budget() * 15 {
    result is none
  }

  // Unfinished work ends after today, and after its due date exactly when it's behind.
  spec is_behind = plan.earned_value() < plan.planned_value()
  claim if stage(plan) == :under_way {
    if result is some(finish) {
      finish > plan.day and plan.due_on() is some(due) and (finish > due) == is_behind
    } else {
      is_behind
    }
  }

  // Finished work ended with its last acceptance.
  claim if stage(plan) == :finished {
    result is some(finish)
      and plan.items.any(item => item.accepted_on == finish)
      and plan.items.all(item => if item.accepted_on is some(day) { day <= finish } else { true })
  }

  match stage(plan) {
    :too_early_to_judge => none
    :under_way => plan.day.plus_days(days_left(plan))
    :finished => plan.items.filter_map(item => item.accepted_on).max()
  }
}

// This is the earned schedule method: if 10 days' planned work took 20, the rest takes twice as
// long too. The ratio of earned to planned value wouldn't do, since it stops falling once the due
// date has passed.
fn days_left(plan: Plan) -> Int {
  proved require stage(plan) == :under_way

  claim result >= 1
  claim plan.due_on() is some(due)
    and (result > time.days_between(plan.day, due)) == (plan.earned_value() < plan.planned_value())

  start = plan.starts_on() else panic("a project that's under way has a budget")
  due = plan.due_on() else panic("a project that's under way has a budget")
  duration = time.days_between(start, due) + 1
  elapsed = time.days_between(start, plan.day) + 1

  spec today = time.epoch_day(plan.day)
  prove if elapsed <= 0 { planned_on(plan, today) == 0 } by {
    planned_value_never_falls(plan, today, time.epoch_day(start) - 1)
  }

  prove if elapsed >= duration { planned_on(plan, today) >= plan.budget().units } by {
    planned_value_never_falls(plan, time.epoch_day(due), today)
  }

  prove duration >= 1

  // Before the start there's no pace to measure, so the plan stands.
  if elapsed <= 0 or plan.earned_value() == plan.planned_value() { return duration - elapsed }

  done = earned_days(plan, start, duration)
  days_at_pace(duration, done, elapsed) - elapsed
}

// A number of days, as an exact fraction. A slow pace would multiply any rounding of it.
data Days { parts: Int, parts_per_day: Int }

// Returns how long `duration` days' work takes, if `done` took `elapsed` days.
fn days_at_pace(duration: Int, done: Days, elapsed: Int) -> Int {
  spec whole = duration * done.parts_per_day
  proved require duration > 0 and elapsed > 0 and 0 < done.parts < whole

  // That many days are enough, and one fewer isn't.
  claim (result - 1) * done.parts < elapsed * whole <= result * done.parts
  claim result > elapsed and (result > duration) == (done.parts < elapsed * done.parts_per_day)

  elapsed.mul_div(duration * done.parts_per_day, done.parts, :up)
    else panic("with 15% earned, over a seventh of a day's work is done")
}

// Returns how long the plan takes to reach the value that has been earned.
fn earned_days(plan: Plan, start: Date, duration: Int) -> Days {
  spec eve = time.epoch_day(start) - 1
  proved require duration >= 1
  proved require planned_on(plan, eve) == 0
  proved require planned_on(plan, eve + duration) == plan.budget().units
  proved require 0 < plan.earned_value() < plan.budget()

  spec elapsed = time.epoch_day(plan.day) - eve
  claim 0 < result.parts < duration * result.parts_per_day
  claim if plan.earned_value() < plan.planned_value() {
    result.parts < elapsed * result.parts_per_day
  }

  claim if plan.earned_value() > plan.planned_value() {
    result.parts >= elapsed * result.parts_per_day
  }

  earned = plan.earned_value()

  // If the plan pauses at just this value, a project that's behind is measured from the pause's
  // end, and one that's ahead from its start. Otherwise the pause would count as a delay or a lead.
  target = if earned < plan.planned_value() { earned + 0.01 } else { earned }

  // The plan is short of the target after `low` days, and has reached it after `high`.
  var low = 0, high = duration
  while high - low > 1 {
    invariant 0 <= low < high <= duration
    invariant planned_on(plan, eve + low) < target.units <= planned_on(plan, eve + high)

    middle = (low + high) / 2
    if planned_after(plan, start, middle) < target { low = middle } else { high = middle }
  }

  prove if earned < plan.planned_value() { low < elapsed } by {
    if elapsed <= low { planned_value_never_falls(plan, eve + elapsed, eve + low) }
  }

  prove if earned > plan.planned_value() { low >= elapsed } by {
    if elapsed >= high { planned_value_never_falls(plan, eve + high, eve + elapsed) }
  }

  (before, after) = (planned_after(plan, start, low), planned_after(plan, start, high))
  parts_per_day = (after - before).units
  Days { parts: low * parts_per_day + (earned - before).units, parts_per_day }
}

fn planned_after(plan: Plan, start: Date, days: Int) -> Money {
  claim result.units == planned_on(plan, time.epoch_day(start) - 1 + days)

  plan.planned_by(calendar.days_after(start, days - 1))
}
