// Forecasts a project's final cost and finish date, supposing that it goes on as it has so far.
import json { Json }
import time { Date }
import ./calendar
import ./plan { Plan, planned_on, planned_value_never_falls }
import ./spending { Tally }
import ./values { Money }

const least_percent_to_judge = 15

pub type Stage = too_early_to_judge | under_way | finished
pub Stage is Json

pub fn stage(plan: Plan) -> Stage {
  // A project is finished exactly when it has a budget, and the client has accepted all of it.
  claim (result == :finished)
    == (plan.budget() > 0
      and plan.items.all(item => item.terms.budget == 0 or item.accepted_on is not none))

  (earned, budget) = (plan.earned_value(), plan.budget())
  if earned == 0 or earned * 100 < budget * least_percent_to_judge { return :too_early_to_judge }
  if earned == budget { :finished } else { :under_way }
}

pub data Forecast {
  final_cost: Money,
  loss: Money,       // It's negative for a project that comes in under budget.
  finish_on: Date?,  // It's none if the day is beyond the calendar.
}

pub Forecast is Json { writes_null = true }

// A release never changes a closed week, and no figure is stored. So to change a formula, add a
// method, and leave the old ones for the weeks that were closed under them.
pub type Method =
  | whole_project
  | by_deliverable
  | settled_at_finish  // by deliverable, but a finished project has nothing left to spend

pub fn of(plan: Plan, tallies: [Tally], method: Method) -> Forecast? {
  claim (result is none) == (stage(plan) == :too_early_to_judge)
  claim if method != :whole_project {
    result == by_deliverable(plan, tallies, method)
  } else {
    result == of_whole_project(plan, tallies.sum(tally => tally.actual_cost))
  }

  match method {
    :whole_project => of_whole_project(plan, tallies.sum(tally => tally.actual_cost))
    :by_deliverable | :settled_at_finish => by_deliverable(plan, tallies, method)
  }
}

// What a project's accepted deliverables have cost, and what they earned. If it's settled, no more
// spending is expected on any deliverable.
pub data TrackRecord { cost: Money, earned: Money, is_settled: Bool } where @earned > 0

// Returns none if it's too early to judge.
pub fn TrackRecord.of(plan: Plan, tallies: [Tally], method: Method) -> TrackRecord? {
  spec earned = plan.earned_value().units
  claim (result is none) == (earned == 0 or earned * 100 < plan.budget().units * 15)
  claim if result is some(record) {
    record.earned.units == earned
      and record.cost.units
        == tallies.sum(tally => if tally.is_accepted { tally.actual_cost.units } else { 0 })
      and record.is_settled == (method == :settled_at_finish and earned == plan.budget().units)
  }

  if stage(plan) == :too_early_to_judge { return none }
  cost = tallies.sum(tally => if tally.is_accepted { tally.actual_cost } else { 0 })
  is_settled = method == :settled_at_finish and stage(plan) == :finished
  TrackRecord { cost, earned: plan.earned_value(), is_settled }
}

// Unless it has an estimate, unfinished work is expected to overrun as the accepted work did, but
// not to save as that did.
pub spec fn final_cents(record: TrackRecord, tally: Tally) -> Int {
  (budget, cost) = (tally.budget.units, tally.actual_cost.units)
  if tally.is_accepted or record.is_settled { return cost }
  if tally.estimate is some(estimate) { return max(cost, estimate.units) }
  max(max(cost, budget), (budget * record.cost.units).ceil_div(record.earned.units))
}

pub fn TrackRecord.final_cost(self, tally: Tally) -> Money {
  claim result.units == final_cents(self, tally)

  // It never forgets money that's been spent, or takes spending within a budget for an overrun.
  claim result >= tally.actual_cost
  claim if tally.estimate is none and @cost <= @earned and tally.actual_cost <= tally.budget {
    result <= tally.budget
  }

  if tally.is_accepted or @is_settled { return tally.actual_cost }
  if tally.estimate is some(estimate) { return max(tally.actual_cost, estimate) }
  scaled = @cost.mul_div_decimal(Money(tally.budget), @earned, :up)
    else panic("with 15% earned, that's under seven times the cost so far")
  max(max(tally.actual_cost, tally.budget), scaled)
}

fn by_deliverable(plan: Plan, tallies: [Tally], method: Method) -> Forecast? {
  claim (result is none) == (TrackRecord.of(plan, tallies, method) is none)
  claim if result is some(found) and TrackRecord.of(plan, tallies, method) is some(record) {
    found.final_cost.units == tallies.sum(tally => final_cents(record, tally))
      and found.loss.units == found.final_cost.units - plan.budget().units
      and found.finish_on == finish_on(plan)
  }

  claim if result is some(found) {
    found.final_cost.units >= tallies.sum(tally => tally.actual_cost.units)
  }

  record = try TrackRecord.of(plan, tallies, method)
  var final_cost: Money = 0
  for tally in tallies { final_cost += record.final_cost(tally) }

  Forecast { final_cost, loss: final_cost - plan.budget(), finish_on: finish_on(plan) }
}

// This takes money that's spent on unfinished work for an overrun. It's only for old weeks.
fn of_whole_project(plan: Plan, actual_cost: Money) -> Forecast? {
  require actual_cost >= 0

  spec earned = plan.earned_value().units
  spec budget = plan.budget().units
  claim (result is none) == (earned == 0 or earned * 100 < budget * 15)
  claim if result is some(found) {
    found.final_cost.units == (actual_cost.units * budget).ceil_div(earned)
      and found.loss.units == found.final_cost.units - budget
  }

  claim if result is some(found) { found.finish_on == finish_on(plan) }

  // A forecast never forgets money that's been spent, hides an overrun or invents one.
  claim if result is some(found) { found.final_cost >= actual_cost }
  claim if result is some(found) { (found.loss > 0) == (actual_cost.units > earned) }

  if stage(plan) == :too_early_to_judge { return none }
  final_cost = actual_cost.mul_div_decimal(plan.budget(), plan.earned_value(), :up)
    else panic("with 15% earned, the final cost is under seven times the cost so far")
  Forecast { final_cost, loss: final_cost - plan.budget(), finish_on: finish_on(plan) }
}

// Returns none if it's too early to judge, or if the day is beyond the calendar.
pub fn finish_on(plan: Plan) -> Date? {
  claim if plan.earned_value() == 0 or plan.earned_value() * 100 < plan.budget() * 15 {
    result is none
  }

  // Unfinished work ends after today, and after its due date exactly when it's behind.
  spec is_behind = plan.earned_value() < plan.planned_value()
  claim if stage(plan) == :under_way {
    if result is some(finish) {
      finish > plan.day and plan.due_on() is some(due) and (finish > due) == is_behind
    } else {
      is_behind
    }
  }

  // Finished work ended with its last acceptance.
  claim if stage(plan) == :finished {
    result is some(finish)
      and plan.items.any(item => item.accepted_on == finish)
      and plan.items.all(item => if item.accepted_on is some(day) { day <= finish } else { true })
  }

  match stage(plan) {
    :too_early_to_judge => none
    :under_way => plan.day.plus_days(days_left(plan))
    :finished => plan.items.filter_map(item => item.accepted_on).max()
  }
}

// This is the earned schedule method: if 10 days' planned work took 20, the rest takes twice as
// long too. The ratio of earned to planned value wouldn't do, since it stops falling once the due
// date has passed.
fn days_left(plan: Plan) -> Int {
  proved require stage(plan) == :under_way

  claim result >= 1
  claim plan.due_on() is some(due)
    and (result > time.days_between(plan.day, due)) == (plan.earned_value() < plan.planned_value())

  start = plan.starts_on() else panic("a project that's under way has a budget")
  due = plan.due_on() else panic("a project that's under way has a budget")
  duration = time.days_between(start, due) + 1
  elapsed = time.days_between(start, plan.day) + 1

  spec today = time.epoch_day(plan.day)
  prove if elapsed <= 0 { planned_on(plan, today) == 0 } by {
    planned_value_never_falls(plan, today, time.epoch_day(start) - 1)
  }

  prove if elapsed >= duration { planned_on(plan, today) >= plan.budget().units } by {
    planned_value_never_falls(plan, time.epoch_day(due), today)
  }

  prove duration >= 1

  // Before the start there's no pace to measure, so the plan stands.
  if elapsed <= 0 or plan.earned_value() == plan.planned_value() { return duration - elapsed }

  done = earned_days(plan, start, duration)
  days_at_pace(duration, done, elapsed) - elapsed
}

// A number of days, as an exact fraction. A slow pace would multiply any rounding of it.
data Days { parts: Int, parts_per_day: Int }

// Returns how long `duration` days' work takes, if `done` took `elapsed` days.
fn days_at_pace(duration: Int, done: Days, elapsed: Int) -> Int {
  spec whole = duration * done.parts_per_day
  proved require duration > 0 and elapsed > 0 and 0 < done.parts < whole

  // That many days are enough, and one fewer isn't.
  claim (result - 1) * done.parts < elapsed * whole <= result * done.parts
  claim result > elapsed and (result > duration) == (done.parts < elapsed * done.parts_per_day)

  elapsed.mul_div(duration * done.parts_per_day, done.parts, :up)
    else panic("with 15% earned, over a seventh of a day's work is done")
}

// Returns how long the plan takes to reach the value that has been earned.
fn earned_days(plan: Plan, start: Date, duration: Int) -> Days {
  spec eve = time.epoch_day(start) - 1
  proved require duration >= 1
  proved require planned_on(plan, eve) == 0
  proved require planned_on(plan, eve + duration) == plan.budget().units
  proved require 0 < plan.earned_value() < plan.budget()

  spec elapsed = time.epoch_day(plan.day) - eve
  claim 0 < result.parts < duration * result.parts_per_day
  claim if plan.earned_value() < plan.planned_value() {
    result.parts < elapsed * result.parts_per_day
  }

  claim if plan.earned_value() > plan.planned_value() {
    result.parts >= elapsed * result.parts_per_day
  }

  earned = plan.earned_value()

  // If the plan pauses at just this value, a project that's behind is measured from the pause's
  // end, and one that's ahead from its start. Otherwise the pause would count as a delay or a lead.
  target = if earned < plan.planned_value() { earned + 0.01 } else { earned }

  // The plan is short of the target after `low` days, and has reached it after `high`.
  var low = 0, high = duration
  while high - low > 1 {
    invariant 0 <= low < high <= duration
    invariant planned_on(plan, eve + low) < target.units <= planned_on(plan, eve + high)

    middle = (low + high) / 2
    if planned_after(plan, start, middle) < target { low = middle } else { high = middle }
  }

  prove if earned < plan.planned_value() { low < elapsed } by {
    if elapsed <= low { planned_value_never_falls(plan, eve + elapsed, eve + low) }
  }

  prove if earned > plan.planned_value() { low >= elapsed } by {
    if elapsed >= high { planned_value_never_falls(plan, eve + high, eve + elapsed) }
  }

  (before, after) = (planned_after(plan, start, low), planned_after(plan, start, high))
  parts_per_day = (after - before).units
  Days { parts: low * parts_per_day + (earned - before).units, parts_per_day }
}

fn planned_after(plan: Plan, start: Date, days: Int) -> Money {
  claim result.units == planned_on(plan, time.epoch_day(start) - 1 + days)

  plan.planned_by(calendar.days_after(start, days - 1))
}
