// Forecasts a project's final cost and finish date, supposing that it goes on as it has so far.
import json { Json }
import time { Date }
import ./finish_date { finish_on }
import ./plan { Plan }
import ./spending { Tally }
import ./stage { stage }
import ./values { Money }

pub data Forecast {
  final_cost: Money,
  loss: Money,       // It's negative for a project that comes in under budget.
  finish_on: Date?,  // It's none if the day is beyond the calendar.
}

pub Forecast is Json { writes_null = true }

// A release never changes a closed week, and no figure is stored. So to change a formula, add a
// method, and leave the old ones for the weeks that were closed under them.
pub type Method =
  | whole_project
  | by_deliverable
  | settled_at_finish  // by deliverable, but a finished project has nothing left to spend

pub fn of(plan: Plan, tallies: [Tally], method: Method) -> Forecast? {
  claim (result is none) == (stage(plan) == :too_early_to_judge)
  claim if method != :whole_project {
    result == by_deliverable(plan, tallies, method)
  } else {
    result == of_whole_project(plan, tallies.sum(tally => tally.actual_cost))
  }

  match method {
    :whole_project => of_whole_project(plan, tallies.sum(tally => tally.actual_cost))
    :by_deliverable | :settled_at_finish => by_deliverable(plan, tallies, method)
  }
}

// What a project's accepted deliverables have cost, and what they earned. If it's settled, no more
// spending is expected on any deliverable.
pub data TrackRecord { cost: Money, earned: Money, is_settled: Bool } where @earned > 0

// Returns none if it's too early to judge.
pub fn TrackRecord.of(plan: Plan, tallies: [Tally], method: Method) -> TrackRecord? {
  spec earned = plan.earned_value().units
  claim (result is none) == (earned == 0 or earned * 100 < plan.budget().units * 15)
  claim if result is some(record) {
    record.earned.units == earned
      and record.cost.units
        == tallies.sum(tally => if tally.is_accepted { tally.actual_cost.units } else { 0 })
      and record.is_settled == (method == :settled_at_finish and earned == plan.budget().units)
  }

  if stage(plan) == :too_early_to_judge { return none }
  cost = tallies.sum(tally => if tally.is_accepted { tally.actual_cost } else { 0 })
  is_settled = method == :settled_at_finish and stage(plan) == :finished
  TrackRecord { cost, earned: plan.earned_value(), is_settled }
}

// Unless it has an estimate, unfinished work is expected to overrun as the accepted work did, but
// not to save as that did.
pub spec fn final_cents(record: TrackRecord, tally: Tally) -> Int {
  (budget, cost) = (tally.budget.units, tally.actual_cost.units)
  if tally.is_accepted or record.is_settled { return cost }
  if tally.estimate is some(estimate) { return max(cost, estimate.units) }
  max(max(cost, budget), (budget * record.cost.units).ceil_div(record.earned.units))
}

pub fn TrackRecord.final_cost(self, tally: Tally) -> Money {
  claim result.units == final_cents(self, tally)

  // It never forgets money that's been spent, or takes spending within a budget for an overrun.
  claim result >= tally.actual_cost
  claim if tally.estimate is none and @cost <= @earned and tally.actual_cost <= tally.budget {
    result <= tally.budget
  }

  if tally.is_accepted or @is_settled { return tally.actual_cost }
  if tally.estimate is some(estimate) { return max(tally.actual_cost, estimate) }
  scaled = @cost.mul_div_decimal(Money(tally.budget), @earned, :up)
    else panic("with 15% earned, that's under seven times the cost so far")
  max(max(tally.actual_cost, tally.budget), scaled)
}

fn by_deliverable(plan: Plan, tallies: [Tally], method: Method) -> Forecast? {
  claim (result is none) == (TrackRecord.of(plan, tallies, method) is none)
  claim if result is some(found) and TrackRecord.of(plan, tallies, method) is some(record) {
    found.final_cost.units == tallies.sum(tally => final_cents(record, tally))
      and found.loss.units == found.final_cost.units - plan.budget().units
      and found.finish_on == finish_on(plan)
  }

  claim if result is some(found) {
    found.final_cost.units >= tallies.sum(tally => tally.actual_cost.units)
  }

  record = try TrackRecord.of(plan, tallies, method)
  var final_cost: Money = 0
  for tally in tallies { final_cost += record.final_cost(tally) }

  Forecast { final_cost, loss: final_cost - plan.budget(), finish_on: finish_on(plan) }
}

// This takes money that's spent on unfinished work for an overrun. It's only for old weeks.
fn of_whole_project(plan: Plan, actual_cost: Money) -> Forecast? {
  require actual_cost >= 0

  spec earned = plan.earned_value().units
  spec budget = plan.budget().units
  claim (result is none) == (earned == 0 or earned * 100 < budget * 15)
  claim if result is some(found) {
    found.final_cost.units == (actual_cost.units * budget).ceil_div(earned)
      and found.loss.units == found.final_cost.units - budget
  }

  claim if result is some(found) { found.finish_on == finish_on(plan) }

  // A forecast never forgets money that's been spent, hides an overrun or invents one.
  claim if result is some(found) { found.final_cost >= actual_cost }
  claim if result is some(found) { (found.loss > 0) == (actual_cost.units > earned) }

  if stage(plan) == :too_early_to_judge { return none }
  final_cost = actual_cost.mul_div_decimal(plan.budget(), plan.earned_value(), :up)
    else panic("with 15% earned, the final cost is under seven times the cost so far")
  Forecast { final_cost, loss: final_cost - plan.budget(), finish_on: finish_on(plan) }
}
