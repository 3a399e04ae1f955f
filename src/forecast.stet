// Forecasts a project's final cost and finish date, supposing that it goes on as it has so far.
import json { Json }
import time { Date }
import ./finish_date { finish_on }
import ./methods { Method }
import ./plan { Plan }
import ./spending { Tally }
import ./stage { stage }
import ./values { Money }

pub data Forecast {
  final_cost: Money,
  loss: Money,       // It's negative for a project that comes in under budget.
  finish_on: Date?,  // It's none if the day is beyond the calendar.
}

pub Forecast is Json { writes_null = true }

// Returns none if it's too early to judge.
pub fn of(plan: Plan, tallies: [Tally], method: Method) -> Forecast? {
  claim (result is none) == (stage(plan) == :too_early_to_judge)
  claim if method.forecasts_deliverables {
    result == sum_of_deliverables(plan, tallies, method)
  } else {
    result == of_whole_project(plan, tallies.sum(tally => tally.actual_cost))
  }

  if method.forecasts_deliverables { return sum_of_deliverables(plan, tallies, method) }
  of_whole_project(plan, tallies.sum(tally => tally.actual_cost))
}

// ## Forecasting each deliverable

fn sum_of_deliverables(plan: Plan, tallies: [Tally], method: Method) -> Forecast? {
  claim (result is none) == (Basis.of(plan, tallies, method) is none)
  claim if result is some(found) and Basis.of(plan, tallies, method) is some(basis) {
    found.final_cost.units == tallies.sum(tally => final_cents(basis, tally))
      and found.loss.units == found.final_cost.units - plan.budget().units
      and found.finish_on == finish_on(plan)
  }

  claim if result is some(found) {
    found.final_cost.units >= tallies.sum(tally => tally.actual_cost.units)
  }

  basis = try Basis.of(plan, tallies, method)
  var final_cost: Money = 0
  for tally in tallies { final_cost += basis.final_cost(tally) }

  Forecast { final_cost, loss: final_cost - plan.budget(), finish_on: finish_on(plan) }
}

// What a project's accepted deliverables have cost, and what they earned.
pub data TrackRecord { cost: Money, earned: Money } where @earned > 0

// What each deliverable's final cost is worked out from.
pub type Basis = track_record(TrackRecord) | nothing_left_to_spend

// Returns none if the deliverables have no forecasts.
pub fn Basis.of(plan: Plan, tallies: [Tally], method: Method) -> Basis? {
  spec earned = plan.earned_value().units
  spec budget = plan.budget().units
  claim (result is none) == (method == :whole_project or earned == 0 or earned * 100 < budget * 15)
  claim if result is some(basis) {
    (basis is :nothing_left_to_spend) == (method == :settled_at_finish and earned == budget)
  }

  claim if result is some(:track_record(record)) {
    record.earned.units == earned
      and record.cost.units
        == tallies.sum(tally => if tally.is_accepted { tally.actual_cost.units } else { 0 })
  }

  if not method.forecasts_deliverables or stage(plan) == :too_early_to_judge { return none }
  if method.settles and stage(plan) == :finished { return :nothing_left_to_spend }
  cost = tallies.sum(tally => if tally.is_accepted { tally.actual_cost } else { 0 })
  :track_record(TrackRecord { cost, earned: plan.earned_value() })
}

// Unless it has an estimate, unfinished work is expected to overrun as the accepted work did, but
// not to save as that did.
pub spec fn final_cents(basis: Basis, tally: Tally) -> Int {
  (budget, cost) = (tally.budget.units, tally.actual_cost.units)
  :track_record(record) = basis else return cost
  if tally.is_accepted { return cost }
  if tally.estimate is some(estimate) { return max(cost, estimate.units) }
  max(max(cost, budget), (budget * record.cost.units).ceil_div(record.earned.units))
}

pub fn Basis.final_cost(self, tally: Tally) -> Money {
  claim result.units == final_cents(self, tally)

  // It never forgets money that's been spent, or takes spending within a budget for an overrun.
  claim result >= tally.actual_cost
  spec has_overrun = self is :track_record(so_far) and so_far.cost > so_far.earned
  claim if tally.estimate is none and not has_overrun and tally.actual_cost <= tally.budget {
    result <= tally.budget
  }

  :track_record(record) = self else return tally.actual_cost
  if tally.is_accepted { return tally.actual_cost }
  if tally.estimate is some(estimate) { return max(tally.actual_cost, estimate) }
  scaled = record.cost.mul_div_decimal(Money(tally.budget), record.earned, :up)
    else panic("with 15% earned, that's under seven times the cost so far")
  max(max(tally.actual_cost, tally.budget), scaled)
}

// ## The retired forecast of a project as a whole

// This takes money that's spent on unfinished work for an overrun. It's only for old weeks.
fn of_whole_project(plan: Plan, actual_cost: Money) -> Forecast? {
  require actual_cost >= 0

  spec earned = plan.earned_value().units
  spec budget = plan.budget().units
  claim (result is none) == (earned == 0 or earned * 100 < budget * 15)
  claim if result is some(found) {
    found.final_cost.units == (actual_cost.units * budget).ceil_div(earned)
      and found.loss.units == found.final_cost.units - budget
  }

  claim if result is some(found) { found.finish_on == finish_on(plan) }

  // A forecast never forgets money that's been spent, hides an overrun or invents one.
  claim if result is some(found) { found.final_cost >= actual_cost }
  claim if result is some(found) { (found.loss > 0) == (actual_cost.units > earned) }

  if stage(plan) == :too_early_to_judge { return none }
  final_cost = actual_cost.mul_div_decimal(plan.budget(), plan.earned_value(), :up)
    else panic("with 15% earned, the final cost is under seven times the cost so far")
  Forecast { final_cost, loss: final_cost - plan.budget(), finish_on: finish_on(plan) }
}
