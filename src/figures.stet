// A project's figures as they stood at the end of a day.
import format
import json { Json }
import time { Date }
import ./forecast { Forecast }
import ./methods { Method }
import ./plan { Plan }
import ./spending { Tally }
import ./stage { Stage, stage }
import ./values { Money }

type Ratio = Decimal(2)

fn ratio(part: Money, whole: Money) -> Ratio? { Ratio.from_ratio(part.units, whole.units, :down) }

// A ratio is rounded down to two places. There's none if the whole is zero, or if the ratio is too
// large to hold, which takes far more than a project can earn.
spec fn is_ratio(shown: Ratio?, part: Int, whole: Int) -> Bool {
  if shown is some(found) {
    found.units * whole <= part * 100 < (found.units + 1) * whole
  } else {
    whole == 0 or part * 100 > Int.max_value() * whole
  }
}

// What everyone on a project may see, including its client. It's made from the plan alone.
pub data Progress {
  as_of: Date,
  stage: Stage,
  budget: Money,
  planned_value: Money,
  earned_value: Money,
  percent_complete: Ratio?,
  schedule_variance: Money,
  schedule_index: Ratio?,
  due_on: Date?,
}

pub Progress is Json { writes_null = true }

pub fn Progress.of(plan: Plan) -> Progress {
  claim result.as_of == plan.day and result.budget == plan.budget()
  claim result.planned_value == plan.planned_value() and result.earned_value == plan.earned_value()
  claim result.stage == stage(plan) and result.due_on == plan.due_on()
  claim result.schedule_variance.units == result.earned_value.units - result.planned_value.units
  claim is_ratio(result.schedule_index, result.earned_value.units, result.planned_value.units)
  claim is_ratio(result.percent_complete, result.earned_value.units * 100, result.budget.units)

  // Rounding never makes a late project look on time, or an unfinished one look complete.
  claim if result.schedule_index is some(index) { (index < 1) == (result.schedule_variance < 0) }
  claim if result.percent_complete is some(percent) {
    0 <= percent <= 100 and (percent == 100) == (result.stage == :finished)
  }

  (budget, planned, earned) = (plan.budget(), plan.planned_value(), plan.earned_value())
  Progress {
    as_of: plan.day,
    stage: stage(plan),
    budget,
    planned_value: planned,
    earned_value: earned,
    percent_complete: ratio(earned * 100, budget),
    schedule_variance: earned - planned,
    schedule_index: ratio(earned, planned),
    due_on: plan.due_on(),
  }
}

// What managers and partners see.
pub data Figures {
  progress: format.Flat<Progress>,
  actual_cost: Money,
  cost_variance: Money,
  cost_index: Ratio?,
  overspent: Money,
  forecast: Forecast?,
}

pub Figures is Json { writes_null = true }

pub fn Figures.of(plan: Plan, tallies: [Tally], method: Method) -> Figures {
  // Hours earn nothing, since progress is the same whatever the costs are.
  claim result.progress.value == Progress.of(plan)
  claim result.progress.value.earned_value == plan.earned_value()
  claim result.progress.value.earned_value <= result.progress.value.budget

  claim result.actual_cost.units == tallies.sum(tally => tally.actual_cost.units)
  claim result.overspent.units
    == tallies.sum(tally => max(tally.actual_cost.units - tally.budget.units, 0))
  claim result.forecast == forecast.of(plan, tallies, method)
  claim (result.forecast is none) == (result.progress.value.stage == :too_early_to_judge)

  spec earned = plan.earned_value().units
  claim result.cost_variance.units == earned - result.actual_cost.units
  claim is_ratio(result.cost_index, earned, result.actual_cost.units)

  // The variance, the index and an old week's forecast always agree on whether there's an overrun.
  claim if result.cost_index is some(index) { (index < 1) == (result.cost_variance < 0) }
  claim if method == :whole_project and result.forecast is some(found) {
    (found.loss > 0) == (result.cost_variance < 0)
  }

  progress = Progress.of(plan)
  actual_cost = tallies.sum(tally => tally.actual_cost)
  Figures {
    progress: format.Flat(progress),
    actual_cost,
    cost_variance: progress.earned_value - actual_cost,
    cost_index: ratio(progress.earned_value, actual_cost),
    overspent: tallies.sum(tally => tally.overspent()),
    forecast: forecast.of(plan, tallies, method),
  }
}
