// Where a project's money had gone by the end of a day, and where it was heading.
import json { Json }
import time { Date }
import ./figures { Figures }
import ./forecast { Basis }
import ./methods { Method }
import ./plan { Plan }
import ./spending { Tally }
import ./stage { stage }
import ./values { EstimatedCost, Money }

pub data Outlook is Json { final_cost: Money, loss: Money }

pub data Line {
  id: Int,
  name: Text,
  budget: Money,
  earned_value: Money,
  actual_cost: Money,
  overspent: Money,
  estimate: EstimatedCost?,
  forecast: Outlook?,
}

pub Line is Json { writes_null = true }

spec fn Line.shows(self, tally: Tally) -> Bool {
  @id == tally.id
    and @name == tally.name
    and @estimate == tally.estimate
    and @budget.units == tally.budget.units
    and @actual_cost == tally.actual_cost
    and @earned_value.units == (if tally.is_accepted { tally.budget.units } else { 0 })
    and @overspent.units == max(@actual_cost.units - @budget.units, 0)
}

spec fn Line.is_of(self, tally: Tally, basis: Basis?) -> Bool {
  @shows(tally)
    and (if basis is some(known) {
      @forecast is some(outlook)
        and outlook.final_cost.units == forecast.final_cents(known, tally)
        and outlook.loss.units == outlook.final_cost.units - tally.budget.units
    } else {
      @forecast is none
    })
}

fn Line.of(tally: Tally, basis: Basis?) -> Line {
  claim result.is_of(tally, basis)

  final_cost = basis.map(found => found.final_cost(tally))
  Line {
    id: tally.id,
    name: tally.name,
    budget: tally.budget,
    earned_value: tally.earned_value(),
    actual_cost: tally.actual_cost,
    overspent: tally.overspent(),
    estimate: tally.estimate,
    forecast: final_cost.map(cost => Outlook { final_cost: cost, loss: cost - tally.budget }),
  }
}

fn Line.severity(self) -> Money { @forecast?.loss else @overspent }

pub data Breakdown is Json { as_of: Date, deliverables: List<Line> }

spec fn may_precede(first: Line, second: Line) -> Bool {
  if first.forecast is some(a) and second.forecast is some(b) {
    a.loss > b.loss or (a.loss == b.loss and first.id <= second.id)
  } else {
    first.overspent > second.overspent
      or (first.overspent == second.overspent and first.id <= second.id)
  }
}

spec data Sums { budget: Int, earned: Int, cost: Int, overspent: Int, final_cost: Int, loss: Int }

spec fn sums_of(lines: [Line]) -> Sums {
  Sums {
    budget: lines.sum(line => line.budget.units),
    earned: lines.sum(line => line.earned_value.units),
    cost: lines.sum(line => line.actual_cost.units),
    overspent: lines.sum(line => line.overspent.units),
    final_cost: lines.sum(line => line.forecast?.final_cost.units else 0),
    loss: lines.sum(line => line.forecast?.loss.units else 0),
  }
}

// The amounts add up to the project's, and no deliverable is forecast to cost less than it has.
pub spec fn Breakdown.adds_up_to(self, whole: Figures, method: Method) -> Bool {
  (sums, progress) = (sums_of(@deliverables), whole.progress.value)
  @as_of == progress.as_of
    and sums.budget == progress.budget.units
    and sums.earned == progress.earned_value.units
    and sums.cost == whole.actual_cost.units
    and sums.overspent == whole.overspent.units
    and (if method.forecasts_deliverables and whole.forecast is some(total) {
      sums.final_cost == total.final_cost.units
        and sums.loss == total.loss.units
        and @deliverables.all(
          line => line.forecast is some(outlook) and outlook.final_cost >= line.actual_cost
        )
    } else {
      @deliverables.all(line => line.forecast is none)
    })
}

pub fn Breakdown.of(plan: Plan, tallies: [Tally], method: Method) -> Breakdown {
  claim result.as_of == plan.day and result.deliverables.size == tallies.size
  claim every tally in tallies { result.deliverables.any(line => line.shows(tally)) }
  claim every at in 1..result.deliverables.size {
    may_precede(result.deliverables[at - 1], result.deliverables[at])
  }

  claim if spending.cover(tallies, plan.items) and Figures.of(plan, tallies, method) returns whole {
    result.adds_up_to(whole, method)
  }

  claim if method == :settled_at_finish and stage(plan) == :finished {
    every line in result.deliverables { line.forecast?.final_cost == line.actual_cost }
  }

  basis = Basis.of(plan, tallies, method)
  lines = tallies.map(tally => Line.of(tally, basis))
  proof lines_have_the_sums(lines, tallies, basis)
  spec unsorted = lines
  deliverables = lines.sorted_by(line => (-line.severity().units, line.id))
  proof order_leaves_the_sums(deliverables, unsorted)
  Breakdown { as_of: plan.day, deliverables }
}

proof fn lines_have_the_sums(lines: [Line], tallies: [Tally], basis: Basis?) {
  require lines.size == tallies.size
  require every at in 0..lines.size { lines[at].is_of(tallies[at], basis) }
  decreases lines.size

  spec sums = sums_of(lines)
  claim sums.budget == tallies.sum(tally => tally.budget.units)
  claim sums.earned == tallies.sum(tally => tally.earned_value().units)
  claim sums.cost == tallies.sum(tally => tally.actual_cost.units)
  claim sums.overspent == tallies.sum(tally => max(tally.actual_cost.units - tally.budget.units, 0))
  claim if basis is some(known) {
    sums.final_cost == tallies.sum(tally => forecast.final_cents(known, tally))
      and sums.loss == sums.final_cost - sums.budget
  }

  if not lines.is_empty() {
    lines_have_the_sums(lines[..lines.size - 1], tallies[..lines.size - 1], basis)
  }
}

proof fn order_leaves_the_sums(sorted: [Line], lines: [Line]) {
  require is_permutation(sorted, lines)

  claim sums_of(sorted) == sums_of(lines)
}
