// Where a project's money had gone by the end of a day, and where it was heading.
import json { Json }
import time { Date }
import ./figures { Figures }
import ./forecast { Basis }
import ./methods { Method }
import ./plan { Plan }
import ./spending { Tally }
import ./stage { stage }
import ./values { EstimatedCost, Money }

pub data Outlook is Json { final_cost: Money, loss: Money }

pub data DeliverableFigures {
  id: Int,
  name: Text,
  budget: Money,
  earned_value: Money,
  actual_cost: Money,
  overspent: Money,
  estimate: EstimatedCost?,
  forecast: Outlook?,
}

pub DeliverableFigures is Json { writes_null = true }

spec fn DeliverableFigures.shows(self, tally: Tally) -> Bool {
  @id == tally.id
    and @name == tally.name
    and @estimate == tally.estimate
    and @budget.units == tally.budget.units
    and @actual_cost == tally.actual_cost
    and @earned_value.units == (if tally.is_accepted { tally.budget.units } else { 0 })
    and @overspent.units == max(@actual_cost.units - @budget.units, 0)
}

spec fn DeliverableFigures.is_of(self, tally: Tally, basis: Basis?) -> Bool {
  @shows(tally)
    and (if basis is some(known) {
      @forecast is some(outlook)
        and outlook.final_cost.units == forecast.final_cents(known, tally)
        and outlook.loss.units == outlook.final_cost.units - tally.budget.units
    } else {
      @forecast is none
    })
}

fn DeliverableFigures.of(tally: Tally, basis: Basis?) -> DeliverableFigures {
  claim result.is_of(tally, basis)

  final_cost = basis.map(found => found.final_cost(tally))
  DeliverableFigures {
    id: tally.id,
    name: tally.name,
    budget: tally.budget,
    earned_value: tally.earned_value(),
    actual_cost: tally.actual_cost,
    overspent: tally.overspent(),
    estimate: tally.estimate,
    forecast: final_cost.map(cost => Outlook { final_cost: cost, loss: cost - tally.budget }),
  }
}

fn DeliverableFigures.severity(self) -> Money { @forecast?.loss else @overspent }

pub data Breakdown is Json { as_of: Date, deliverables: List<DeliverableFigures> }

spec fn may_precede(first: DeliverableFigures, second: DeliverableFigures) -> Bool {
  if first.forecast is some(a) and second.forecast is some(b) {
    a.loss > b.loss or (a.loss == b.loss and first.id <= second.id)
  } else {
    first.overspent > second.overspent
      or (first.overspent == second.overspent and first.id <= second.id)
  }
}

spec data Sums { budget: Int, earned: Int, cost: Int, overspent: Int, final_cost: Int, loss: Int }

spec fn sums_of(listed: [DeliverableFigures]) -> Sums {
  Sums {
    budget: listed.sum(each => each.budget.units),
    earned: listed.sum(each => each.earned_value.units),
    cost: listed.sum(each => each.actual_cost.units),
    overspent: listed.sum(each => each.overspent.units),
    final_cost: listed.sum(each => each.forecast?.final_cost.units else 0),
    loss: listed.sum(each => each.forecast?.loss.units else 0),
  }
}

// The amounts add up to the project's, and no deliverable is forecast to cost less than it has.
pub spec fn Breakdown.adds_up_to(self, whole: Figures, method: Method) -> Bool {
  (sums, progress) = (sums_of(@deliverables), whole.progress.value)
  @as_of == progress.as_of
    and sums.budget == progress.budget.units
    and sums.earned == progress.earned_value.units
    and sums.cost == whole.actual_cost.units
    and sums.overspent == whole.overspent.units
    and (if method.forecasts_deliverables and whole.forecast is some(total) {
      sums.final_cost == total.final_cost.units
        and sums.loss == total.loss.units
        and @deliverables.all(
          each => each.forecast is some(outlook) and outlook.final_cost >= each.actual_cost
        )
    } else {
      @deliverables.all(each => each.forecast is none)
    })
}

pub fn Breakdown.of(plan: Plan, tallies: [Tally], method: Method) -> Breakdown {
  claim result.as_of == plan.day and result.deliverables.size == tallies.size
  claim every tally in tallies { result.deliverables.any(each => each.shows(tally)) }
  claim every at in 1..result.deliverables.size {
    may_precede(result.deliverables[at - 1], result.deliverables[at])
  }

  claim if spending.cover(tallies, plan.items) and Figures.of(plan, tallies, method) returns whole {
    result.adds_up_to(whole, method)
  }

  claim if method == :settled_at_finish and stage(plan) == :finished {
    every each in result.deliverables { each.forecast?.final_cost == each.actual_cost }
  }

  basis = Basis.of(plan, tallies, method)
  listed = tallies.map(tally => DeliverableFigures.of(tally, basis))
  proof sums_match_the_tallies(listed, tallies, basis)
  spec unsorted = listed
  deliverables = listed.sorted_by(each => (-each.severity().units, each.id))
  proof order_leaves_the_sums(deliverables, unsorted)
  Breakdown { as_of: plan.day, deliverables }
}

proof fn sums_match_the_tallies(listed: [DeliverableFigures], tallies: [Tally], basis: Basis?) {
  require listed.size == tallies.size
  require every at in 0..listed.size { listed[at].is_of(tallies[at], basis) }
  decreases listed.size

  spec sums = sums_of(listed)
  claim sums.budget == tallies.sum(tally => tally.budget.units)
  claim sums.earned == tallies.sum(tally => tally.earned_value().units)
  claim sums.cost == tallies.sum(tally => tally.actual_cost.units)
  claim sums.overspent == tallies.sum(tally => max(tally.actual_cost.units - tally.budget.units, 0))
  claim if basis is some(known) {
    sums.final_cost == tallies.sum(tally => forecast.final_cents(known, tally))
      and sums.loss == sums.final_cost - sums.budget
  }

  if not listed.is_empty() {
    sums_match_the_tallies(listed[..listed.size - 1], tallies[..listed.size - 1], basis)
  }
}

proof fn order_leaves_the_sums(sorted: [DeliverableFigures], listed: [DeliverableFigures]) {
  require is_permutation(sorted, listed)

  claim sums_of(sorted) == sums_of(listed)
}
