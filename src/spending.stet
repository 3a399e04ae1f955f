// What each deliverable had cost by a given day, beside its budget and its estimate.
// proofs/tallies_add_up.stet proves that these tallies add up to the project, and
// proofs/closed_tallies.stet that a closed day's never change.
import json { Json }
import time { Date }
import ./plan { Histories, History, Item, agree_on, grew_after, history_of, nothing_agreed }
import ./values { Budget, EstimatedCost, Money }

part proofs/tallies_add_up, proofs/closed_tallies

// The labor that was booked or moved to a deliverable in one week, less what was reversed or moved
// away in it. `day` is the last that had any of those.
pub data Cost is Json { day: Date, amount: Money }

// One with no `final_cost` is a withdrawal. `revisions` is how many approvals the deliverable had
// had by then, since dates can't tell which of two things on one day came first.
pub data Estimate is Json { made_on: Date, revisions: Int, final_cost: EstimatedCost? }

// The agency's own records of one deliverable. The estimates are in the order sent.
pub data Books { id: Int, name: Text, costs: List<Cost>, estimates: List<Estimate> }

// A deliverable as it stood at the end of some day.
pub data Tally {
  id: Int,
  name: Text,
  budget: Budget,
  is_accepted: Bool,
  actual_cost: Money,
  estimate: EstimatedCost? = none,
} where @actual_cost >= 0

pub fn Tally.earned_value(self) -> Budget {
  if @is_accepted { @budget } else { 0 }
}

pub fn Tally.overspent(self) -> Money {
  claim result.units == max(@actual_cost.units - @budget.units, 0)

  max(@actual_cost - @budget, 0)
}

// Returns the deliverables that had an estimate, a budget or a cost.
pub fn tallies_as_of(books: [Books], histories: Histories, day: Date) -> List<Tally> {
  claim are_tallies_of(result, books, histories, day)

  // They have all of the project's cost, budget and earned value, and none of it twice.
  claim result.sum(tally => tally.actual_cost.units) == books.sum(each => cents_by(each.costs, day))
  claim if lists_each_once(books, histories.keys()) {
    cover(result, histories.values().filter_map(history => history.as_of(day)))
  }

  var tallies = List<Tally>()
  for each in books {
    tally = each.as_of(histories.get(each.id) else nothing_agreed, day)
    if tally.estimate is not none or tally.budget > 0 or tally.actual_cost > 0 {
      tallies.push(tally)
    }
  }

  proof tallies_cover_plan(tallies, books, histories, day)
  tallies
}

fn Books.as_of(self, history: History, day: Date) -> Tally {
  claim result.exact() == tally_on(self, history, day)

  item = history.as_of(day)
  is_accepted = item?.accepted_on is not none
  Tally {
    id: @id,
    name: @name,
    budget: item?.terms.budget else 0,
    is_accepted,
    actual_cost: @costs.sum(cost => if cost.day <= day { cost.amount } else { 0 }),
    estimate: if is_accepted { none } else { estimate_on(@estimates, history, day) },
  }
}

fn estimate_on(estimates: [Estimate], history: History, day: Date) -> EstimatedCost? {
  claim result == standing_estimate(estimates, history, day)

  latest = try estimates.last_where(estimate => estimate.made_on <= day)
  if history.is_revised_after(latest.revisions, day) { none } else { latest.final_cost }
}

// ## What the tallies should be
// Nothing below runs. It states the rules a second time, for the claims above to hold the code to.

// A Tally with its amounts in cents, and no limits on them. A spec can't build a real one, since it
// needs an answer even for costs whose sum is negative or too large for Money.
pub spec data ExactTally {
  id: Int,
  name: Text,
  budget: Int,
  is_accepted: Bool,
  actual_cost: Int,
  estimate: EstimatedCost?,
}

spec fn Tally.exact(self) -> ExactTally {
  ExactTally {
    id: @id,
    name: @name,
    budget: @budget.units,
    is_accepted: @is_accepted,
    actual_cost: @actual_cost.units,
    estimate: @estimate,
  }
}

pub spec fn cents_by(costs: [Cost], day: Date) -> Int {
  costs.sum(cost => if cost.day > day { 0 } else { cost.amount.units })
}

// The last estimate up to `day`, unless it was withdrawn or a change was approved after it.
spec fn standing_estimate(estimates: [Estimate], history: History, day: Date) -> EstimatedCost? {
  last = estimates.filter(estimate => estimate.made_on <= day).last() else return none
  if plan.revised_after(history, last.revisions, day) { none } else { last.final_cost }
}

spec fn tally_on(books: Books, history: History, day: Date) -> ExactTally {
  item = history.as_of(day)
  is_accepted = item is some(work) and work.accepted_on is not none
  ExactTally {
    id: books.id,
    name: books.name,
    budget: if item is some(agreed) { agreed.terms.budget.units } else { 0 },
    is_accepted,
    actual_cost: cents_by(books.costs, day),
    estimate: if is_accepted { none } else { standing_estimate(books.estimates, history, day) },
  }
}

spec fn tallies_on(books: [Books], histories: Histories, day: Date) -> [ExactTally] {
  decreases books.size

  last = books.last() else return []
  before = tallies_on(books[..books.size - 1], histories, day)
  tally = tally_on(last, history_of(histories, last.id), day)
  if tally.estimate is none and tally.budget == 0 and tally.actual_cost == 0 { return before }
  before + [tally]
}

pub spec fn are_tallies_of(
  tallies: [Tally],
  books: [Books],
  histories: Histories,
  day: Date,
) -> Bool {
  tallies.map(tally => tally.exact()) == tallies_on(books, histories, day)
}

// Each deliverable that has approved terms comes exactly once. The database's keys see to that.
pub spec fn lists_each_once(books: [Books], ids: [Int]) -> Bool {
  every id in ids { books.count(each => each.id == id) == 1 }
}

// Whether the tallies have all of a plan's budget and earned value, and no more.
pub spec fn cover(tallies: [Tally], items: [Item]) -> Bool {
  tallies.sum(tally => tally.budget.units) == items.sum(item => item.terms.budget.units)
    and tallies.sum(tally => tally.earned_value().units)
      == items.sum(item => item.earned_value().units)
}
