// What each deliverable had cost by a given day, beside its budget and its estimate.
import json { Json }
import time { Date }
import ./plan { History }
import ./values { Budget, EstimatedCost, Money }

// The labor that was booked in one week, less what was reversed in it. `day` is the last that had
// either.
pub data Cost is Json { day: Date, amount: Money }

// One with no `final_cost` is a withdrawal. `revisions` is how many approvals the deliverable had
// had by then, since dates can't tell which of two things on one day came first.
pub data Estimate is Json { made_on: Date, revisions: Int, final_cost: EstimatedCost? }

// The agency's own records of one deliverable. The estimates are in the order sent.
pub data Books { id: Int, name: Text, costs: List<Cost>, estimates: List<Estimate> }

// A deliverable as it stood at the end of some day.
pub data Tally {
  id: Int,
  name: Text,
  budget: Budget,
  is_accepted: Bool,
  actual_cost: Money,
  estimate: EstimatedCost? = none,
}

fn cost_by(costs: [Cost], day: Date) -> Money {
  claim result.units == costs.sum(cost => if cost.day > day { 0 } else { cost.amount.units })

  costs.sum(cost => if cost.day <= day { cost.amount } else { 0 })
}

// Returns the last estimate up to `day`, unless it was withdrawn or a change was approved after it.
fn estimate_on(estimates: [Estimate], history: History, day: Date) -> EstimatedCost? {
  latest = try estimates.last_where(estimate => estimate.made_on <= day)
  if history.is_revised_after(latest.revisions, day) { none } else { latest.final_cost }
}

// Returns none if there was nothing to say about the deliverable.
fn Books.as_of(self, history: History, day: Date) -> Tally? {
  item = history.as_of(day)
  budget = item?.terms.budget else 0
  is_accepted = item?.accepted_on is not none
  actual_cost = cost_by(@costs, day)
  estimate = if is_accepted { none } else { estimate_on(@estimates, history, day) }
  if budget == 0 and actual_cost == 0 and estimate is none { return none }
  Tally { id: @id, name: @name, budget, is_accepted, actual_cost, estimate }
}

const nothing_agreed = History { revisions: [], accepted_on: none }

pub fn tallies_as_of(books: [Books], histories: Map<Int, History>, day: Date) -> List<Tally> {
  books.filter_map(each => each.as_of(histories.get(each.id) else nothing_agreed, day))
}

pub fn Tally.overspent(self) -> Money {
  claim result.units == max(@actual_cost.units - @budget.units, 0)

  max(@actual_cost - @budget, 0)
}

// ## The past stays as it was

spec fn Books.before(self, open: Date) -> Books {
  Books {
    id: @id,
    name: @name,
    costs: @costs.filter(cost => cost.day < open),
    estimates: @estimates.filter(estimate => estimate.made_on < open),
  }
}

// Whether `later` has the deliverables of `earlier` and then any new ones, with nothing added or
// changed before `open`.
pub spec fn books_grew_from(earlier: [Books], later: [Books], open: Date) -> Bool {
  earlier.size <= later.size
    and (every at in 0..earlier.size { later[at].before(open) == earlier[at].before(open) })
    and (every at in earlier.size..later.size {
      later[at].costs.all(cost => cost.day >= open)
        and later[at].estimates.all(estimate => estimate.made_on >= open)
    })
}
