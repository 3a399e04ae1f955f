// What each deliverable had cost by a given day, beside its budget and its estimate.
import json { Json }
import time { Date }
import ./plan { Histories, History, Item, agree_on, grew_after, history_of, nothing_agreed }
import ./values { Budget, EstimatedCost, Money }

// The labor that was booked or moved to a deliverable in one week, less what was reversed or moved
// away in it. `day` is the last that had any of those.
pub data Cost is Json { day: Date, amount: Money }

// One with no `final_cost` is a withdrawal. `revisions` is how many approvals the deliverable had
// had by then, since dates can't tell which of two things on one day came first.
pub data Estimate is Json { made_on: Date, revisions: Int, final_cost: EstimatedCost? }

// The agency's own records of one deliverable. The estimates are in the order sent.
pub data Books { id: Int, name: Text, costs: List<Cost>, estimates: List<Estimate> }

// A deliverable as it stood at the end of some day.
pub data Tally {
  id: Int,
  name: Text,
  budget: Budget,
  is_accepted: Bool,
  actual_cost: Money,
  estimate: EstimatedCost? = none,
} where @actual_cost >= 0

// The same for claims, with amounts in cents.
pub spec data ExactTally {
  id: Int,
  name: Text,
  budget: Int,
  is_accepted: Bool,
  actual_cost: Int,
  estimate: EstimatedCost?,
}

spec fn Tally.exact(self) -> ExactTally {
  ExactTally {
    id: @id,
    name: @name,
    budget: @budget.units,
    is_accepted: @is_accepted,
    actual_cost: @actual_cost.units,
    estimate: @estimate,
  }
}

pub spec fn cents_by(costs: [Cost], day: Date) -> Int {
  costs.sum(cost => if cost.day > day { 0 } else { cost.amount.units })
}

// The last estimate up to `day`, unless it was withdrawn or a change was approved after it.
spec fn standing_estimate(estimates: [Estimate], history: History, day: Date) -> EstimatedCost? {
  last = estimates.filter(estimate => estimate.made_on <= day).last() else return none
  if plan.revised_after(history, last.revisions, day) { none } else { last.final_cost }
}

spec fn tally_on(books: Books, history: History, day: Date) -> ExactTally {
  item = history.as_of(day)
  is_accepted = item is some(work) and work.accepted_on is not none
  ExactTally {
    id: books.id,
    name: books.name,
    budget: if item is some(agreed) { agreed.terms.budget.units } else { 0 },
    is_accepted,
    actual_cost: cents_by(books.costs, day),
    estimate: if is_accepted { none } else { standing_estimate(books.estimates, history, day) },
  }
}

fn estimate_on(estimates: [Estimate], history: History, day: Date) -> EstimatedCost? {
  claim result == standing_estimate(estimates, history, day)

  latest = try estimates.last_where(estimate => estimate.made_on <= day)
  if history.is_revised_after(latest.revisions, day) { none } else { latest.final_cost }
}

fn Books.as_of(self, history: History, day: Date) -> Tally {
  claim result.exact() == tally_on(self, history, day)

  item = history.as_of(day)
  is_accepted = item?.accepted_on is not none
  Tally {
    id: @id,
    name: @name,
    budget: item?.terms.budget else 0,
    is_accepted,
    actual_cost: @costs.sum(cost => if cost.day <= day { cost.amount } else { 0 }),
    estimate: if is_accepted { none } else { estimate_on(@estimates, history, day) },
  }
}

spec fn tallies_on(books: [Books], histories: Histories, day: Date) -> [ExactTally] {
  decreases books.size

  last = books.last() else return []
  before = tallies_on(books[..books.size - 1], histories, day)
  tally = tally_on(last, history_of(histories, last.id), day)
  if tally.estimate is none and tally.budget == 0 and tally.actual_cost == 0 { return before }
  before + [tally]
}

pub spec fn are_tallies_of(
  tallies: [Tally],
  books: [Books],
  histories: Histories,
  day: Date,
) -> Bool {
  tallies.map(tally => tally.exact()) == tallies_on(books, histories, day)
}

// Returns the deliverables that had an estimate, a budget or a cost.
pub fn tallies_as_of(books: [Books], histories: Histories, day: Date) -> List<Tally> {
  claim are_tallies_of(result, books, histories, day)
  claim result.sum(tally => tally.actual_cost.units) == books.sum(each => cents_by(each.costs, day))
  claim if lists_each_once(books, histories.keys()) {
    cover(result, histories.values().filter_map(history => history.as_of(day)))
  }

  var tallies = List<Tally>()
  for each in books {
    tally = each.as_of(histories.get(each.id) else nothing_agreed, day)
    if tally.estimate is not none or tally.budget > 0 or tally.actual_cost > 0 {
      tallies.push(tally)
    }
  }

  proof tallies_cover_plan(tallies, books, histories, day)
  tallies
}

pub fn Tally.earned_value(self) -> Budget {
  if @is_accepted { @budget } else { 0 }
}

pub fn Tally.overspent(self) -> Money {
  claim result.units == max(@actual_cost.units - @budget.units, 0)

  max(@actual_cost - @budget, 0)
}

// ## The deliverables add up to the project

// Each deliverable that has approved terms comes exactly once. The database's keys see to that.
pub spec fn lists_each_once(books: [Books], ids: [Int]) -> Bool {
  every id in ids { books.count(each => each.id == id) == 1 }
}

// Whether the tallies have all of a plan's budget and earned value, and no more.
pub spec fn cover(tallies: [Tally], items: [Item]) -> Bool {
  tallies.sum(tally => tally.budget.units) == items.sum(item => item.terms.budget.units)
    and tallies.sum(tally => tally.earned_value().units)
      == items.sum(item => item.earned_value().units)
}

spec fn sum_of(books: [Books], ids: [Int], amount: fn(Int) -> Int) -> Int {
  books.sum(each => if ids.has(each.id) { amount(each.id) } else { 0 })
}

proof fn one_more_id(books: [Books], ids: [Int], id: Int, amount: fn(Int) -> Int) {
  require not ids.has(id)
  decreases books.size

  claim sum_of(books, ids + [id], amount)
    == sum_of(books, ids, amount) + books.count(each => each.id == id) * amount(id)

  if not books.is_empty() { one_more_id(books[..books.size - 1], ids, id, amount) }
}

proof fn sum_by_ids(books: [Books], ids: [Int], amount: fn(Int) -> Int) {
  require lists_each_once(books, ids) and (every at in 0..ids.size { not ids[..at].has(ids[at]) })
  decreases ids.size

  claim sum_of(books, ids, amount) == ids.sum(amount)

  if ids.is_empty() { return }
  last = ids.size - 1
  sum_by_ids(books, ids[..last], amount)
  one_more_id(books, ids[..last], ids[last], amount)
}

proof fn sum_by_histories(books: [Books], histories: Histories, amount: fn(History) -> Int) {
  require lists_each_once(books, histories.keys()) and amount(nothing_agreed) == 0

  claim books.sum(each => amount(history_of(histories, each.id))) == histories.values().sum(amount)

  sum_by_ids(books, histories.keys(), id => amount(history_of(histories, id)))
  prove identical(histories.keys().map(id => history_of(histories, id)), histories.values())
  prove histories.keys().map(id => history_of(histories, id)).sum(amount)
    == histories.keys().sum(id => amount(history_of(histories, id)))
}

spec fn budget_on(history: History, day: Date) -> Int {
  if history.as_of(day) is some(item) { item.terms.budget.units } else { 0 }
}

spec fn earned_on(history: History, day: Date) -> Int {
  if history.as_of(day) is some(item) { item.earned_value().units } else { 0 }
}

proof fn unlisted_add_nothing(books: [Books], histories: Histories, day: Date) {
  decreases books.size

  spec listed = tallies_on(books, histories, day)
  claim listed.sum(tally => tally.actual_cost) == books.sum(each => cents_by(each.costs, day))
  claim listed.sum(tally => tally.budget)
    == books.sum(each => budget_on(history_of(histories, each.id), day))
  claim listed.sum(tally => if tally.is_accepted { tally.budget } else { 0 })
    == books.sum(each => earned_on(history_of(histories, each.id), day))

  if not books.is_empty() {
    unlisted_add_nothing(books[..books.size - 1], histories, day)
  }
}

proof fn plan_adds_up(histories: [History], day: Date) {
  decreases histories.size

  spec items = histories.filter_map(history => history.as_of(day))
  claim items.sum(item => item.terms.budget.units)
    == histories.sum(history => budget_on(history, day))
  claim items.sum(item => item.earned_value().units)
    == histories.sum(history => earned_on(history, day))

  if not histories.is_empty() { plan_adds_up(histories[..histories.size - 1], day) }
}

proof fn exact_sums(tallies: [Tally]) {
  spec exact = tallies.map(tally => tally.exact())
  claim exact.sum(tally => tally.budget) == tallies.sum(tally => tally.budget.units)
  claim exact.sum(tally => if tally.is_accepted { tally.budget } else { 0 })
    == tallies.sum(tally => tally.earned_value().units)
}

proof fn tallies_cover_plan(tallies: [Tally], books: [Books], histories: Histories, day: Date) {
  require are_tallies_of(tallies, books, histories, day)

  claim if lists_each_once(books, histories.keys()) {
    cover(tallies, histories.values().filter_map(history => history.as_of(day)))
  }

  if not lists_each_once(books, histories.keys()) { return }
  exact_sums(tallies)
  plan_adds_up(histories.values(), day)
  unlisted_add_nothing(books, histories, day)
  sum_by_histories(books, histories, history => budget_on(history, day))
  sum_by_histories(books, histories, history => earned_on(history, day))
}

// ## The past stays as it was

spec fn is_same_before(earlier: Books, later: Books, open: Date) -> Bool {
  later.id == earlier.id
    and later.name == earlier.name
    and later.costs.filter(cost => cost.day < open) == earlier.costs.filter(cost => cost.day < open)
    and later.estimates.filter(estimate => estimate.made_on < open)
      == earlier.estimates.filter(estimate => estimate.made_on < open)
}

spec fn is_empty_before(books: Books, open: Date) -> Bool {
  books.costs.all(cost => cost.day >= open)
    and books.estimates.all(estimate => estimate.made_on >= open)
}

// Whether `later` has the deliverables of `earlier` and then any new ones, with nothing added or
// changed before `open`.
pub spec fn books_grew_from(earlier: [Books], later: [Books], open: Date) -> Bool {
  earlier.size <= later.size
    and (every at in 0..earlier.size { is_same_before(earlier[at], later[at], open) })
    and (every at in earlier.size..later.size { is_empty_before(later[at], open) })
}

proof fn only_closed_costs_count(costs: [Cost], open: Date, day: Date) {
  require day < open

  claim cents_by(costs, day) == cents_by(costs.filter(cost => cost.day < open), day)
}

proof fn only_closed_estimates_count(estimates: [Estimate], open: Date, day: Date) {
  require day < open
  decreases estimates.size

  claim estimates.filter(each => each.made_on <= day)
    == estimates.filter(each => each.made_on < open).filter(each => each.made_on <= day)

  if not estimates.is_empty() {
    only_closed_estimates_count(estimates[..estimates.size - 1], open, day)
  }
}

proof fn tally_is_not_rewritten(
  earlier: Books,
  later: Books,
  before: History,
  after: History,
  open: Date,
  day: Date,
) {
  require is_same_before(earlier, later, open) and day < open and agree_on(before, after, day)

  claim tally_on(later, after, day) == tally_on(earlier, before, day)

  only_closed_costs_count(earlier.costs, open, day)
  only_closed_costs_count(later.costs, open, day)
  only_closed_estimates_count(earlier.estimates, open, day)
  only_closed_estimates_count(later.estimates, open, day)
  plan.deliverable_is_not_rewritten(before, after, day)
}

pub proof fn tallies_are_not_rewritten(
  earlier: [Books],
  later: [Books],
  before: Histories,
  after: Histories,
  open: Date,
  day: Date,
) {
  require books_grew_from(earlier, later, open) and day < open
  require grew_after(before, after, day)
  require every at in earlier.size..later.size { not before.has(later[at].id) }
  decreases later.size

  claim tallies_on(later, after, day) == tallies_on(earlier, before, day)

  if later.is_empty() { return }
  last = later.size - 1
  id = later[last].id
  if last < earlier.size {
    tally_is_not_rewritten(
      earlier[last],
      later[last],
      history_of(before, id),
      history_of(after, id),
      open,
      day,
    )
    tallies_are_not_rewritten(earlier[..last], later[..last], before, after, open, day)
  } else {
    tallies_are_not_rewritten(earlier, later[..last], before, after, open, day)
  }
}
