// Proves that costs, estimates and deliverables that are added later leave a closed day's tallies
// as they were. closed_weeks.stet builds on this. `open` is the first day that wasn't closed.
part of spending

// Whether `later` has the deliverables of `earlier` and then any new ones, with nothing added or
// changed before `open`.
pub spec fn books_grew_from(earlier: [Books], later: [Books], open: Date) -> Bool {
  earlier.size <= later.size
    and (every at in 0..earlier.size { is_same_before(earlier[at], later[at], open) })
    and (every at in earlier.size..later.size { is_empty_before(later[at], open) })
}

spec fn is_same_before(earlier: Books, later: Books, open: Date) -> Bool {
  later.id == earlier.id
    and later.name == earlier.name
    and later.costs.filter(cost => cost.day < open) == earlier.costs.filter(cost => cost.day < open)
    and later.estimates.filter(estimate => estimate.made_on < open)
      == earlier.estimates.filter(estimate => estimate.made_on < open)
}

spec fn is_empty_before(books: Books, open: Date) -> Bool {
  books.costs.all(cost => cost.day >= open)
    and books.estimates.all(estimate => estimate.made_on >= open)
}

// Each old deliverable has the tally that it had, and a new one has nothing to show on that day.
pub proof fn tallies_are_not_rewritten(
  earlier: [Books],
  later: [Books],
  before: Histories,
  after: Histories,
  open: Date,
  day: Date,
) {
  require books_grew_from(earlier, later, open) and day < open
  require grew_after(before, after, day)
  require every at in earlier.size..later.size { not before.has(later[at].id) }
  decreases later.size

  claim tallies_on(later, after, day) == tallies_on(earlier, before, day)

  if later.is_empty() { return }
  last = later.size - 1
  id = later[last].id
  if last < earlier.size {
    tally_is_not_rewritten(
      earlier[last],
      later[last],
      history_of(before, id),
      history_of(after, id),
      open,
      day,
    )
    tallies_are_not_rewritten(earlier[..last], later[..last], before, after, open, day)
  } else {
    tallies_are_not_rewritten(earlier, later[..last], before, after, open, day)
  }
}

proof fn tally_is_not_rewritten(
  earlier: Books,
  later: Books,
  before: History,
  after: History,
  open: Date,
  day: Date,
) {
  require is_same_before(earlier, later, open) and day < open and agree_on(before, after, day)

  claim tally_on(later, after, day) == tally_on(earlier, before, day)

  only_closed_costs_count(earlier.costs, open, day)
  only_closed_costs_count(later.costs, open, day)
  only_closed_estimates_count(earlier.estimates, open, day)
  only_closed_estimates_count(later.estimates, open, day)
  plan.deliverable_is_not_rewritten(before, after, day)
}

// Two loads agree only on what's before `open`. These two lemmas say that a tally reads no more.
proof fn only_closed_costs_count(costs: [Cost], open: Date, day: Date) {
  require day < open

  claim cents_by(costs, day) == cents_by(costs.filter(cost => cost.day < open), day)
}

proof fn only_closed_estimates_count(estimates: [Estimate], open: Date, day: Date) {
  require day < open
  decreases estimates.size

  claim estimates.filter(each => each.made_on <= day)
    == estimates.filter(each => each.made_on < open).filter(each => each.made_on <= day)

  if not estimates.is_empty() {
    only_closed_estimates_count(estimates[..estimates.size - 1], open, day)
  }
}
