// Proves that a day's tallies have the same budget and earned value as its plan. That takes work,
// since they're different lists. The tallies go by the books, and leave out a deliverable that has
// nothing to show. The plan goes by the histories, and leaves out one that has no terms yet.
part of spending

proof fn tallies_cover_plan(tallies: [Tally], books: [Books], histories: Histories, day: Date) {
  require are_tallies_of(tallies, books, histories, day)

  claim if lists_each_once(books, histories.keys()) {
    cover(tallies, histories.values().filter_map(history => history.as_of(day)))
  }

  if not lists_each_once(books, histories.keys()) { return }
  exact_sums(tallies)
  plan_adds_up(histories.values(), day)
  unlisted_add_nothing(books, histories, day)
  sum_by_histories(books, histories, history => budget_on(history, day))
  sum_by_histories(books, histories, history => earned_on(history, day))
}

// The other lemmas are about ExactTally. This carries their sums over to the real tallies.
proof fn exact_sums(tallies: [Tally]) {
  spec exact = tallies.map(tally => tally.exact())
  claim exact.sum(tally => tally.budget) == tallies.sum(tally => tally.budget.units)
  claim exact.sum(tally => if tally.is_accepted { tally.budget } else { 0 })
    == tallies.sum(tally => tally.earned_value().units)
}

// A sum over the tallies is a sum over all the books.
proof fn unlisted_add_nothing(books: [Books], histories: Histories, day: Date) {
  decreases books.size

  spec listed = tallies_on(books, histories, day)
  claim listed.sum(tally => tally.actual_cost) == books.sum(each => cents_by(each.costs, day))
  claim listed.sum(tally => tally.budget)
    == books.sum(each => budget_on(history_of(histories, each.id), day))
  claim listed.sum(tally => if tally.is_accepted { tally.budget } else { 0 })
    == books.sum(each => earned_on(history_of(histories, each.id), day))

  if not books.is_empty() {
    unlisted_add_nothing(books[..books.size - 1], histories, day)
  }
}

// A sum over the plan is a sum over all the histories.
proof fn plan_adds_up(histories: [History], day: Date) {
  decreases histories.size

  spec items = histories.filter_map(history => history.as_of(day))
  claim items.sum(item => item.terms.budget.units)
    == histories.sum(history => budget_on(history, day))
  claim items.sum(item => item.earned_value().units)
    == histories.sum(history => earned_on(history, day))

  if not histories.is_empty() { plan_adds_up(histories[..histories.size - 1], day) }
}

spec fn budget_on(history: History, day: Date) -> Int {
  if history.as_of(day) is some(item) { item.terms.budget.units } else { 0 }
}

spec fn earned_on(history: History, day: Date) -> Int {
  if history.as_of(day) is some(item) { item.earned_value().units } else { 0 }
}

// Those two sums are equal, though the books and the histories are in different orders.
proof fn sum_by_histories(books: [Books], histories: Histories, amount: fn(History) -> Int) {
  require lists_each_once(books, histories.keys()) and amount(nothing_agreed) == 0

  claim books.sum(each => amount(history_of(histories, each.id))) == histories.values().sum(amount)

  sum_by_ids(books, histories.keys(), id => amount(history_of(histories, id)))
  prove identical(histories.keys().map(id => history_of(histories, id)), histories.values())
  prove histories.keys().map(id => history_of(histories, id)).sum(amount)
    == histories.keys().sum(id => amount(history_of(histories, id)))
}

// That follows by taking the ids one at a time.
proof fn sum_by_ids(books: [Books], ids: [Int], amount: fn(Int) -> Int) {
  require lists_each_once(books, ids) and (every at in 0..ids.size { not ids[..at].has(ids[at]) })
  decreases ids.size

  claim sum_of(books, ids, amount) == ids.sum(amount)

  if ids.is_empty() { return }
  last = ids.size - 1
  sum_by_ids(books, ids[..last], amount)
  one_more_id(books, ids[..last], ids[last], amount)
}

// Each step needs an induction of its own, over the books, to find the new id among them.
proof fn one_more_id(books: [Books], ids: [Int], id: Int, amount: fn(Int) -> Int) {
  require not ids.has(id)
  decreases books.size

  claim sum_of(books, ids + [id], amount)
    == sum_of(books, ids, amount) + books.count(each => each.id == id) * amount(id)

  if not books.is_empty() { one_more_id(books[..books.size - 1], ids, id, amount) }
}

// Adds up only the books that have one of these ids.
spec fn sum_of(books: [Books], ids: [Int], amount: fn(Int) -> Int) -> Int {
  books.sum(each => if ids.has(each.id) { amount(each.id) } else { 0 })
}
