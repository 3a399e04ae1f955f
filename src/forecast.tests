import ./samples { accepted, march, on_day, open }

// The whole cost was spent on the plan's first deliverable.
fn after_spending(cost: Money, plan: Plan, method: Method) -> Forecast? {
  var tallies = List<Tally>()
  for id, item in plan.items {
    tallies.push(Tally {
      id,
      name: "Feature",
      budget: item.terms.budget,
      is_accepted: item.accepted_on is not none,
      actual_cost: if id == 0 { cost } else { 0 },
    })
  }

  of(plan, tallies, method)
}

test "by every method, half the budget spent on a quarter of the work doubles the cost" {
  plan = on_day(20, [accepted(250, 1, 10), open(750, 11, 40)])
  expect after_spending(500, plan, each(Method.all))
    == Forecast { final_cost: 2000, loss: 1000, finish_on: march(80) }
}

test "by every method, a forecast starts at exactly 15% earned" {
  method = each(Method.all)
  just_under = on_day(9, [accepted(149.99, 1, 5), open(850.01, 6, 9)])
  just_enough = on_day(9, [accepted(150, 1, 5), open(850, 6, 9)])
  expect after_spending(500, on_day(9, []), method) is none
  expect after_spending(500, on_day(9, [open(0, 1, 5)]), method) is none
  expect after_spending(500, just_under, method) is none
  expect after_spending(500, just_enough, method)?.final_cost == 3333.34
}

test "by every method, a finished project with no estimates shows its real cost and finish" {
  plan = on_day(50, [accepted(100, 1, 12), accepted(100, 1, 9), open(0, 1, 99)])
  expect stage(plan) == :finished
  expect after_spending(150, plan, each(Method.all))
    == Forecast { final_cost: 150, loss: -50, finish_on: march(12) }
}

fn final_costs(first_cost: Money) -> (List<Money>, Money, Money) {
  plan = on_day(9, [accepted(300, 1, 5), open(100, 6, 9), open(100, 6, 9)])
  first = Tally { id: 1, name: "Login", budget: 300, is_accepted: true, actual_cost: first_cost }
  second = Tally { id: 2, name: "Cart", budget: 100, is_accepted: false, actual_cost: 0 }
  tallies: List<Tally> = [first, second, Tally { ..second, id: 3 }]
  basis = Basis.of(plan, tallies, :settled_at_finish) else panic("60% is earned")
  whole = of(plan, tallies, :settled_at_finish) else panic("60% is earned")
  (tallies.map(tally => basis.final_cost(tally)), whole.final_cost, whole.loss)
}

test "an overrun carries over to each unfinished deliverable, rounded up, and a saving doesn't" {
  expect final_costs(first_cost: 400) == ([400, 133.34, 133.34], 666.68, 166.68)
  expect final_costs(first_cost: 200) == ([200, 100, 100], 400, -100)
}

test "a finish beyond the calendar has no date, but still has a cost" {
  plan = on_day(20_000, [accepted(20, 1, 1), open(79, 1, 1), open(1, 1, 25_000)])
  expect after_spending(40, plan, each(Method.all))
    == Forecast { final_cost: 200, loss: 100, finish_on: none }
}
