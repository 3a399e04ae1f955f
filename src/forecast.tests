import ./plan { Item }
import ./samples { march, terms }
import ./values { Budget }

fn accepted(budget: Budget, starts: Int, due: Int) -> Item {
  Item { terms: terms(budget, starts, due), accepted_on: march(due) }
}

fn open(budget: Budget, starts: Int, due: Int) -> Item {
  Item { terms: terms(budget, starts, due), accepted_on: none }
}

fn on_day(day: Int, items: [Item]) -> Plan { Plan { day: march(day), items: copy items } }

test "half the budget spent on a quarter of the work doubles the cost" {
  expect of_whole_project(on_day(20, [accepted(250, 1, 10), open(750, 11, 40)]), 500)
    == Forecast { final_cost: 2000, loss: 1000, finish_on: march(80) }
}

test "a forecast starts at exactly 15% earned" {
  expect of_whole_project(on_day(9, []), 500) is none
  expect of_whole_project(on_day(9, [accepted(149.99, 1, 5), open(850.01, 6, 9)]), 500) is none
  expect of_whole_project(on_day(9, [accepted(150, 1, 5), open(850, 6, 9)]), 500)?.final_cost
    == 3333.34
}

test "a finished project shows its real cost and its last acceptance" {
  plan = on_day(50, [accepted(100, 1, 12), accepted(100, 1, 9), open(0, 1, 99)])
  expect stage(plan) == :finished
  expect of_whole_project(plan, 150)
    == Forecast { final_cost: 150, loss: -50, finish_on: march(12) }
}

fn final_costs(first_cost: Money) -> (List<Money>, Money, Money) {
  plan = on_day(9, [accepted(300, 1, 5), open(100, 6, 9), open(100, 6, 9)])
  first = Tally { id: 1, name: "Login", budget: 300, is_accepted: true, actual_cost: first_cost }
  second = Tally { id: 2, name: "Cart", budget: 100, is_accepted: false, actual_cost: 0 }
  tallies: List<Tally> = [first, second, Tally { ..second, id: 3 }]
  record = TrackRecord.of(plan, tallies, :settled_at_finish) else panic("60% is earned")
  whole = by_deliverable(plan, tallies, :settled_at_finish) else panic("60% is earned")
  (tallies.map(tally => record.final_cost(tally)), whole.final_cost, whole.loss)
}

test "an overrun carries over to each unfinished deliverable, rounded up, and a saving doesn't" {
  expect final_costs(first_cost: 400) == ([400, 133.34, 133.34], 666.68, 166.68)
  expect final_costs(first_cost: 200) == ([200, 100, 100], 400, -100)
}

test "the finish follows the pace, and keeps slipping after the due date" {
  items = [accepted(250, 1, 10), open(750, 11, 40), open(0, -50, 500)]
  for (day, finish) in [(-3, 40), (5, 20), (10, 40), (40, 160), (100, 400)] {
    expect finish_on(on_day(day, items)) == march(finish)
  }
}

test "a pause in the plan is neither a delay nor a lead" {
  items = [accepted(500, 1, 10), open(500, 91, 100)]
  for (day, finish) in [(9, 90), (10, 100), (50, 100), (90, 100), (91, 102)] {
    expect finish_on(on_day(day, items)) == march(finish)
  }
}

test "less than a day's work still sets a pace" {
  expect finish_on(on_day(6, [accepted(20, 1, 1), open(80, 1, 1)])) == march(30)
}

test "if a third of the work took 10 days, all of it takes 30" {
  expect finish_on(on_day(10, [accepted(100, 1, 10), open(200, 1, 10)])) == march(30)
}

test "if a third of one day's work took 10 days, a plan of 100 days takes 3000" {
  plan = on_day(10, [accepted(100, 1, 1), open(200, 1, 1), open(100, 2, 100)])
  expect finish_on(plan) == march(3000)
}

test "a finish beyond the calendar has no date, but still has a cost" {
  expect of_whole_project(
    on_day(20_000, [accepted(20, 1, 1), open(79, 1, 1), open(1, 1, 25_000)]),
    40,
  ) == Forecast { final_cost: 200, loss: 100, finish_on: none }
}

test "the longest plan, with nearly the largest budget on its last day, has a finish" {
  (first, last) = (-9920, 63_128)
  expect "{march(first)} {march(last)}" == "2000-01-01 2199-12-31"

  var items = List.filled(499, accepted(1_000_000_000, last, last))
  items.push(open(0.01, first, first))
  expect finish_on(on_day(1, items)) == march(2)
}

data Drawn { budget: Budget, starts: u8, length: u8, is_accepted: Bool }

test "unfinished work ends in the future, and late only if it's behind" (
  drawn: List<Drawn>,
  day: u16,
) {
  plan = on_day(day % 600, drawn.map(item => Item {
    terms: terms(item.budget, item.starts, Int(item.starts) + item.length),
    accepted_on: if item.is_accepted { march(0) } else { none },
  }))

  if stage(plan) != :under_way { return }

  finish = finish_on(plan) else panic("it's within the calendar")
  due = plan.due_on() else panic("it has a budget")
  expect finish > plan.day
  expect (finish > due) == (plan.earned_value() < plan.planned_value())
}

type Count = Int where 1 <= it <= 60

test "on an even plan, the whole takes as much longer as it's larger than what's done" (
  done: Count,
  left: Count,
  days: Count,
  today: Count,
) {
  plan = on_day(today, [accepted(Budget(done * days), 1, days), open(Budget(left * days), 1, days)])
  if stage(plan) != :under_way { return }

  expect finish_on(plan) == march((today * (done + left)).ceil_div(done))
}
