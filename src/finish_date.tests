import ./plan { Item }
import ./samples { accepted, march, on_day, open, terms }
import ./values { Budget }

test "the finish follows the pace, and keeps slipping after the due date" {
  items = [accepted(250, 1, 10), open(750, 11, 40), open(0, -50, 500)]
  for (day, finish) in [(-3, 40), (5, 20), (10, 40), (40, 160), (100, 400)] {
    expect finish_on(on_day(day, items)) == march(finish)
  }
}

test "a pause in the plan is neither a delay nor a lead" {
  items = [accepted(500, 1, 10), open(500, 91, 100)]
  for (day, finish) in [(9, 90), (10, 100), (50, 100), (90, 100), (91, 102)] {
    expect finish_on(on_day(day, items)) == march(finish)
  }
}

test "less than a day's work still sets a pace" {
  expect finish_on(on_day(6, [accepted(20, 1, 1), open(80, 1, 1)])) == march(30)
}

test "if a third of the work took 10 days, all of it takes 30" {
  expect finish_on(on_day(10, [accepted(100, 1, 10), open(200, 1, 10)])) == march(30)
}

test "if a third of one day's work took 10 days, a plan of 100 days takes 3000" {
  plan = on_day(10, [accepted(100, 1, 1), open(200, 1, 1), open(100, 2, 100)])
  expect finish_on(plan) == march(3000)
}

test "the longest plan, with nearly the largest budget on its last day, has a finish" {
  (first, last) = (-9920, 63_128)
  expect "{march(first)} {march(last)}" == "2000-01-01 2199-12-31"

  var items = List.filled(499, accepted(1_000_000_000, last, last))
  items.push(open(0.01, first, first))
  expect finish_on(on_day(1, items)) == march(2)
}

data Drawn { budget: Budget, starts: u8, length: u8, is_accepted: Bool }

test "unfinished work ends in the future, and late only if it's behind" (
  drawn: List<Drawn>,
  day: u16,
) {
  plan = on_day(day % 600, drawn.map(item => Item {
    terms: terms(item.budget, item.starts, Int(item.starts) + item.length),
    accepted_on: if item.is_accepted { march(0) } else { none },
  }))

  if stage(plan) != :under_way { return }

  finish = finish_on(plan) else panic("it's within the calendar")
  due = plan.due_on() else panic("it has a budget")
  expect finish > plan.day
  expect (finish > due) == (plan.earned_value() < plan.planned_value())
}

type Count = Int where 1 <= it <= 60

test "on an even plan, the whole takes as much longer as it's larger than what's done" (
  done: Count,
  left: Count,
  days: Count,
  today: Count,
) {
  plan = on_day(today, [accepted(Budget(done * days), 1, days), open(Budget(left * days), 1, days)])
  if stage(plan) != :under_way { return }

  expect finish_on(plan) == march((today * (done + left)).ceil_div(done))
}
