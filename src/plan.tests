import ./samples { march, terms }

test "a budget is planned evenly from its start to its due date" {
  login = terms(100, starts: 2, due: 4)
  expect [0, 1, 2, 3, 4, 9_000].map(day => login.planned_by(march(day)))
    == [0, 0, 33.33, 66.66, 100, 100]
  expect terms(100, starts: 2, due: 2).planned_by(march(2)) == 100
}

test "a revision and an acceptance each count from their own day" {
  history = History {
    revisions: [
      Revision { approved_on: march(2), terms: terms(100, starts: 1, due: 10) },
      Revision { approved_on: march(8), terms: terms(900, starts: 1, due: 10) },
      Revision { approved_on: march(8), terms: terms(400, starts: 1, due: 20) },
    ],
    accepted_on: march(9),
  }

  expect figures_of(history, 1) == (0, 0, 0)
  expect figures_of(history, 7) == (100, 70, 0)
  expect figures_of(history, 8) == (400, 160, 0)
  expect figures_of(history, 9) == (400, 180, 400)
}

fn figures_of(history: History, day: Int) -> (Money, Money, Money) {
  plan = Plan.as_of(Map.of_pairs([(1, history)]), march(day))
  (plan.budget(), plan.planned_value(), plan.earned_value())
}
