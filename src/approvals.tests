import ./samples { march, terms }
import ./values { Budget }

test "deliverables are in order of first approval, each with its own revisions" {
  (first, second, third) = (revision(1, 100), revision(2, 200), revision(3, 300))
  found = histories_of([
    Approval { deliverable_id: 9, revision: first, accepted_on: march(5) },
    Approval { deliverable_id: 4, revision: second, accepted_on: none },
    Approval { deliverable_id: 9, revision: third, accepted_on: march(5) },
  ])

  expect found.keys() == [9, 4]
  expect found.values() == [
    History { revisions: [first, third], accepted_on: march(5) },
    History { revisions: [second], accepted_on: none },
  ]
}

fn revision(day: Int, budget: Budget) -> Revision {
  Revision { approved_on: march(day), terms: terms(budget, starts: 1, due: 10) }
}
