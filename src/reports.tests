import ./methods
import ./plan { Revision }
import ./samples { march, terms }
import ./spending { Cost }
import ./timeline { Week }

// The first two weeks are closed.
fn closed_weeks(today: Int) -> List<Week<Figures>> {
  timeline = Timeline {
    first_week: march(1),
    methods: methods.FirstWeeks {
      by_deliverable_from: march(8),
      settled_at_finish_from: march(15),
    },
    first_open_week: march(15),
    today: march(today),
  }

  revision = Revision { approved_on: march(1), terms: terms(1400, starts: 1, due: 14) }
  approvals: List<Approval> = [Approval { deliverable_id: 1, revision, accepted_on: march(13) }]
  books: List<Books> = [
    Books { id: 1, name: "Login", costs: [Cost { day: march(14), amount: 500 }], estimates: [] },
  ]
  of_figures(Loaded(timeline, approvals, books)).weeks.filter(week => week.is_closed)
}

test "a closed week is shown as of its Sunday, even by a server whose clock is behind" {
  closed = closed_weeks(today: 15)
  expect closed.map(week => week.totals.progress.value.planned_value) == [700, 1400]
  expect closed.map(week => week.totals.actual_cost) == [0, 500]
  for today in [-3, 3, 12, 14, 400] { expect closed_weeks(today) == closed }
}
