// The methods of forecasting a final cost, and which one each week gets.
//
// A release never changes a closed week, and no figure is stored. So to change a formula, add a
// method, and leave the old ones for the weeks that were closed under them:
// 1. Add its row to `Method`, and its formula to forecast.stet.
// 2. In database.stet, add a column for its first week and a rule that keeps it, as
//    add_settled_at_finish_from and closed_week_keeps_its_settling do.
// 3. Add that column to `FirstWeeks`, and to each declaration below it. No other code names one.
// 4. In releases.tests, hold a week that's closed under it to its exact figures.
import sql { Row }
import time { Date }

// Oldest first. If a method `settles` a finished project, that has nothing left to spend.
pub table Method    | forecasts_deliverables: Bool | settles: Bool {
  whole_project     | false                        | false
  by_deliverable    | true                         | false
  settled_at_finish | true                         | true
}

// The first of a project's weeks that was closed by a release with each method. Until there is one,
// that method begins with the first open week, which is `open` in the functions below.
pub data FirstWeeks is Row {
  by_deliverable_from: Date? = none,
  settled_at_finish_from: Date? = none,
}

// Closing a project's week has to set these too.
pub const record_first_weeks: Sql = """
  by_deliverable_from = coalesce(by_deliverable_from, first_open_week),
  settled_at_finish_from = coalesce(settled_at_finish_from, first_open_week)
  """

pub fn FirstWeeks.are_in_order(self, open: Date) -> Bool {
  (@by_deliverable_from else open) <= (@settled_at_finish_from else open) <= open
}

pub fn FirstWeeks.method_on(self, day: Date, open: Date) -> Method {
  require @are_in_order(open)

  claim (result == :whole_project) == (day < (@by_deliverable_from else open))
  claim (result == :settled_at_finish) == (day >= (@settled_at_finish_from else open))

  // Only a closed week has a retired method.
  claim if day >= open { result == :settled_at_finish }

  if day < (@by_deliverable_from else open) { return :whole_project }
  if day < (@settled_at_finish_from else open) { :by_deliverable } else { :settled_at_finish }
}

// Whether the weeks before `open` keep their methods in a later load of the project.
pub spec fn FirstWeeks.are_kept(self, open: Date, later: FirstWeeks, later_open: Date) -> Bool {
  min(later.by_deliverable_from else later_open, open) == (@by_deliverable_from else open)
    and min(later.settled_at_finish_from else later_open, open)
      == (@settled_at_finish_from else open)
}
