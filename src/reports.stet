// A project's figures, for today and week by week.
import json { Json }
import time { Date }
import ./approvals { Approval }
import ./breakdown { Breakdown }
import ./calendar
import ./figures { Figures, Progress }
import ./forecast { Method }
import ./plan { History, Plan }
import ./spending { Books }

// A week is named by its Monday. Those before `first_open_week` are closed, and those before
// `by_deliverable_from` were closed by a build that forecast the project as a whole.
pub data Timeline {
  first_week: Date,
  by_deliverable_from: Date,
  first_open_week: Date,
  today: Date,
}

pub data Week<T> { week: Date, is_closed: Bool, totals: T }
pub Week<T: Json> is Json

pub data Report<T> { current: T, weeks: List<Week<T>> }
pub Report<T: Json> is Json

spec fn sunday_of(timeline: Timeline, at: Int) -> Int {
  time.epoch_day(timeline.first_week) + 7 * at + 6
}

spec fn has_closed(timeline: Timeline, at: Int) -> Bool {
  sunday_of(timeline, at) < time.epoch_day(timeline.first_open_week)
}

spec fn current_day(timeline: Timeline) -> Int {
  max(time.epoch_day(timeline.today), time.epoch_day(timeline.first_open_week) - 1)
}

// The day that a week's totals are as of.
spec fn last_day_of(timeline: Timeline, at: Int) -> Date {
  time.date_of_epoch_day(min(sunday_of(timeline, at), current_day(timeline)))
}

// Every week that has begun is listed, in order.
spec fn lists_weeks<T: Any>(weeks: [Week<T>], timeline: Timeline) -> Bool {
  sunday_of(timeline, weeks.size - 1) >= current_day(timeline)
    and (every at, week in weeks {
      time.epoch_day(week.week) + 6 == sunday_of(timeline, at)
        and time.epoch_day(week.week) <= current_day(timeline)
        and week.is_closed == has_closed(timeline, at)
    })
}

// A closed week is over, even if this server's clock is behind that of the one that closed it.
pub fn Timeline.as_of(self) -> Date {
  claim result == time.date_of_epoch_day(current_day(self))

  max(@today, calendar.days_after(@first_open_week, -1))
}

fn Timeline.method_on(self, day: Date) -> Method {
  if day < @by_deliverable_from { :whole_project } else { :by_deliverable }
}

fn report<T: Owned>(timeline: Timeline, totals_on: fn(Date) -> T) -> Report<T> {
  claim lists_weeks(result.weeks, timeline)
  claim every at, week in result.weeks {
    identical(week.totals, totals_on(last_day_of(timeline, at)))
  }

  claim identical(result.current, totals_on(time.date_of_epoch_day(current_day(timeline))))

  today = timeline.as_of()
  weeks = calendar.mondays(timeline.first_week, today).map(week => {
    sunday = calendar.days_after(week, 6)
    Week {
      week,
      is_closed: sunday < timeline.first_open_week,
      totals: totals_on(min(sunday, today)),
    }
  })

  Report { current: totals_on(today), weeks }
}

pub fn of_progress(timeline: Timeline, rows: [Approval]) -> Report<Progress> {
  claim lists_weeks(result.weeks, timeline)
  claim every at, week in result.weeks {
    week.totals == Progress.of(Plan.as_of(approvals.histories_of(rows), last_day_of(timeline, at)))
  }

  spec today = time.date_of_epoch_day(current_day(timeline))
  claim result.current == Progress.of(Plan.as_of(approvals.histories_of(rows), today))

  histories = approvals.histories_of(rows)
  report(timeline, day => Progress.of(Plan.as_of(histories, day)))
}

// What a request loads about a project.
pub data Loaded { timeline: Timeline, rows: List<Approval>, books: List<Books> }

fn Loaded.figures_on(self, histories: Map<Int, History>, day: Date) -> Figures {
  Figures.of(
    Plan.as_of(histories.values(), day),
    spending.tallies_as_of(@books, histories, day),
    @timeline.method_on(day),
  )
}

pub fn of_figures(loaded: Loaded) -> Report<Figures> {
  spec timeline = loaded.timeline
  claim lists_weeks(result.weeks, timeline)
  claim every at, week in result.weeks {
    week.totals
      == loaded.figures_on(approvals.histories_by_id(loaded.rows), last_day_of(timeline, at))
  }

  spec today = time.date_of_epoch_day(current_day(timeline))
  claim result.current == loaded.figures_on(approvals.histories_by_id(loaded.rows), today)

  histories = approvals.histories_by_id(loaded.rows)
  report(loaded.timeline, day => loaded.figures_on(histories, day))
}

// A report's `current`, without the work of its weeks.
pub fn current_figures(loaded: Loaded) -> Figures {
  claim if of_figures(loaded) returns whole { result == whole.current }

  loaded.figures_on(approvals.histories_by_id(loaded.rows), loaded.timeline.as_of())
}

fn Loaded.breakdown_on(self, histories: Map<Int, History>, day: Date) -> Breakdown {
  Breakdown.of(
    Plan.as_of(histories.values(), day),
    spending.tallies_as_of(@books, histories, day),
    @timeline.method_on(day),
  )
}

pub fn current_breakdown(loaded: Loaded) -> Breakdown {
  loaded.breakdown_on(approvals.histories_by_id(loaded.rows), loaded.timeline.as_of())
}

// Returns none if the report has no week that begins on this Monday.
pub fn breakdown_of_week(loaded: Loaded, monday: Date) -> Breakdown? {
  today = loaded.timeline.as_of()
  if monday < loaded.timeline.first_week or monday > today { return none }
  day = min(calendar.days_after(monday, 6), today)
  loaded.breakdown_on(approvals.histories_by_id(loaded.rows), day)
}

// ## Closed weeks never change

// What the rules in database.stet promise about two loads of a project, one after the other. No
// week reopens, and nothing new is dated in a week that was closed. The clocks may say anything.
pub spec fn follows(earlier: Loaded, later: Loaded) -> Bool {
  open = earlier.timeline.first_open_week
  later.timeline.first_week == earlier.timeline.first_week
    and later.timeline.first_open_week >= open
    and min(later.timeline.by_deliverable_from, open) == earlier.timeline.by_deliverable_from
    and approvals.rows_grew_from(earlier.rows, later.rows, open)
    and spending.books_grew_from(earlier.books, later.books, open)
}

proof fn closed_day_never_changes(
  earlier: Loaded,
  later: Loaded,
  before: Map<Int, History>,
  after: Map<Int, History>,
  day: Date,
) {
  require follows(earlier, later) and day < earlier.timeline.first_open_week
  require approvals.are_histories_by_id(before, earlier.rows)
  require approvals.are_histories_by_id(after, later.rows)

  claim Plan.as_of(after.values(), day) == Plan.as_of(before.values(), day)
  claim later.figures_on(after, day) == earlier.figures_on(before, day)

  open = earlier.timeline.first_open_week
  approvals.histories_grow(earlier.rows, later.rows, before.values(), after.values(), open, day)
  plan.plan_is_not_rewritten(before.values(), after.values(), day)
}

// A week that one report shows as closed is in the same place in every later report, with the same
// figures.
pub proof fn closed_weeks_never_change(earlier: Loaded, later: Loaded, at: Size) {
  require follows(earlier, later)

  claim if of_progress(earlier.timeline, earlier.rows) returns before
      and of_progress(later.timeline, later.rows) returns after {
    if at < before.weeks.size and before.weeks[at].is_closed {
      at < after.weeks.size and after.weeks[at] == before.weeks[at]
    }
  }

  claim if of_figures(earlier) returns before and of_figures(later) returns after {
    if at < before.weeks.size and before.weeks[at].is_closed {
      at < after.weeks.size and after.weeks[at] == before.weeks[at]
    }
  }

  if not has_closed(earlier.timeline, at) { return }
  day = last_day_of(earlier.timeline, at)
  prove day == last_day_of(later.timeline, at) and day < earlier.timeline.first_open_week
  closed_day_never_changes(
    earlier,
    later,
    approvals.histories_by_id(earlier.rows),
    approvals.histories_by_id(later.rows),
    day,
  )
}
