// A project's figures, for today and week by week.
import json { Json }
import time { Date }
import ./approvals { Approval, approvals_grew_from, are_histories_of, histories_grow, histories_of }
import ./breakdown { Breakdown }
import ./calendar
import ./figures { Figures, Progress }
import ./methods { Method }
import ./plan { Histories, Plan }
import ./spending { Books }

// A week is named by its Monday. Those before `first_open_week` are closed.
pub data Timeline {
  first_week: Date,
  methods: methods.FirstWeeks,
  first_open_week: Date,
  today: Date,
} where @methods.are_in_order(@first_open_week)

pub data Week<T> { week: Date, is_closed: Bool, totals: T }
pub Week<T: Json> is Json

pub data Report<T> { current: T, weeks: List<Week<T>> }
pub Report<T: Json> is Json

spec fn sunday_of(timeline: Timeline, at: Int) -> Int {
  time.epoch_day(timeline.first_week) + 7 * at + 6
}

spec fn has_closed(timeline: Timeline, at: Int) -> Bool {
  sunday_of(timeline, at) < time.epoch_day(timeline.first_open_week)
}

spec fn current_day(timeline: Timeline) -> Int {
  max(time.epoch_day(timeline.today), time.epoch_day(timeline.first_open_week) - 1)
}

// The day that a week's totals are as of.
spec fn last_day_of(timeline: Timeline, at: Int) -> Date {
  time.date_of_epoch_day(min(sunday_of(timeline, at), current_day(timeline)))
}

// Every week that has begun is listed, in order.
spec fn lists_weeks<T: Any>(weeks: [Week<T>], timeline: Timeline) -> Bool {
  sunday_of(timeline, weeks.size - 1) >= current_day(timeline)
    and (every at, week in weeks {
      time.epoch_day(week.week) + 6 == sunday_of(timeline, at)
        and time.epoch_day(week.week) <= current_day(timeline)
        and week.is_closed == has_closed(timeline, at)
    })
}

// A closed week is over, even if this server's clock is behind that of the one that closed it.
pub fn Timeline.as_of(self) -> Date {
  claim result == time.date_of_epoch_day(current_day(self))

  max(@today, calendar.days_after(@first_open_week, -1))
}

fn Timeline.method_on(self, day: Date) -> Method { @methods.method_on(day, @first_open_week) }

fn report<T: Owned>(timeline: Timeline, totals_on: fn(Date) -> T) -> Report<T> {
  claim lists_weeks(result.weeks, timeline)
  claim every at, week in result.weeks {
    identical(week.totals, totals_on(last_day_of(timeline, at)))
  }

  claim identical(result.current, totals_on(time.date_of_epoch_day(current_day(timeline))))

  today = timeline.as_of()
  weeks = calendar.mondays(timeline.first_week, today).map(week => {
    sunday = calendar.days_after(week, 6)
    Week {
      week,
      is_closed: sunday < timeline.first_open_week,
      totals: totals_on(min(sunday, today)),
    }
  })

  Report { current: totals_on(today), weeks }
}

pub fn of_progress(timeline: Timeline, approvals: [Approval]) -> Report<Progress> {
  claim lists_weeks(result.weeks, timeline)
  claim every at, week in result.weeks {
    week.totals == Progress.of(Plan.as_of(histories_of(approvals), last_day_of(timeline, at)))
  }

  spec today = time.date_of_epoch_day(current_day(timeline))
  claim result.current == Progress.of(Plan.as_of(histories_of(approvals), today))

  histories = histories_of(approvals)
  report(timeline, day => Progress.of(Plan.as_of(histories, day)))
}

// What a request loads about a project.
pub type Loaded {
  timeline: Timeline,
  approvals: List<Approval>,
  histories: Histories,
  books: List<Books>,
}
  claim are_histories_of(@histories, @approvals)

pub fn Loaded.new(
  timeline: Timeline,
  take approvals: List<Approval>,
  take books: List<Books>,
) -> Loaded {
  claim result.timeline == timeline and result.approvals == approvals and result.books == books

  histories = histories_of(approvals)
  Loaded { timeline, approvals, histories, books }
}

fn Loaded.figures_on(self, day: Date) -> Figures {
  // Neither a cost nor an estimate has any effect on progress, and no cost is left out.
  claim result.progress.value == Progress.of(Plan.as_of(@histories, day))
  claim result.actual_cost.units == @books.sum(each => spending.cents_by(each.costs, day))
  claim result == Figures.of(
    Plan.as_of(@histories, day),
    spending.tallies_as_of(@books, @histories, day),
    @timeline.method_on(day),
  )

  // A finished project's loss is the one that it made, unless an older build closed that day's
  // week.
  spec progress = result.progress.value
  claim if progress.stage == :finished and @timeline.method_on(day) == :settled_at_finish {
    result.forecast is some(found)
      and found.final_cost == result.actual_cost
      and found.loss.units == result.actual_cost.units - progress.budget.units
  }

  Figures.of(
    Plan.as_of(@histories, day),
    spending.tallies_as_of(@books, @histories, day),
    @timeline.method_on(day),
  )
}

pub fn of_figures(loaded: Loaded) -> Report<Figures> {
  spec timeline = loaded.timeline
  claim lists_weeks(result.weeks, timeline)
  claim every at, week in result.weeks {
    week.totals == loaded.figures_on(last_day_of(timeline, at))
  }

  spec today = time.date_of_epoch_day(current_day(timeline))
  claim result.current == loaded.figures_on(today)

  report(loaded.timeline, day => loaded.figures_on(day))
}

// A report's `current`, without the work of its weeks.
pub fn current_figures(loaded: Loaded) -> Figures {
  claim if of_figures(loaded) returns whole { result == whole.current }

  loaded.figures_on(loaded.timeline.as_of())
}

fn Loaded.breakdown_on(self, day: Date) -> Breakdown {
  claim if spending.lists_each_once(@books, @histories.keys()) and @figures_on(day) returns whole {
    result.adds_up_to(whole, @timeline.method_on(day))
  }

  Breakdown.of(
    Plan.as_of(@histories, day),
    spending.tallies_as_of(@books, @histories, day),
    @timeline.method_on(day),
  )
}

// What the database's keys promise about one load: each approved line is for one of its
// deliverables.
spec fn is_whole(loaded: Loaded) -> Bool {
  every approval in loaded.approvals {
    loaded.books.count(each => each.id == approval.deliverable_id) == 1
  }
}

pub fn current_breakdown(loaded: Loaded) -> Breakdown {
  claim if is_whole(loaded) and current_figures(loaded) returns whole {
    result.adds_up_to(whole, loaded.timeline.method_on(result.as_of))
  }

  loaded.breakdown_on(loaded.timeline.as_of())
}

// Returns none if the report has no week that begins on this Monday.
pub fn breakdown_of_week(loaded: Loaded, monday: Date) -> Breakdown? {
  claim (result is not none)
    == (loaded.timeline.first_week <= monday
      and time.epoch_day(monday) <= current_day(loaded.timeline))
  claim if result is some(found) {
    found == loaded.breakdown_on(
      time.date_of_epoch_day(min(time.epoch_day(monday) + 6, current_day(loaded.timeline)))
    )
  }

  today = loaded.timeline.as_of()
  if monday < loaded.timeline.first_week or monday > today { return none }
  day = min(calendar.days_after(monday, 6), today)
  loaded.breakdown_on(day)
}

// Each week of a report has a breakdown, which adds up to that week's figures.
pub proof fn weeks_add_up(loaded: Loaded, at: Size, monday: Date) {
  require is_whole(loaded) and time.epoch_day(monday) + 6 == sunday_of(loaded.timeline, at)

  claim if of_figures(loaded) returns whole
      and breakdown_of_week(loaded, monday) returns shown
      and at < whole.weeks.size {
    shown is some(found)
      and found.adds_up_to(
        whole.weeks[at].totals,
        loaded.timeline.method_on(last_day_of(loaded.timeline, at)),
      )
  }

  prove spending.lists_each_once(loaded.books, loaded.histories.keys())
}

// ## Closed weeks never change

// What the rules in database.stet promise about two loads of a project, one after the other. No
// week reopens, and nothing new is dated in a week that was closed. The clocks may say anything.
pub spec fn follows(earlier: Loaded, later: Loaded) -> Bool {
  open = earlier.timeline.first_open_week
  later.timeline.first_week == earlier.timeline.first_week
    and later.timeline.first_open_week >= open
    and earlier.timeline.methods.are_kept(
      open, later.timeline.methods, later.timeline.first_open_week,
    )
    and approvals_grew_from(earlier.approvals, later.approvals, open)
    and spending.books_grew_from(earlier.books, later.books, open)
    and (every at in earlier.books.size..later.books.size {
      earlier.approvals.all(approval => approval.deliverable_id != later.books[at].id)
    })
}

proof fn closed_day_never_changes(earlier: Loaded, later: Loaded, day: Date) {
  require follows(earlier, later) and day < earlier.timeline.first_open_week

  claim Plan.as_of(later.histories, day) == Plan.as_of(earlier.histories, day)
  claim if earlier.figures_on(day) returns was and later.figures_on(day) returns now { now == was }
  claim if earlier.breakdown_on(day) returns was and later.breakdown_on(day) returns now {
    now == was
  }

  open = earlier.timeline.first_open_week
  before = earlier.histories
  after = later.histories
  histories_grow(earlier.approvals, later.approvals, before, after, open, day)
  plan.plan_is_not_rewritten(before, after, day)
  spending.tallies_are_not_rewritten(earlier.books, later.books, before, after, open, day)
  prove if spending.tallies_as_of(earlier.books, before, day) returns old_tallies
      and spending.tallies_as_of(later.books, after, day) returns new_tallies {
    new_tallies == old_tallies
  }
}

// A week that one report shows as closed is in the same place in every later report, with the same
// figures.
pub proof fn closed_weeks_never_change(earlier: Loaded, later: Loaded, at: Size) {
  require follows(earlier, later)

  claim if of_progress(earlier.timeline, earlier.approvals) returns before
      and of_progress(later.timeline, later.approvals) returns after {
    if at < before.weeks.size and before.weeks[at].is_closed {
      at < after.weeks.size and after.weeks[at] == before.weeks[at]
    }
  }

  claim if of_figures(earlier) returns before and of_figures(later) returns after {
    if at < before.weeks.size and before.weeks[at].is_closed {
      at < after.weeks.size and after.weeks[at] == before.weeks[at]
    }
  }

  if not has_closed(earlier.timeline, at) { return }
  day = last_day_of(earlier.timeline, at)
  prove day == last_day_of(later.timeline, at) and day < earlier.timeline.first_open_week
  closed_day_never_changes(earlier, later, day)

  // A report of progress makes its own histories.
  before = histories_of(earlier.approvals)
  after = histories_of(later.approvals)
  open = earlier.timeline.first_open_week
  histories_grow(earlier.approvals, later.approvals, before, after, open, day)
  plan.plan_is_not_rewritten(before, after, day)
}

// Nor does its breakdown.
pub proof fn closed_breakdowns_never_change(earlier: Loaded, later: Loaded, monday: Date) {
  require follows(earlier, later)
  require time.epoch_day(monday) + 6 < time.epoch_day(earlier.timeline.first_open_week)

  claim if breakdown_of_week(earlier, monday) returns before
      and breakdown_of_week(later, monday) returns after {
    after == before
  }

  closed_day_never_changes(earlier, later, time.date_of_epoch_day(time.epoch_day(monday) + 6))
}
