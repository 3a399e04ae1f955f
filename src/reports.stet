// A project's reports, for today and week by week. That a closed week is the same in every later
// one is proved in proofs/closed_weeks.stet.
import time { Date }
import ./approvals { Approval, approvals_grew_from, are_histories_of, histories_grow, histories_of }
import ./breakdown { Breakdown }
import ./calendar
import ./figures { Figures, Progress }
import ./plan { Histories, Plan }
import ./spending { Books }
import ./timeline {
  Report, Timeline, current_day, has_closed, last_day_of, lists_weeks, report, sunday_of,
}

part proofs/closed_weeks

// ## Progress

pub fn of_progress(timeline: Timeline, approvals: [Approval]) -> Report<Progress> {
  claim lists_weeks(result.weeks, timeline)
  claim every at, week in result.weeks {
    week.totals == Progress.of(Plan.as_of(histories_of(approvals), last_day_of(timeline, at)))
  }

  spec today = time.date_of_epoch_day(current_day(timeline))
  claim result.current == Progress.of(Plan.as_of(histories_of(approvals), today))

  histories = histories_of(approvals)
  report(timeline, day => Progress.of(Plan.as_of(histories, day)))
}

// ## Figures

// What a request loads about a project. Only claims read the approvals.
pub type Loaded {
  timeline: Timeline,
  approvals: List<Approval>,
  histories: Histories,
  books: List<Books>,
}
  claim are_histories_of(@histories, @approvals)

pub fn Loaded.new(
  timeline: Timeline,
  take approvals: List<Approval>,
  take books: List<Books>,
) -> Loaded {
  claim result.timeline == timeline and result.approvals == approvals and result.books == books

  histories = histories_of(approvals)
  Loaded { timeline, approvals, histories, books }
}

fn Loaded.figures_on(self, day: Date) -> Figures {
  // Neither a cost nor an estimate has any effect on progress, and no cost is left out.
  claim result.progress.value == Progress.of(Plan.as_of(@histories, day))
  claim result.actual_cost.units == @books.sum(each => spending.cents_by(each.costs, day))
  claim result == Figures.of(
    Plan.as_of(@histories, day),
    spending.tallies_as_of(@books, @histories, day),
    @timeline.method_on(day),
  )

  // A finished project's loss is the one that it made, unless an older build closed that day's
  // week.
  spec progress = result.progress.value
  claim if progress.stage == :finished and @timeline.method_on(day) == :settled_at_finish {
    result.forecast is some(found)
      and found.final_cost == result.actual_cost
      and found.loss.units == result.actual_cost.units - progress.budget.units
  }

  Figures.of(
    Plan.as_of(@histories, day),
    spending.tallies_as_of(@books, @histories, day),
    @timeline.method_on(day),
  )
}

pub fn of_figures(loaded: Loaded) -> Report<Figures> {
  spec timeline = loaded.timeline
  claim lists_weeks(result.weeks, timeline)
  claim every at, week in result.weeks {
    week.totals == loaded.figures_on(last_day_of(timeline, at))
  }

  spec today = time.date_of_epoch_day(current_day(timeline))
  claim result.current == loaded.figures_on(today)

  report(loaded.timeline, day => loaded.figures_on(day))
}

// A report's `current`, without the work of its weeks.
pub fn current_figures(loaded: Loaded) -> Figures {
  claim if of_figures(loaded) returns whole { result == whole.current }

  loaded.figures_on(loaded.timeline.as_of())
}

// ## Breakdowns

fn Loaded.breakdown_on(self, day: Date) -> Breakdown {
  claim if spending.lists_each_once(@books, @histories.keys()) and @figures_on(day) returns whole {
    result.adds_up_to(whole, @timeline.method_on(day))
  }

  Breakdown.of(
    Plan.as_of(@histories, day),
    spending.tallies_as_of(@books, @histories, day),
    @timeline.method_on(day),
  )
}

pub fn current_breakdown(loaded: Loaded) -> Breakdown {
  claim if is_whole(loaded) and current_figures(loaded) returns whole {
    result.adds_up_to(whole, loaded.timeline.method_on(result.as_of))
  }

  loaded.breakdown_on(loaded.timeline.as_of())
}

// Returns none if the report has no week that begins on this Monday.
pub fn breakdown_of_week(loaded: Loaded, monday: Date) -> Breakdown? {
  claim (result is not none)
    == (loaded.timeline.first_week <= monday
      and time.epoch_day(monday) <= current_day(loaded.timeline))
  claim if result is some(found) {
    found == loaded.breakdown_on(
      time.date_of_epoch_day(min(time.epoch_day(monday) + 6, current_day(loaded.timeline)))
    )
  }

  today = loaded.timeline.as_of()
  if monday < loaded.timeline.first_week or monday > today { return none }
  day = min(calendar.days_after(monday, 6), today)
  loaded.breakdown_on(day)
}

// What the database's keys promise about one load: each approved line is for one of its
// deliverables.
spec fn is_whole(loaded: Loaded) -> Bool {
  every approval in loaded.approvals {
    loaded.books.count(each => each.id == approval.deliverable_id) == 1
  }
}

// Each week of a report has a breakdown, which adds up to that week's figures.
pub proof fn weeks_add_up(loaded: Loaded, at: Size, monday: Date) {
  require is_whole(loaded) and time.epoch_day(monday) + 6 == sunday_of(loaded.timeline, at)

  claim if of_figures(loaded) returns whole
      and breakdown_of_week(loaded, monday) returns shown
      and at < whole.weeks.size {
    shown is some(found)
      and found.adds_up_to(
        whole.weeks[at].totals,
        loaded.timeline.method_on(last_day_of(loaded.timeline, at)),
      )
  }

  prove spending.lists_each_once(loaded.books, loaded.histories.keys())
}
