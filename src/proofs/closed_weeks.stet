// Proves that closed weeks never change. No figure is stored, so a later report works each week out
// again from more records, and has to reach the same answer. Nothing here runs.
part of reports

// What the rules in database.stet promise about two loads of a project, one after the other. No
// week reopens, and nothing new is dated in a week that was closed. The clocks may say anything.
pub spec fn follows(earlier: Loaded, later: Loaded) -> Bool {
  open = earlier.timeline.first_open_week
  later.timeline.first_week == earlier.timeline.first_week
    and later.timeline.first_open_week >= open
    and earlier.timeline.methods.are_kept(
      open, later.timeline.methods, later.timeline.first_open_week,
    )
    and approvals_grew_from(earlier.approvals, later.approvals, open)
    and spending.books_grew_from(earlier.books, later.books, open)
    and (every at in earlier.books.size..later.books.size {
      earlier.approvals.all(approval => approval.deliverable_id != later.books[at].id)
    })
}

// A week that one report shows as closed is in the same place in every later report, with the same
// figures.
pub proof fn closed_weeks_never_change(earlier: Loaded, later: Loaded, at: Size) {
  require follows(earlier, later)

  claim if of_progress(earlier.timeline, earlier.approvals) returns before
      and of_progress(later.timeline, later.approvals) returns after {
    if at < before.weeks.size and before.weeks[at].is_closed {
      at < after.weeks.size and after.weeks[at] == before.weeks[at]
    }
  }

  claim if of_figures(earlier) returns before and of_figures(later) returns after {
    if at < before.weeks.size and before.weeks[at].is_closed {
      at < after.weeks.size and after.weeks[at] == before.weeks[at]
    }
  }

  if not has_closed(earlier.timeline, at) { return }
  day = last_day_of(earlier.timeline, at)
  prove day == last_day_of(later.timeline, at) and day < earlier.timeline.first_open_week
  closed_day_never_changes(earlier, later, day)

  // A report of progress makes its own histories.
  before = histories_of(earlier.approvals)
  after = histories_of(later.approvals)
  open = earlier.timeline.first_open_week
  histories_grow(earlier.approvals, later.approvals, before, after, open, day)
  plan.plan_is_not_rewritten(before, after, day)
}

// Nor does its breakdown.
pub proof fn closed_breakdowns_never_change(earlier: Loaded, later: Loaded, monday: Date) {
  require follows(earlier, later)
  require time.epoch_day(monday) + 6 < time.epoch_day(earlier.timeline.first_open_week)

  claim if breakdown_of_week(earlier, monday) returns before
      and breakdown_of_week(later, monday) returns after {
    after == before
  }

  closed_day_never_changes(earlier, later, time.date_of_epoch_day(time.epoch_day(monday) + 6))
}

// A day's figures and breakdown come from its plan, tallies and method, none of which changes.
proof fn closed_day_never_changes(earlier: Loaded, later: Loaded, day: Date) {
  require follows(earlier, later) and day < earlier.timeline.first_open_week

  claim Plan.as_of(later.histories, day) == Plan.as_of(earlier.histories, day)
  claim if earlier.figures_on(day) returns was and later.figures_on(day) returns now { now == was }
  claim if earlier.breakdown_on(day) returns was and later.breakdown_on(day) returns now {
    now == was
  }

  open = earlier.timeline.first_open_week
  before = earlier.histories
  after = later.histories
  histories_grow(earlier.approvals, later.approvals, before, after, open, day)
  plan.plan_is_not_rewritten(before, after, day)
  spending.tallies_are_not_rewritten(earlier.books, later.books, before, after, open, day)
  prove if spending.tallies_as_of(earlier.books, before, day) returns old_tallies
      and spending.tallies_as_of(later.books, after, day) returns new_tallies {
    new_tallies == old_tallies
  }
}
