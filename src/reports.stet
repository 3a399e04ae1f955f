// A project's figures, for today and week by week.
import json { Json }
import time { Date }
import ./approvals { Approval }
import ./calendar
import ./figures { DailyCost, Figures, Progress }
import ./plan { Plan }

// A week is named by its Monday. Those before `first_open_week` are closed.
pub data Timeline { first_week: Date, first_open_week: Date, today: Date }

pub data Week<T> { week: Date, is_closed: Bool, totals: T }
pub Week<T: Json> is Json

pub data Report<T> { current: T, weeks: List<Week<T>> }
pub Report<T: Json> is Json

fn report<T: Owned>(timeline: Timeline, totals_on: fn(Date) -> T) -> Report<T> {
  // A closed week is over, even if this server's clock is behind that of the one that closed it.
  today = max(timeline.today, calendar.days_after(timeline.first_open_week, -1))
  weeks = calendar.mondays(timeline.first_week, today).map(week => {
    sunday = calendar.days_after(week, 6)
    Week {
      week,
      is_closed: sunday < timeline.first_open_week,
      totals: totals_on(min(sunday, today)),
    }
  })

  Report { current: totals_on(today), weeks }
}

pub fn of_progress(timeline: Timeline, rows: [Approval]) -> Report<Progress> {
  histories = approvals.histories_of(rows)
  report(timeline, day => Progress.of(Plan.as_of(histories, day)))
}

pub fn of_figures(timeline: Timeline, rows: [Approval], costs: [DailyCost]) -> Report<Figures> {
  histories = approvals.histories_of(rows)
  report(timeline, day => Figures.of(Plan.as_of(histories, day), figures.cost_by(costs, day)))
}
