// A project's reports, for today and week by week, and the closing of its weeks.
import error
import json { Json }
import time { Date }
import server/db { Tx }
import server/http
import server/verbs { Verbs }
import ./access { Manager, Participant, Project }
import ./calendar
import ./figures { Figures, Progress }
import ./ledger
import ./plan { Plan }

pub fn add_routes(edit router: http.Router<Text>) {
  router.query("GET /projects/:project/progress", show_progress)
  router.query("GET /projects/:project/figures", show_figures)
  router.change("POST /projects/:project/weeks/:week/close", close_week)
}

data Week<T> { week: Date, is_closed: Bool, totals: T }
Week<T: Json> is Json

data Report<T> { current: T, weeks: List<Week<T>> }
Report<T: Json> is Json

fn report<T: Owned>(project: Project, totals_on: fn(Date) -> T) -> Report<T> {
  today = calendar.today()
  weeks = calendar.mondays(project.first_week, today).map(week => Week {
    week,
    is_closed: week < project.first_open_week,
    totals: totals_on(min(calendar.days_after(week, 6), today)),
  })

  Report { current: totals_on(today), weeks }
}

fn show_progress(participant: Participant, edit tx: Tx) -> Report<Progress> {
  histories = ledger.histories(participant, edit tx)
  report(participant.project, day => Progress.of(Plan.as_of(histories, day)))
}

fn show_figures(manager: Manager, edit tx: Tx) -> Report<Figures> {
  histories = ledger.histories(manager.on, edit tx)
  costs = ledger.costs(manager, edit tx)
  report(
    manager.on.project,
    day => Figures.of(Plan.as_of(histories, day), figures.cost_by(costs, day)),
  )
}

// This also closes any earlier weeks that are still open.
fn close_week(manager: Manager, edit tx: Tx, week: Date) {
  project = manager.on.project
  if week.weekday() != 1 { fail error.bad_request("a week is named by its Monday") }
  if week < project.first_week { fail error.not_found() }
  if week < project.first_open_week { return }
  if week >= calendar.today().monday() {
    fail error.conflict("That week isn't over yet.", code: "week_not_over")
  }

  tx.must_change("""
    update {access.managed_project(manager)} set first_open_week = {calendar.days_after(week, 7)}
    where id = {project.id}
    """)
}
