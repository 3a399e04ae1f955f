// A project's reports, for today and week by week, and the closing of its weeks.
import error
import time { Date }
import server/db { Tx }
import server/http
import server/verbs { Verbs }
import ./access { Bearer, Manager, Participant }
import ./breakdown { Breakdown }
import ./calendar
import ./figures { Figures, Progress }
import ./ledger
import ./methods
import ./no_body { NoBody }
import ./reports
import ./timeline { Report }

pub fn add_routes(edit router: http.Router<Bearer>) {
  router.query("GET /projects/:project/progress", show_progress)
  router.with(ledger.route_options, group => {
    group.query("GET /projects/:project/figures", show_figures)
    group.query("GET /projects/:project/costs", show_costs)
    group.query("GET /projects/:project/weeks/:week/costs", show_costs_of_week)
  })

  router.change("POST /projects/:project/weeks/:week/close", close_week)
}

fn show_progress(participant: Participant, edit tx: Tx) -> Report<Progress> {
  timeline = ledger.timeline(participant.project, calendar.today())
  reports.of_progress(timeline, ledger.approvals(participant, edit tx))
}

fn show_figures(manager: Manager, edit tx: Tx) -> Report<Figures> {
  reports.of_figures(ledger.load(manager, edit tx, calendar.today()))
}

fn show_costs(manager: Manager, edit tx: Tx) -> Breakdown {
  reports.current_breakdown(ledger.load(manager, edit tx, calendar.today()))
}

fn show_costs_of_week(manager: Manager, edit tx: Tx, week: Date) -> Breakdown {
  check_monday(week)
  error.found(reports.breakdown_of_week(ledger.load(manager, edit tx, calendar.today()), week))
}

fn check_monday(week: Date) {
  if week.weekday() != 1 { fail error.bad_request("a week is named by its Monday") }
}

// This also closes any earlier weeks that are still open.
fn close_week(manager: Manager, edit tx: Tx, week: Date, _: NoBody) {
  project = manager.on.project
  check_monday(week)
  if week < project.first_week { fail error.not_found() }
  if week < project.first_open_week { return }
  if week >= calendar.today().monday() {
    fail error.conflict("That week isn't over yet.", code: "week_not_over")
  }

  tx.must_change("""
    update {access.managed_project(manager)}
    set first_open_week = {calendar.days_after(week, 7)}, {methods.record_first_weeks}
    where id = {project.id}
    """)
}
