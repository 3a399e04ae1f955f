// The partners' view of all projects.
import server/db { Tx }
import server/http
import server/verbs { Verbs }
import ./access { Bearer, Partner }
import ./calendar
import ./ledger
import ./ranking { Ranking, Standing }
import ./reports

pub fn add_routes(edit router: http.Router<Bearer>) {
  router.with(ledger.route_options, group => group.query("GET /portfolio", show_portfolio))
}

// This loads one project at a time, so it needs only as much memory as the largest does.
fn show_portfolio(partner: Partner, edit tx: Tx) -> Ranking {
  today = calendar.today()
  var standings = List<Standing>()
  for manager in access.manage_every_project(partner, edit tx) {
    project = manager.on.project
    figures = reports.current_figures(ledger.load(manager, edit tx, today))
    standings.push(Standing { id: project.id.value, name: project.name, figures })
  }

  ranking.rank(standings)
}
