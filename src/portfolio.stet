// The partners' view of all projects.
import server/db { Tx }
import server/http
import server/verbs { Verbs }
import ./access { Partner }
import ./approvals
import ./calendar
import ./figures { Figures }
import ./ledger
import ./plan { Plan }
import ./ranking { Ranking, Standing }

pub fn add_routes(edit router: http.Router<Text>) { router.query("GET /portfolio", show_portfolio) }

// This loads one project at a time, so it needs only as much memory as the largest does.
fn show_portfolio(partner: Partner, edit tx: Tx) -> Ranking {
  today = calendar.today()
  var standings = List<Standing>()
  for manager in access.manage_every_project(partner, edit tx) {
    plan = Plan.as_of(approvals.histories_of(ledger.approvals(manager.on, edit tx)), today)
    cost = figures.cost_by(ledger.costs(manager, edit tx), today)
    project = manager.on.project
    standings.push(Standing {
      id: project.id.value,
      name: project.name,
      figures: Figures.of(plan, cost),
    })
  }

  ranking.rank(standings)
}
