// Tracks the earned value of an app agency's projects, and forecasts their cost and finish date.
// Any number of copies can share the database.
//
// No figure is stored. The database keeps dated facts, and ledger.stet loads them. For any day,
// plan.stet gives what was agreed and spending.stet what was spent. forecast.stet and
// finish_date.stet look ahead from those, and figures.stet and breakdown.stet make the replies.
// reports.stet does that for each week in timeline.stet, and ranking.stet orders the projects.
//
// What must never happen, and what stops it:
// - A deliverable earns more than its budget, or hours or estimates earn anything. There are claims
//   in plan.stet and figures.stet, and database.stet freezes an accepted deliverable's budget.
// - Work is accepted at a budget that it wasn't submitted at. database.stet refuses an approval
//   that leaves such a submission standing.
// - A closed week changes, in total or by deliverable. database.stet refuses a fact that's dated in
//   a closed week, and proofs/closed_weeks.stet proves that no other fact changes one. model.tests
//   joins the two.
// - An open week misses late hours or a correction. See the claims of `booking_day`, in
//   calendar.stet, and model.tests.
// - A move changes a project's cost, or leaves a day's on two deliverables or none. moving.stet
//   proves how it splits an entry's days, database.stet refuses any other split, and model.tests
//   checks the reports.
// - A release changes a closed week. methods.stet gives each the forecast that it was closed under,
//   and releases.tests holds a week of each kind to its exact figures.
// - The deliverables don't add up to the project, or one is forecast to cost less than it has. See
//   `adds_up_to` in breakdown.stet, which reports.stet proves of every week.
// - A finished project shows a loss that it didn't make. See the claims of `figures_on`, in
//   reports.stet.
// - A project is judged too early, or ranked wrongly. See the claims in forecast.stet and
//   ranking.stet.
// - A client or a developer learns of a cost or an estimate, or someone decides in a client's
//   place. A statement can only name a table through access.stet, and main.tests and access.tests
//   try each route.
// - A write ignores part of its request. One with no body takes a `NoBody`, and no_body.tests tries
//   each route.
// - A revoked token still works. Each kind of caller in access.stet checks it again in the
//   request's transaction, package.stet rules out the library's own, and accounts.tests tries each
//   route.
// - Nobody can tell who issued a token. database.stet refuses a new one that names no issuer, and
//   accounts.tests checks who is named.

import cores
import keys
import settings
import system
import server/config
import server/db { Db }
import server/http
import ./access { Bearer }
import ./accounts
import ./database
import ./portfolio
import ./weeks
import ./hours
import ./changes
import ./deliverables
import ./estimates
import ./projects

fn add_routes(edit router: http.Router<Bearer>) {
  accounts.add_routes(edit router)
  projects.add_routes(edit router)
  deliverables.add_routes(edit router)
  changes.add_routes(edit router)
  hours.add_routes(edit router)
  estimates.add_routes(edit router)
  weeks.add_routes(edit router)
  portfolio.add_routes(edit router)
  router.health("/healthz", () => true)
}

// HOSTS lists the names that the server answers to, and DATABASE_URL names the database.
pub fn main() {
  system.private_file_modes()  // so that this machine's other users can't read what it saves
  host = settings.host("HOST") else "127.0.0.1"
  port = settings.port("PORT") else 8080
  admin_token = Keys.get("ADMIN_TOKEN") else fail config.invalid("ADMIN_TOKEN", "it isn't set")
  if not keys.has_min_size(admin_token, 16) {
    fail config.invalid("ADMIN_TOKEN", "it's under 16 bytes, so it could be guessed")
  }

  http_config = http.Config { max_body: 131_072 }

  // Check the settings first, since a migration can't be undone.
  http_config.validate(host)

  // Transactions behave as if they ran one at a time, across all copies of the server. So what a
  // handler has checked is still true when it commits.
  var opened = db.open_from_settings(db.all_serializable())
  opened.migrate<database.Migrations>()

  // Up to four cores serve requests. They share what's created above, and the database's
  // connections. Each has its own copy of anything that's created inside this call.
  cores.each(config.core_count(port), _ => {
    with Db = opened {
      http.serve(
        host,
        port,
        http_config,
        request => access.sign_in(request, admin_token),
        http.json_errors,
        add_routes,
      )
    }
  })
}
