// A manager says what they expect a deliverable to cost in all. Each estimate or withdrawal is a
// new dated row, so earlier weeks keep theirs. Approving and accepting never touch these rows, so
// they can't give one away to the client: spending.stet works out when an estimate has ended.
import error
import json { Json }
import sql { Row }
import time { Date }
import server/db { Tx }
import server/http
import server/verbs { Verbs }
import ./access { Bearer, Manager }
import ./calendar
import ./no_body { NoBody }
import ./values { EstimatedCost }

pub fn add_routes(edit router: http.Router<Bearer>) {
  router.change("PUT /projects/:project/deliverables/:id/estimate", set_estimate)
  router.change("DELETE /projects/:project/deliverables/:id/estimate", withdraw_estimate)
}

data NewEstimate is Json { final_cost: EstimatedCost }

fn set_estimate(manager: Manager, edit tx: Tx, id: Int, new: NewEstimate) {
  record(manager, edit tx, id, new.final_cost)
}

fn withdraw_estimate(manager: Manager, edit tx: Tx, id: Int, _: NoBody) {
  record(manager, edit tx, id, none)
}

// `last_day` is the latest on which the deliverable had an approval or an estimate.
data SoFar is Row { accepted_on: Date?, revisions: Int, last_day: Date? }

fn record(manager: Manager, edit tx: Tx, id: Int, final_cost: EstimatedCost?) {
  (project, estimates) = (manager.on.project, access.estimates(manager))
  so_far = error.found(tx.one<SoFar>("""
    select accepted_on, revisions,
      greatest(approved_on, (select max(made_on) from {estimates} where deliverable_id = {id}))
        as last_day
    from {access.deliverables(manager.on)} cross join (
      select count(*) as revisions, max(decided_on) as approved_on
      from {access.lines(manager.on)}
      join {access.changes(manager.on)} on change_request.id = change_line.change_id
      where deliverable_id = {id} and change_request.status = 'approved') approved
    where id = {id}
    """))

  if so_far.accepted_on is not none {
    fail error.conflict("That deliverable has been accepted.", code: "already_accepted")
  }

  open = project.first_open_week
  today = calendar.today_or_later(max(open, so_far.last_day else open))
  tx.execute("""
    insert into {estimates} (project_id, deliverable_id, final_cost, revisions, made_by, made_on)
    values ({project.id}, {id}, {final_cost}, {so_far.revisions}, {manager.on.account_id}, {today})
    """)
}
