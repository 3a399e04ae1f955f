// A manager says what they expect a deliverable to cost in all. Each estimate or withdrawal is a
// new dated row, so earlier weeks keep theirs. Approving and accepting never touch these rows, so
// they can't give one away to the client: spending.stet works out when an estimate has ended.
import error
import json { Json }
import sql { Row }
import time { Date }
import server/db { Tx }
import server/http
import server/verbs { Verbs }
import ./access { Bearer, Manager }
import ./deliverables
import ./no_body { NoBody }
import ./values { EstimatedCost }

pub fn add_routes(edit router: http.Router<Bearer>) {
  router.change("PUT /projects/:project/deliverables/:id/estimate", set_estimate)
  router.change("DELETE /projects/:project/deliverables/:id/estimate", withdraw_estimate)
}

data NewEstimate is Json { final_cost: EstimatedCost }

fn set_estimate(manager: Manager, edit tx: Tx, id: Int, new: NewEstimate) {
  record(manager, edit tx, id, new.final_cost)
}

fn withdraw_estimate(manager: Manager, edit tx: Tx, id: Int, _: NoBody) {
  record(manager, edit tx, id, none)
}

// `last_day` is the latest on which the deliverable had an approval or an estimate.
data SoFar is Row { status: deliverables.Status, revisions: Int, last_day: Date? }

fn record(manager: Manager, edit tx: Tx, id: Int, final_cost: EstimatedCost?) {
  (project, estimates) = (manager.on.project, access.estimates(manager))
  so_far = error.found(tx.one<SoFar>("""
    select status, revisions,
      greatest(approved_on, (select max(made_on) from {estimates} where deliverable_id = {id}))
        as last_day
    from {access.deliverables(manager.on)} cross join (
      select count(*) as revisions, max(approved_on) as approved_on
      from {deliverables.approved_lines(manager.on)} line where deliverable_id = {id}) approved
    where id = {id}
    """))

  if so_far.status == :accepted { fail so_far.status.refusal() }

  today = project.day_of_write(follows: so_far.last_day)
  tx.execute("""
    insert into {estimates} (project_id, deliverable_id, final_cost, revisions, made_by, made_on)
    values ({project.id}, {id}, {final_cost}, {so_far.revisions}, {manager.on.account_id}, {today})
    """)
}
