// The pieces of work that make up a project. A deliverable gets its budget and schedule only from a
// change that the client has approved.
import error
import json { Json }
import sql { Row }
import time { Date }
import server/db { Page, Tx }
import server/http { Created }
import server/row
import server/verbs { Verbs }
import ./access { Bearer, Client, Manager, Participant }
import ./no_body { NoBody }
import ./values { Added, Money, Name, Paging, Remark, max_deliverables }

pub fn add_routes(edit router: http.Router<Bearer>) {
  router.change("POST /projects/:project/deliverables", add_deliverable)
  router.query("GET /projects/:project/deliverables", list_deliverables)
  router.change("POST /projects/:project/deliverables/:id/submit", submit)
  router.change("POST /projects/:project/deliverables/:id/accept", accept)
  router.change("POST /projects/:project/deliverables/:id/reject", reject)
}

data NewDeliverable is Json { name: Name }

fn add_deliverable(manager: Manager, edit tx: Tx, new: NewDeliverable) -> Created<Added> {
  deliverables = access.deliverables_to_manage(manager)
  if row.required(tx.one<Int>("select count(*) from {deliverables}")) >= max_deliverables {
    fail error.conflict("The project has no room for more deliverables.", code: "quota")
  }

  Created(row.required(tx.execute_one<Added>("""
    insert into {deliverables} (project_id, name) values ({manager.on.project.id}, {new.name})
    returning *
    """)))
}

pub type Status = open | submitted | accepted
Status is Json
pub Status is Row

// The reply to a request that can't be made of a deliverable with this status.
pub fn Status.refusal(self) -> error.Error {
  match self {
    :open => error.conflict("That deliverable hasn't been submitted.", code: "not_submitted")
    :submitted => error.conflict("That deliverable is with the client.", code: "already_submitted")
    :accepted => error.conflict("That deliverable has been accepted.", code: "already_accepted")
  }
}

// The budget and the schedule are none until a change to them has been approved.
data Deliverable is Row {
  id: Int,
  name: Text,
  status: Status,
  budget: Money?,
  starts_on: Date?,
  due_on: Date?,
  approved_on: Date?,
  accepted_on: Date?,
  feedback: Text?,
}

Deliverable is Json {
  writes_null = true
  skip approved_on
}

pub data ApprovedLine is Row {
  change_id: Int,
  deliverable_id: Int,
  budget: Money,
  starts_on: Date,
  due_on: Date,
  approved_on: Date,
}

// The database keeps the ids of approved changes in order of approval.
pub fn approved_lines(participant: Participant) -> sql.Rows<ApprovedLine> {
  """
    select change_id, deliverable_id, budget, starts_on, due_on, decided_on as approved_on
    from {access.lines(participant)}
    join {access.changes(participant)} on change_request.id = change_line.change_id
    where change_request.status = 'approved'
    """
}

fn with_approved_terms(participant: Participant) -> sql.Rows<Deliverable> {
  """
    select deliverable.*, terms.budget, terms.starts_on, terms.due_on, terms.approved_on
    from {access.deliverables(participant)} left join lateral (
      select * from {approved_lines(participant)} line
      where deliverable_id = deliverable.id
      order by change_id desc limit 1) terms on true
    """
}

fn list_deliverables(participant: Participant, edit tx: Tx, paging: Paging) -> Page<Deliverable> {
  tx.page<Deliverable>(with_approved_terms(participant), "id", paging.page())
}

fn find_with_status(participant: Participant, edit tx: Tx, id: Int, status: Status) -> Deliverable {
  deliverable = error.found(tx.find<Deliverable>(with_approved_terms(participant), id))
  if deliverable.status != status { fail deliverable.status.refusal() }
  deliverable
}

fn Deliverable.check_funded(self) {
  if @budget is some(budget) and budget > 0 { return }
  fail error.conflict("That deliverable has no approved budget.", code: "no_budget")
}

fn submit(manager: Manager, edit tx: Tx, id: Int, _: NoBody) {
  find_with_status(manager.on, edit tx, id, :open).check_funded()
  tx.must_change(
    "update {access.deliverables_to_manage(manager)} set status = 'submitted' where id = {id}"
  )
}

fn accept(client: Client, edit tx: Tx, id: Int, _: NoBody) {
  deliverable = find_with_status(client.on, edit tx, id, :submitted)
  deliverable.check_funded()

  approved_on = deliverable.approved_on else panic("a budget comes from an approved change")
  today = client.on.project.day_of_write(follows: approved_on)
  tx.must_change("""
    update {access.deliverables_to_review(client)}
    set status = 'accepted', accepted_by = {client.on.account_id}, accepted_on = {today}
    where id = {id}
    """)
}

data Rejection is Json { feedback: Remark }

fn reject(client: Client, edit tx: Tx, id: Int, rejection: Rejection) {
  _ = find_with_status(client.on, edit tx, id, :submitted)
  tx.must_change("""
    update {access.deliverables_to_review(client)}
    set status = 'open', feedback = {rejection.feedback}
    where id = {id}
    """)
}

// A submission is for the budget that the work has now. So call this before approving the change.
pub fn reopen_if_budget_differs(client: Client, edit tx: Tx, change_id: Int) {
  stale = tx.all<Int>("""
    select work.id from {with_approved_terms(client.on)} work
    join {access.lines(client.on)} on change_line.deliverable_id = work.id
    where change_id = {change_id} and work.status = 'submitted' and change_line.budget <> work.budget
    """)

  tx.execute(
    "update {access.deliverables_to_review(client)} set status = 'open' where id = any({stale})"
  )
}
