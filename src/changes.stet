// A change sets the budgets and schedules of some deliverables. A manager proposes it, and it
// counts from the day that the client approves it. A project's first plan is simply its first
// change. A proposal can't be edited, so the client approves exactly what they read.
import error
import format
import json { Json }
import sql { Row }
import time { Date }
import server/db { Page, Tx }
import server/http { Created }
import server/row
import server/verbs { Verbs }
import ./access { Bearer, Changes, Client, Manager, Participant }
import ./calendar
import ./deliverables
import ./no_body { NoBody }
import ./values { Added, Budget, Day, Paging, Remark, max_deliverables }

pub fn add_routes(edit router: http.Router<Bearer>) {
  router.change("POST /projects/:project/changes", propose)
  router.query("GET /projects/:project/changes", list_changes)
  router.query("GET /projects/:project/changes/:id", show_change)
  router.change("POST /projects/:project/changes/:id/approve", approve)
  router.change("POST /projects/:project/changes/:id/reject", reject)
  router.change("POST /projects/:project/changes/:id/withdraw", withdraw)
}

const max_lines = 20_000  // in all of a project's changes together

type Status = pending | approved | rejected | withdrawn
Status is Json
Status is Row

data Line is Json, Row { deliverable_id: Int, budget: Budget, starts_on: Day, due_on: Day }
type Lines = List<Line> where 1 <= it.size <= max_deliverables
data Proposal is Json { reason: Remark, lines: Lines }
data StoredLine is Row { project_id: Int, change_id: Int, line: Line }

fn propose(manager: Manager, edit tx: Tx, new: Proposal) -> Created<Added> {
  check_lines(manager, edit tx, new.lines)

  project_id = manager.on.project.id.value
  added = tx.execute_one<Added>("""
    insert into {access.changes_to_propose(manager)} (project_id, reason, proposed_by, proposed_on)
    values ({project_id}, {new.reason}, {manager.on.account_id}, {calendar.today()})
    on conflict (project_id) where status = 'pending' do nothing returning *
    """)
    else fail error.conflict("Another change is waiting for the client.", code: "change_pending")

  stored = new.lines.map(line => StoredLine { project_id, change_id: added.id, line })
  _ = tx.insert_all(access.lines_to_propose(manager), stored)
  Created(added)
}

fn check_lines(manager: Manager, edit tx: Tx, lines: [Line]) {
  if lines.any(line => line.due_on < line.starts_on) {
    fail error.bad_request("due_on can't be before starts_on")
  }

  ids = lines.map(line => line.deliverable_id)
  known =
    tx.one<Int>("select count(*) from {access.deliverables(manager.on)} where id = any({ids})")
  if row.required(known) != ids.size {
    fail error.bad_request("each line must name a different deliverable of this project")
  }

  check_none_accepted(manager.on, edit tx, lines)

  stored = row.required(tx.one<Int>("select count(*) from {access.lines(manager.on)}"))
  if stored + lines.size > max_lines {
    fail error.conflict("The project has no room for more changes.", code: "quota")
  }
}

// What has been earned is settled. A lower budget would leave it earning more than is approved, and
// a higher one would earn value with no work.
fn check_none_accepted(participant: Participant, edit tx: Tx, lines: [Line]) {
  accepted = tx.one<Int>("""
    select id from {access.deliverables(participant)}
    where id = any({lines.map(line => line.deliverable_id)}) and status = 'accepted' limit 1
    """)

  if accepted is not none {
    fail error.conflict("An accepted deliverable can't be changed.", code: "already_accepted")
  }
}

data Change is Row {
  id: Int,
  reason: Text,
  status: Status,
  proposed_by: Int,
  proposed_on: Date,
  decided_by: Int?,
  decided_on: Date?,
}

Change is Json { writes_null = true }

fn list_changes(participant: Participant, edit tx: Tx, paging: Paging) -> Page<Change> {
  tx.page<Change>(access.changes(participant), "id", paging.page())
}

data ChangeWithLines is Json { change: format.Flat<Change>, lines: List<Line> }

fn show_change(participant: Participant, edit tx: Tx, id: Int) -> ChangeWithLines {
  change = error.found(tx.find<Change>(access.changes(participant), id))
  ChangeWithLines { change: format.Flat(change), lines: lines_of(participant, edit tx, id) }
}

fn lines_of(participant: Participant, edit tx: Tx, id: Int) -> List<Line> {
  tx.all<Line>(
    "select * from {access.lines(participant)} where change_id = {id} order by deliverable_id"
  )
}

fn approve(client: Client, edit tx: Tx, id: Int, _: NoBody) {
  check_pending(client.on, edit tx, id)

  // One of its deliverables may have been accepted since it was proposed.
  check_none_accepted(client.on, edit tx, lines_of(client.on, edit tx, id))

  deliverables.reopen_if_budget_differs(client, edit tx, id)
  save_decision(client.on, edit tx, access.changes_to_decide(client), id, :approved)
}

fn reject(client: Client, edit tx: Tx, id: Int, _: NoBody) {
  check_pending(client.on, edit tx, id)
  save_decision(client.on, edit tx, access.changes_to_decide(client), id, :rejected)
}

fn withdraw(manager: Manager, edit tx: Tx, id: Int, _: NoBody) {
  check_pending(manager.on, edit tx, id)
  save_decision(manager.on, edit tx, access.changes_to_propose(manager), id, :withdrawn)
}

fn check_pending(participant: Participant, edit tx: Tx, id: Int) {
  if error.found(tx.find<Change>(access.changes(participant), id)).status != :pending {
    fail error.conflict("That change has already been decided.", code: "already_decided")
  }
}

fn save_decision(
  by: Participant,
  edit tx: Tx,
  changes: sql.Writable<Changes, sql.Everyone>,
  id: Int,
  status: Status,
) {
  today = by.project.day_of_write()
  tx.must_change("""
    update {changes}
    set status = {status}, decided_by = {by.account_id}, decided_on = {today}
    where id = {id}
    """)
}
