// Developers log hours. An entry keeps the cost that it had when it was logged, and a mistake is
// voided or moved and not deleted, so that neither a new rate nor a correction changes a closed
// week.
import error
import json { Json }
import sql { Row }
import time { Date }
import server/db { Page, Tx }
import server/http { Created }
import server/row
import server/verbs { Verbs }
import ./access { Bearer, Developer, Employee, Participant }
import ./calendar
import ./moving { Placement }
import ./no_body { NoBody }
import ./values { Added, Day, HourlyRate, Money, Paging }

pub fn add_routes(edit router: http.Router<Bearer>) {
  router.change("POST /projects/:project/hours", log_hours)
  router.query("GET /projects/:project/hours", list_entries)
  router.change("POST /projects/:project/hours/:id/void", void_entry)
  router.change("POST /projects/:project/hours/:id/move", move_entry)
}

type Hours = Decimal(2)
type HoursInDay = Hours where 0 < it <= 24

fn cost_of(hours: HoursInDay, rate: HourlyRate) -> Money {
  // It's the nearest cent, and a half rounds up.
  claim result.units == (hours.units * rate.units + 50) / 100
  claim never panics

  rate.mul(hours, :half_up) else panic("a day at the highest rate fits")
}

data NewEntry is Json { deliverable_id: Int, worked_on: Day, hours: HoursInDay }

fn log_hours(developer: Developer, edit tx: Tx, new: NewEntry) -> Created<Added> {
  project = developer.on.project
  today = project.day_of_write()

  // East of Greenwich it may already be tomorrow.
  if time.days_between(today, new.worked_on) > 1 {
    fail error.bad_request("worked_on can't be in the future")
  }

  check_deliverable(developer.on, edit tx, new.deliverable_id)
  rate = access.own_rate(developer, edit tx)
    else fail error.conflict("A partner has to set your rate first.", code: "no_rate")

  booked_on = calendar.booking_day(new.worked_on, project.first_open_week, today)
  Created(row.required(tx.execute_one<Added>("""
    insert into {access.own_entries(developer)}
      (project_id, developer_id, deliverable_id, worked_on, hours, cost, booked_on)
    values ({project.id}, {developer.on.account_id}, {new.deliverable_id}, {new.worked_on},
      {new.hours}, {cost_of(new.hours, rate)}, {booked_on})
    returning *
    """)))
}

fn check_deliverable(participant: Participant, edit tx: Tx, id: Int) {
  _ = tx.one<Int>("select id from {access.deliverables(participant)} where id = {id}")
    else fail error.bad_request("deliverable_id must be a deliverable of this project")
}

// This leaves out the cost, since developers see it too.
data Entry is Row {
  id: Int,
  developer_id: Int,
  deliverable_id: Int,
  worked_on: Date,
  hours: Hours,
  booked_on: Date,     // the day from which its cost counts
  reversed_on: Date?,  // the day from which a voided entry's cost no longer counts
  counts_from: Date?,  // the day from which a moved entry's cost counts toward this deliverable
}

Entry is Json {
  writes_null = true
  skip counts_from
}

fn list_entries(employee: Employee, edit tx: Tx, paging: Paging) -> Page<Entry> {
  tx.page<Entry>(access.entries(employee), "id", paging.page())
}

fn Entry.check_not_voided(self) {
  if @reversed_on is not none {
    fail error.conflict("That entry has already been voided.", code: "already_voided")
  }
}

fn void_entry(employee: Employee, edit tx: Tx, id: Int, _: NoBody) {
  entries = access.entries(employee)
  entry = error.found(tx.find<Entry>(entries, id))
  entry.check_not_voided()

  project = employee.on.project
  today = project.day_of_write(follows: entry.booked_on)
  reversed_on = calendar.booking_day(entry.booked_on, project.first_open_week, today)
  tx.must_change("update {entries} set reversed_on = {reversed_on} where id = {id}")
}

data Destination is Json { deliverable_id: Int }

fn move_entry(employee: Employee, edit tx: Tx, id: Int, to: Destination) {
  entries = access.entries(employee)
  entry = error.found(tx.find<Entry>(entries, id))
  check_deliverable(employee.on, edit tx, to.deliverable_id)
  entry.check_not_voided()
  if entry.deliverable_id == to.deliverable_id { return }

  project = employee.on.project
  placement = Placement {
    deliverable_id: entry.deliverable_id,
    counts_from: entry.counts_from else entry.booked_on,
  }

  move = placement.move_to(to.deliverable_id, project.first_open_week)
  if move.left_behind is some(share) {
    tx.execute("""
      insert into {access.closed_shares(employee)}
        (entry_id, project_id, deliverable_id, counts_from, counts_until, cost)
      values ({id}, {project.id}, {share.deliverable_id}, {share.counts_from}, {share.counts_until},
        (select cost from {entries} where id = {id}))
      """)
  }

  tx.must_change("""
    update {entries}
    set deliverable_id = {move.placement.deliverable_id}, counts_from = {move.placement.counts_from}
    where id = {id}
    """)
}
