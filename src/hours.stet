// Developers log hours. An entry keeps the cost that it had when it was logged, and a mistake is
// voided and not deleted, so that neither a new rate nor a correction changes a closed week.
import error
import json { Json }
import sql { Row }
import time { Date }
import server/db { Page, Tx }
import server/http { Created }
import server/row
import server/verbs { Verbs }
import ./access { Bearer, Developer, Employee }
import ./calendar
import ./values { Added, Day, HourlyRate, Money, Paging }

pub fn add_routes(edit router: http.Router<Bearer>) {
  router.change("POST /projects/:project/hours", log_hours)
  router.query("GET /projects/:project/hours", list_entries)
  router.change("POST /projects/:project/hours/:id/void", void_entry)
}

type Hours = Decimal(2)
type HoursInDay = Hours where 0 < it <= 24

fn cost_of(hours: HoursInDay, rate: HourlyRate) -> Money {
  // It's the nearest cent, and a half rounds up.
  claim result.units == (hours.units * rate.units + 50) / 100
  claim never panics

  rate.mul(hours, :half_up) else panic("a day at the highest rate fits")
}

data NewEntry is Json { deliverable_id: Int, worked_on: Day, hours: HoursInDay }

fn log_hours(developer: Developer, edit tx: Tx, new: NewEntry) -> Created<Added> {
  project = developer.on.project
  today = calendar.today_or_later(project.first_open_week)

  // East of Greenwich it may already be tomorrow.
  if time.days_between(today, new.worked_on) > 1 {
    fail error.bad_request("worked_on can't be in the future")
  }

  deliverable_id = tx.one<Int>(
    "select id from {access.deliverables(developer.on)} where id = {new.deliverable_id}"
  ) else fail error.bad_request("deliverable_id must be a deliverable of this project")
  rate = access.own_rate(developer, edit tx)
    else fail error.conflict("A partner has to set your rate first.", code: "no_rate")

  booked_on = calendar.booking_day(new.worked_on, project.first_open_week, today)
  Created(row.required(tx.execute_one<Added>("""
    insert into {access.own_entries(developer)}
      (project_id, developer_id, deliverable_id, worked_on, hours, cost, booked_on)
    values ({project.id}, {developer.on.account_id}, {deliverable_id}, {new.worked_on},
      {new.hours}, {cost_of(new.hours, rate)}, {booked_on})
    returning *
    """)))
}

// This leaves out the cost, since developers see it too.
data Entry is Row {
  id: Int,
  developer_id: Int,
  deliverable_id: Int,
  worked_on: Date,
  hours: Hours,
  booked_on: Date,     // the day from which its cost counts
  reversed_on: Date?,  // the day from which a voided entry's cost no longer counts
}

Entry is Json { writes_null = true }

fn list_entries(employee: Employee, edit tx: Tx, paging: Paging) -> Page<Entry> {
  tx.page<Entry>(access.entries(employee), "id", paging.page())
}

fn void_entry(employee: Employee, edit tx: Tx, id: Int) {
  entries = access.entries(employee)
  entry = error.found(tx.find<Entry>(entries, id))
  if entry.reversed_on is not none {
    fail error.conflict("That entry has already been voided.", code: "already_voided")
  }

  first_open_week = employee.on.project.first_open_week
  today = calendar.today_or_later(max(first_open_week, entry.booked_on))
  reversed_on = calendar.booking_day(entry.booked_on, first_open_week, today)
  tx.must_change("update {entries} set reversed_on = {reversed_on} where id = {id}")
}
