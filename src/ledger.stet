// Loads the dated facts that a project's figures are worked out from.
import json
import sql { Row }
import time { Date }
import server/db { Tx }
import server/http
import ./access { Manager, Participant, Project }
import ./approvals { Approval }
import ./deliverables
import ./reports { Loaded }
import ./spending { Books, Cost, Estimate }
import ./timeline { Timeline }

// For the routes that call `load`. Ten years of weekly costs for each of 500 deliverables take more
// than the usual 250 ms.
pub const route_options = http.Options { cpu: 3s }

pub fn timeline(project: Project, today: Date) -> Timeline {
  Timeline {
    first_week: project.first_week,
    methods: project.methods,
    first_open_week: project.first_open_week,
    today,
  }
}

pub fn approvals(participant: Participant, edit tx: Tx) -> List<Approval> {
  tx.all<Approval>("""
    select deliverable_id, budget, starts_on, due_on, approved_on, accepted_on
    from {deliverables.approved_lines(participant)} line
    join {access.deliverables(participant)} on deliverable.id = line.deliverable_id
    order by change_id, deliverable_id
    """)
}

pub fn load(manager: Manager, edit tx: Tx, today: Date) -> Loaded {
  weeks = timeline(manager.on.project, today)
  Loaded(weeks, approvals(manager.on, edit tx), books(manager, edit tx, weeks))
}

data BooksRow is Row {
  id: Int,
  name: Text,
  costs: json.AsText<List<Cost>>,
  estimates: json.AsText<List<Estimate>>,
}

// Every figure is as of a Sunday or of the report's own day. So this stops at that day, and gives a
// deliverable one cost and its last estimate for each week, however many rows it has.
fn books(manager: Manager, edit tx: Tx, weeks: Timeline) -> List<Books> {
  (entries, shares) = (access.all_entries(manager), access.all_closed_shares(manager))
  rows = tx.all<BooksRow>("""
    select id, name, costs, estimates from {access.deliverables(manager.on)}
    cross join lateral (
      select coalesce(json_agg(weekly order by day), '[]') as costs from (
        select max(day) as day, sum(amount) as amount from (
          select deliverable_id, coalesce(counts_from, booked_on) as day, cost as amount
          from {entries}
          union all
          select deliverable_id, reversed_on, -cost from {entries} where reversed_on is not null
          union all
          select deliverable_id, counts_from, cost from {shares}
          union all
          select deliverable_id, counts_until, -cost from {shares}
        ) movement
        where deliverable_id = deliverable.id and day <= {weeks.as_of()}
        group by (day - {weeks.first_week}::date) / 7) weekly) spent
    cross join lateral (
      select coalesce(json_agg(weekly order by made_on), '[]') as estimates from (
        select distinct on (date_trunc('week', made_on::timestamp)) made_on, revisions, final_cost
        from {access.estimates(manager)}
        where deliverable_id = deliverable.id and made_on <= {weeks.as_of()}
        order by date_trunc('week', made_on::timestamp), estimate.id desc) weekly) estimated
    order by id
    """)

  rows.map(row => Books {
    id: row.id,
    name: row.name,
    costs: row.costs.value,
    estimates: row.estimates.value,
  })
}
