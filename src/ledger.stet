// Loads the dated facts that a project's figures are worked out from.
import time { Date }
import server/db { Tx }
import ./access { Manager, Participant, Project }
import ./approvals { Approval }
import ./figures { DailyCost }
import ./reports { Timeline }

pub fn timeline(project: Project, today: Date) -> Timeline {
  Timeline { first_week: project.first_week, first_open_week: project.first_open_week, today }
}

pub fn approvals(participant: Participant, edit tx: Tx) -> List<Approval> {
  // The database keeps the ids of approved changes in order of approval.
  tx.all<Approval>("""
    select deliverable_id, budget, starts_on, due_on, decided_on as approved_on, accepted_on
    from {access.lines(participant)}
    join {access.changes(participant)} on change_request.id = change_line.change_id
    join {access.deliverables(participant)} on deliverable.id = change_line.deliverable_id
    where change_request.status = 'approved'
    order by change_id, deliverable_id
    """)
}

pub fn costs(manager: Manager, edit tx: Tx) -> List<DailyCost> {
  entries = access.all_entries(manager)
  tx.all<DailyCost>("""
    select day, sum(amount) as amount from (
      select booked_on as day, cost as amount from {entries}
      union all
      select reversed_on, -cost from {entries} where reversed_on is not null) movement
    group by day order by day
    """)
}
