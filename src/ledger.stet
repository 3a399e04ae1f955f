// Loads the dated facts that a project's figures are worked out from.
import sql { Row }
import time { Date }
import server/db { Tx }
import ./access { Manager, Participant }
import ./figures { DailyCost }
import ./plan { History, Revision, Terms }
import ./values { Budget }

data ApprovedLine is Row {
  deliverable_id: Int,
  budget: Budget,
  starts_on: Date,
  due_on: Date,
  decided_on: Date?,
  accepted_on: Date?,
}

pub fn histories(participant: Participant, edit tx: Tx) -> List<History> {
  // Only one change is pending at a time, so their ids are in order of approval.
  lines = tx.all<ApprovedLine>("""
    select deliverable_id, budget, starts_on, due_on, decided_on, accepted_on
    from {access.lines(participant)}
    join {access.changes(participant)} on change_request.id = change_line.change_id
    join {access.deliverables(participant)} on deliverable.id = change_line.deliverable_id
    where change_request.status = 'approved'
    order by change_id, deliverable_id
    """)

  var found = Map<Int, History>()
  for line in lines {
    edit history = found.get_or_insert(line.deliverable_id, History {
      revisions: [],
      accepted_on: line.accepted_on,
    })

    history.revisions.push(Revision {
      approved_on: line.decided_on else panic("a constraint dates each decided change"),
      terms: Terms { budget: line.budget, starts_on: line.starts_on, due_on: line.due_on },
    })
  }

  found.values()
}

pub fn costs(manager: Manager, edit tx: Tx) -> List<DailyCost> {
  entries = access.all_entries(manager)
  tx.all<DailyCost>("""
    select day, sum(amount) as amount from (
      select booked_on as day, cost as amount from {entries}
      union all
      select reversed_on, -cost from {entries} where reversed_on is not null) movement
    group by day order by day
    """)
}
