// Where a project's money had gone by the end of a day, and where it was heading.
import json { Json }
import time { Date }
import ./forecast { Method, TrackRecord }
import ./plan { Plan }
import ./spending { Tally }
import ./values { EstimatedCost, Money }

pub data Outlook is Json { final_cost: Money, loss: Money }

pub data Line {
  id: Int,
  name: Text,
  budget: Money,
  earned_value: Money,
  actual_cost: Money,
  overspent: Money,
  estimate: EstimatedCost?,
  forecast: Outlook?,
}

pub Line is Json { writes_null = true }

fn Line.of(tally: Tally, record: TrackRecord?) -> Line {
  final_cost = record.map(known => known.final_cost(tally))
  Line {
    id: tally.id,
    name: tally.name,
    budget: tally.budget,
    earned_value: if tally.is_accepted { tally.budget } else { 0 },
    actual_cost: tally.actual_cost,
    overspent: tally.overspent(),
    estimate: tally.estimate,
    forecast: final_cost.map(cost => Outlook { final_cost: cost, loss: cost - tally.budget }),
  }
}

fn Line.severity(self) -> Money { @forecast?.loss else @overspent }

pub data Breakdown is Json { as_of: Date, deliverables: List<Line> }

pub fn Breakdown.of(plan: Plan, tallies: [Tally], method: Method) -> Breakdown {
  claim result.as_of == plan.day

  record = if method == :by_deliverable { TrackRecord.of(plan, tallies) } else { none }
  lines = tallies.map(tally => Line.of(tally, record))
  Breakdown {
    as_of: plan.day,
    deliverables: lines.sorted_by(line => (-line.severity().units, line.id)),
  }
}
