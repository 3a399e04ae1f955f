// What moving an entry does to the days on which its cost counts. Closed weeks keep the deliverable
// that they had, and the open ones get the new one.
import time { Date }

// The deliverable that an entry is on, and the first day on which its cost counts toward that one.
pub data Placement { deliverable_id: Int, counts_from: Date }

// Days on which the cost stays with an earlier deliverable. They end before `counts_until`.
pub data ClosedShare { deliverable_id: Int, counts_from: Date, counts_until: Date }

pub data Move { left_behind: ClosedShare?, placement: Placement }

// The deliverables that the cost counts toward on a day.
spec fn Placement.bearers_on(self, day: Date) -> [Int] {
  if day >= @counts_from { [@deliverable_id] } else { [] }
}

spec fn Move.bearers_on(self, day: Date) -> [Int] {
  if @left_behind is some(share) and share.counts_from <= day < share.counts_until {
    [share.deliverable_id] + @placement.bearers_on(day)
  } else {
    @placement.bearers_on(day)
  }
}

pub fn Placement.move_to(self, deliverable_id: Int, first_open_week: Date) -> Move {
  claim every day: Date {
    if day >= @counts_from and day >= first_open_week { result.bearers_on(day) == [deliverable_id] }
  }

  // No day gains the cost, loses it or has it twice, and no closed day changes at all.
  claim every day: Date { result.bearers_on(day).size == @bearers_on(day).size }
  claim every day: Date {
    if day < first_open_week { result.bearers_on(day) == @bearers_on(day) }
  }

  if @counts_from >= first_open_week {
    return Move { left_behind: none, placement: Placement { ..self, deliverable_id } }
  }

  Move {
    left_behind: ClosedShare {
      deliverable_id: @deliverable_id,
      counts_from: @counts_from,
      counts_until: first_open_week,
    },
    placement: Placement { deliverable_id, counts_from: first_open_week },
  }
}
