// What moving an entry does to the days on which its cost counts. Closed weeks keep the deliverable
// that they had, and the open ones get the new one.
import time { Date }

// The deliverable that an entry is on, and the first day on which its cost counts toward that one.
pub data Placement { deliverable_id: Int, counts_from: Date }

// Days on which the cost stays with an earlier deliverable. They end before `counts_until`.
pub data ClosedShare { deliverable_id: Int, counts_from: Date, counts_until: Date }

pub data Move { left_behind: ClosedShare?, placement: Placement }

pub fn Placement.move_to(self, deliverable_id: Int, first_open_week: Date) -> Move {
  if @counts_from >= first_open_week {
    return Move { left_behind: none, placement: Placement { ..self, deliverable_id } }
  }

  Move {
    left_behind: ClosedShare {
      deliverable_id: @deliverable_id,
      counts_from: @counts_from,
      counts_until: first_open_week,
    },
    placement: Placement { deliverable_id, counts_from: first_open_week },
  }
}
