// Turns the approved lines of a project's changes into a history for each deliverable.
import sql { Row }
import time { Date }
import ./plan {
  History, Revision, agree_on, grew_after, history_of, only_accepts_after, only_adds_after,
}

// One line of an approved change, with the day on which its deliverable was accepted.
pub data Approval is Row { deliverable_id: Int, revision: Revision, accepted_on: Date? }

// Each deliverable that's named, in order of its first approval.
spec fn named_in(approvals: [Approval]) -> [Int] {
  decreases approvals.size
  claim every id: Int {
    result.has(id) == approvals.any(each => each.deliverable_id == id)
  }

  claim every at in 0..result.size { not result[..at].has(result[at]) }

  if approvals.is_empty() { return [] }
  last = approvals.size - 1
  (before, id) = (named_in(approvals[..last]), approvals[last].deliverable_id)
  if before.has(id) { before } else { before + [id] }
}

spec fn revisions_of(approvals: [Approval], id: Int) -> [Revision] {
  decreases approvals.size
  claim result.is_empty() == not named_in(approvals).has(id)

  if approvals.is_empty() { return [] }
  last = approvals.size - 1
  before = revisions_of(approvals[..last], id)
  if approvals[last].deliverable_id == id { before + [approvals[last].revision] } else { before }
}

spec fn acceptance_of(approvals: [Approval], id: Int) -> Date? {
  decreases approvals.size

  if approvals.is_empty() { return none }
  last = approvals.size - 1
  if named_in(approvals[..last]).has(id) { return acceptance_of(approvals[..last], id) }
  if approvals[last].deliverable_id == id { approvals[last].accepted_on } else { none }
}

// Each deliverable has one history, which has all of its own revisions in order, and no others.
pub spec fn are_histories_of(histories: [History], approvals: [Approval]) -> Bool {
  ids = named_in(approvals)
  histories.size == ids.size
    and (every at in 0..ids.size {
      histories[at].revisions == revisions_of(approvals, ids[at])
        and histories[at].accepted_on == acceptance_of(approvals, ids[at])
    })
}

pub spec fn are_histories_by_id(histories: Map<Int, History>, approvals: [Approval]) -> Bool {
  histories.keys() == named_in(approvals) and are_histories_of(histories.values(), approvals)
}

pub fn histories_of(approvals: [Approval]) -> List<History> {
  claim are_histories_of(result, approvals)

  histories_by_id(approvals).values()
}

pub fn histories_by_id(approvals: [Approval]) -> Map<Int, History> {
  claim are_histories_by_id(result, approvals)

  var found = Map<Int, History>()
  for at, approval in approvals {
    invariant found.keys() == named_in(approvals[..at])
    invariant are_histories_of(found.values(), approvals[..at])

    edit history = found.get_or_insert(approval.deliverable_id, History {
      revisions: [],
      accepted_on: approval.accepted_on,
    })

    history.revisions.push(approval.revision)
  }

  found
}

// ## The past stays as it was

// Whether `later` has the rows of `earlier`, then more that were approved on or after `open`. An
// old row may also have gained an acceptance on or after `open`.
pub spec fn rows_grew_from(earlier: [Approval], later: [Approval], open: Date) -> Bool {
  earlier.size <= later.size
    and (every at in 0..earlier.size {
      later[at].deliverable_id == earlier[at].deliverable_id
        and later[at].revision == earlier[at].revision
        and (later[at].accepted_on == earlier[at].accepted_on
          or (earlier[at].accepted_on is none
            and later[at].accepted_on is some(accepted)
            and accepted >= open))
    })
    and (every at in earlier.size..later.size { later[at].revision.approved_on >= open })
}

proof fn deliverables_keep_their_order(earlier: [Approval], later: [Approval], open: Date) {
  require rows_grew_from(earlier, later, open)
  decreases later.size

  spec (before, after) = (named_in(earlier), named_in(later))
  claim before.size <= after.size and after[..before.size] == before
  claim if earlier.size == later.size { after == before }

  if later.is_empty() { return }
  last = later.size - 1
  deliverables_keep_their_order(earlier[..min(earlier.size, last)], later[..last], open)
}

proof fn history_grows(earlier: [Approval], later: [Approval], open: Date, day: Date, id: Int) {
  require rows_grew_from(earlier, later, open) and day < open
  decreases later.size

  spec (before, after) = (revisions_of(earlier, id), revisions_of(later, id))
  claim before.size <= after.size and after[..before.size] == before
  claim if earlier.size == later.size { after == before }
  claim every at in before.size..after.size { after[at].approved_on > day }
  claim if named_in(earlier).has(id) {
    only_accepts_after(acceptance_of(earlier, id), acceptance_of(later, id), day)
  }

  if later.is_empty() { return }
  last = later.size - 1
  history_grows(earlier[..min(earlier.size, last)], later[..last], open, day, id)
}

pub proof fn histories_grow(
  earlier: [Approval],
  later: [Approval],
  before: [History],
  after: [History],
  open: Date,
  day: Date,
) {
  require rows_grew_from(earlier, later, open) and day < open
  require are_histories_of(before, earlier) and are_histories_of(after, later)

  claim grew_after(before, after, day)

  deliverables_keep_their_order(earlier, later, open)
  spec ids = named_in(later)
  prove every at in 0..before.size { only_adds_after(before[at], after[at], day) } by {
    history_grows(earlier, later, open, day, ids[at])
  }

  prove every at in before.size..after.size {
    after[at].revisions.all(revision => revision.approved_on > day)
  } by {
    history_grows(earlier, later, open, day, ids[at])
  }
}

pub proof fn history_by_id_grows(
  earlier: [Approval],
  later: [Approval],
  before: Map<Int, History>,
  after: Map<Int, History>,
  open: Date,
  day: Date,
  id: Int,
) {
  require rows_grew_from(earlier, later, open) and day < open
  require are_histories_by_id(before, earlier) and are_histories_by_id(after, later)

  claim agree_on(history_of(before, id), history_of(after, id), day)

  history_grows(earlier, later, open, day, id)
}
