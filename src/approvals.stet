// Turns the approved lines of a project's changes into a history for each deliverable.
import sql { Row }
import time { Date }
import ./plan { Histories, History, Revision, agree_on, grew_after, history_of, only_accepts_after }

// One line of an approved change, with the day on which its deliverable was accepted.
pub data Approval is Row { deliverable_id: Int, revision: Revision, accepted_on: Date? }

pub fn histories_of(approvals: [Approval]) -> Histories {
  claim are_histories_of(result, approvals)

  var found = Map<Int, History>()
  for at, approval in approvals {
    invariant are_histories_of(found, approvals[..at])

    edit history = found.get_or_insert(approval.deliverable_id, History {
      revisions: [],
      accepted_on: approval.accepted_on,
    })

    history.revisions.push(approval.revision)
  }

  found
}

// ## What the histories should be

// Each deliverable has one history, which has all of its own revisions in order, and no others.
pub spec fn are_histories_of(histories: Histories, approvals: [Approval]) -> Bool {
  (ids, found) = (named_in(approvals), histories.values())
  histories.keys() == ids
    and (every at in 0..ids.size {
      found[at].revisions == revisions_of(approvals, ids[at])
        and found[at].accepted_on == acceptance_of(approvals, ids[at])
    })
}

// Each deliverable that's named, in order of its first approval.
spec fn named_in(approvals: [Approval]) -> [Int] {
  decreases approvals.size
  claim every id: Int {
    result.has(id) == approvals.any(each => each.deliverable_id == id)
  }

  claim every at in 0..result.size { not result[..at].has(result[at]) }

  if approvals.is_empty() { return [] }
  last = approvals.size - 1
  (before, id) = (named_in(approvals[..last]), approvals[last].deliverable_id)
  if before.has(id) { before } else { before + [id] }
}

spec fn revisions_of(approvals: [Approval], id: Int) -> [Revision] {
  decreases approvals.size
  claim result.is_empty() == not named_in(approvals).has(id)

  if approvals.is_empty() { return [] }
  last = approvals.size - 1
  before = revisions_of(approvals[..last], id)
  if approvals[last].deliverable_id == id { before + [approvals[last].revision] } else { before }
}

spec fn acceptance_of(approvals: [Approval], id: Int) -> Date? {
  decreases approvals.size

  if approvals.is_empty() { return none }
  last = approvals.size - 1
  if named_in(approvals[..last]).has(id) { return acceptance_of(approvals[..last], id) }
  if approvals[last].deliverable_id == id { approvals[last].accepted_on } else { none }
}

// ## The past stays as it was

// Whether `later` has the approvals of `earlier`, and then more from `open` on. An old one
// may also have gained an acceptance on or after `open`.
pub spec fn approvals_grew_from(earlier: [Approval], later: [Approval], open: Date) -> Bool {
  earlier.size <= later.size
    and (every at in 0..earlier.size {
      later[at].deliverable_id == earlier[at].deliverable_id
        and later[at].revision == earlier[at].revision
        and (later[at].accepted_on == earlier[at].accepted_on
          or (earlier[at].accepted_on is none
            and later[at].accepted_on is some(accepted)
            and accepted >= open))
    })
    and (every at in earlier.size..later.size { later[at].revision.approved_on >= open })
}

pub proof fn histories_grow(
  earlier: [Approval],
  later: [Approval],
  before: Histories,
  after: Histories,
  open: Date,
  day: Date,
) {
  require approvals_grew_from(earlier, later, open) and day < open
  require are_histories_of(before, earlier) and are_histories_of(after, later)

  claim grew_after(before, after, day)

  deliverables_keep_their_order(earlier, later, open)
  prove every id: Int { agree_on(history_of(before, id), history_of(after, id), day) } by {
    history_grows(earlier, later, open, day, id)
  }
}

proof fn deliverables_keep_their_order(earlier: [Approval], later: [Approval], open: Date) {
  require approvals_grew_from(earlier, later, open)
  decreases later.size

  spec (before, after) = (named_in(earlier), named_in(later))
  claim before.size <= after.size and after[..before.size] == before
  claim if earlier.size == later.size { after == before }

  if later.is_empty() { return }
  last = later.size - 1
  deliverables_keep_their_order(earlier[..min(earlier.size, last)], later[..last], open)
}

proof fn history_grows(earlier: [Approval], later: [Approval], open: Date, day: Date, id: Int) {
  require approvals_grew_from(earlier, later, open) and day < open
  decreases later.size

  spec (before, after) = (revisions_of(earlier, id), revisions_of(later, id))
  claim before.size <= after.size and after[..before.size] == before
  claim if earlier.size == later.size { after == before }
  claim every at in before.size..after.size { after[at].approved_on > day }
  claim if named_in(earlier).has(id) {
    only_accepts_after(acceptance_of(earlier, id), acceptance_of(later, id), day)
  }

  if later.is_empty() { return }
  last = later.size - 1
  history_grows(earlier[..min(earlier.size, last)], later[..last], open, day, id)
}
