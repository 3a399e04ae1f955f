// What a project's plan said on a given day, and how much of it was planned and earned by then.
// Nothing here knows about hours or costs.
import sql { Row }
import time { Date }
import ./values { Budget, Money }

// A deliverable's budget and schedule. A budget of zero takes it out of the plan.
pub data Terms is Row { budget: Budget, starts_on: Date, due_on: Date } where @starts_on <= @due_on

pub data Revision is Row { approved_on: Date, terms: Terms }

// All that the client has agreed to about one deliverable. The revisions are in order of approval.
pub data History { revisions: List<Revision>, accepted_on: Date? }

pub const nothing_agreed = History { revisions: [], accepted_on: none }

// By deliverable's id, in order of first approval. One that's missing has nothing agreed.
pub type Histories = Map<Int, History>

pub spec fn history_of(histories: Histories, id: Int) -> History {
  histories.get(id) else nothing_agreed
}

// A deliverable as it stood on some day.
pub data Item { terms: Terms, accepted_on: Date? }

// The deliverables that had approved terms at the end of `day`.
pub data Plan { day: Date, items: List<Item> }

// Returns none if the deliverable had no approved terms yet.
pub fn History.as_of(self, day: Date) -> Item? {
  claim (result is none) == @revisions.all(revision => revision.approved_on > day)
  claim if result is some(item) {
    any at in 0..@revisions.size {
      @revisions[at].terms == item.terms
        and @revisions[at].approved_on <= day
        and (every next in at + 1..@revisions.size { @revisions[next].approved_on > day })
    }
  }

  claim if result is some(item) {
    (item.accepted_on is not none) == (@accepted_on is some(accepted) and accepted <= day)
  }

  claim if result is some(item) { item.accepted_on is none or item.accepted_on == @accepted_on }

  latest = try @revisions.last_where(revision => revision.approved_on <= day)
  was_accepted = @accepted_on is some(accepted) and accepted <= day
  Item { terms: latest.terms, accepted_on: if was_accepted { @accepted_on } else { none } }
}

// Whether any revision but the first `count` had been approved by the end of `day`.
pub spec fn revised_after(history: History, count: Int, day: Date) -> Bool {
  any at in 0..history.revisions.size { at >= count and history.revisions[at].approved_on <= day }
}

pub fn History.is_revised_after(self, count: Int, day: Date) -> Bool {
  claim result == revised_after(self, count, day)

  @revisions.find_last_where(revision => revision.approved_on <= day) is some(latest)
    and latest >= count
}

pub fn Plan.as_of(histories: Histories, day: Date) -> Plan {
  claim result.day == day
  claim result.items == histories.values().filter_map(history => history.as_of(day))

  Plan { day, items: histories.filter_map((_, history) => history.as_of(day)) }
}

// The budget is spread evenly over the days from the start to the due date, including both.
spec fn planned_cents(terms: Terms, epoch_day: Int) -> Int {
  before_start = time.epoch_day(terms.starts_on) - 1
  days = time.epoch_day(terms.due_on) - before_start
  days_passed = min(max(epoch_day - before_start, 0), days)
  terms.budget.units * days_passed / days
}

fn Terms.planned_by(self, day: Date) -> Money {
  claim result.units == planned_cents(self, time.epoch_day(day))
  claim 0 <= result <= @budget
  claim if day < @starts_on { result == 0 }
  claim if day.day_number() >= @due_on.day_number() { result == @budget }
  claim if day < @due_on and @budget > 0 { result < @budget }

  days = time.days_between(@starts_on, @due_on) + 1
  elapsed = time.days_between(@starts_on, day) + 1
  if elapsed >= days { return @budget }
  if elapsed <= 0 { return 0 }
  (@budget * elapsed).div(days, :down)
}

pub fn Item.earned_value(self) -> Budget {
  claim result <= @terms.budget
  claim if @accepted_on is none { result == 0 } else { result == @terms.budget }

  if @accepted_on is none { 0 } else { @terms.budget }
}

pub fn Plan.budget(self) -> Money {
  claim result.units == @items.sum(item => item.terms.budget.units)

  @items.sum(item => item.terms.budget)
}

pub spec fn planned_on(plan: Plan, epoch_day: Int) -> Int {
  plan.items.sum(item => planned_cents(item.terms, epoch_day))
}

pub fn Plan.planned_by(self, day: Date) -> Money {
  claim result.units == planned_on(self, time.epoch_day(day))

  @items.sum(item => item.terms.planned_by(day))
}

// Waiting never puts a project back on schedule.
pub proof fn planned_value_never_falls(plan: Plan, earlier: Int, later: Int) {
  require earlier <= later

  claim planned_on(plan, earlier) <= planned_on(plan, later)
}

pub fn Plan.planned_value(self) -> Money {
  claim result.units == planned_on(self, time.epoch_day(@day))
  claim 0 <= result <= @budget()

  @planned_by(@day)
}

pub fn Plan.earned_value(self) -> Money {
  claim 0 <= result <= @budget()
  claim result == @items.filter(item => item.accepted_on is not none).sum(item => item.terms.budget)
  claim if @items.all(item => item.accepted_on is none) { result == 0 }

  @items.sum(item => item.earned_value())
}

fn Plan.funded(self) -> List<Item> { @items.filter(item => item.terms.budget > 0) }

pub fn Plan.starts_on(self) -> Date? {
  claim (result is none) == @items.all(item => item.terms.budget == 0)
  claim if result is some(start) {
    @items.any(item => item.terms.budget > 0 and item.terms.starts_on == start)
      and @items.all(item => item.terms.budget == 0 or item.terms.starts_on >= start)
  }

  claim if result is some(start) { planned_on(self, time.epoch_day(start) - 1) == 0 }

  @funded().map(item => item.terms.starts_on).min()
}

pub fn Plan.due_on(self) -> Date? {
  claim (result is none) == @items.all(item => item.terms.budget == 0)
  claim if result is some(due) {
    @items.any(item => item.terms.budget > 0 and item.terms.due_on == due)
      and @items.all(item => item.terms.budget == 0 or item.terms.due_on <= due)
  }

  claim if result is some(due) { planned_on(self, time.epoch_day(due)) == @budget().units }

  @funded().map(item => item.terms.due_on).max()
}

// ## The past stays as it was

pub spec fn only_accepts_after(earlier: Date?, later: Date?, day: Date) -> Bool {
  later == earlier or (earlier is none and later is some(accepted) and accepted > day)
}

// Whether `later` is `earlier` plus approvals and an acceptance that are dated after `day`.
spec fn only_adds_after(earlier: History, later: History, day: Date) -> Bool {
  kept = earlier.revisions.size
  kept <= later.revisions.size
    and later.revisions[..kept] == earlier.revisions
    and (every at in kept..later.revisions.size { later.revisions[at].approved_on > day })
    and only_accepts_after(earlier.accepted_on, later.accepted_on, day)
}

// The same, or else the deliverable had no terms by `day` in either.
pub spec fn agree_on(before: History, after: History, day: Date) -> Bool {
  only_adds_after(before, after, day)
    or (before.revisions.is_empty() and after.revisions.all(each => each.approved_on > day))
}

// The same for a whole project, which may also have gained deliverables.
pub spec fn grew_after(earlier: Histories, later: Histories, day: Date) -> Bool {
  earlier.size <= later.size
    and later.keys()[..earlier.size] == earlier.keys()
    and (every id: Int {
      agree_on(history_of(earlier, id), history_of(later, id), day)
    })
}

pub proof fn plan_is_not_rewritten(earlier: Histories, later: Histories, day: Date) {
  require grew_after(earlier, later, day)

  claim Plan.as_of(later, day) == Plan.as_of(earlier, day)

  spec before = earlier.values()
  spec after = later.values()
  prove every at in 0..after.size { item_at(after, at, day) == item_at(before, at, day) } by {
    spec id = later.keys()[at]
    deliverable_is_not_rewritten(history_of(earlier, id), history_of(later, id), day)
  }

  same_items_make_same_plan(before, after, day)
}

pub proof fn deliverable_is_not_rewritten(earlier: History, later: History, day: Date) {
  require agree_on(earlier, later, day)

  claim later.as_of(day) == earlier.as_of(day)
}

spec fn item_at(histories: [History], at: Int, day: Date) -> Item? {
  if histories.get(at) is some(history) { history.as_of(day) } else { none }
}

proof fn same_items_make_same_plan(earlier: [History], later: [History], day: Date) {
  require earlier.size <= later.size
  require every at in 0..later.size { item_at(later, at, day) == item_at(earlier, at, day) }
  decreases later.size

  claim later.filter_map(history => history.as_of(day))
    == earlier.filter_map(history => history.as_of(day))

  if later.is_empty() { return }
  last = later.size - 1
  same_items_make_same_plan(earlier[..min(earlier.size, last)], later[..last], day)
}
