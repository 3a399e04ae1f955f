// Plays generated steps on the server and on a model of NOTES.md, and compares their reports after
// each one. The model keeps no dated facts. It writes down each week's work as that week ends.
import keys
import server/scenarios { Reply, move_clock }
import ./scenes {
  Job, expect_portfolio_agrees, give_rate, line, start_project, test_keys, with_server,
}

with scenarios
with Keys, keys.KeyChecks = test_keys()

type Work = Int where 0 <= it < 3
type Small = Int where 0 <= it <= 9

// The dates are counted from today.
data Wish { work: Work, hundreds: Small, starts_in: Small, days: Small }

type Step =
  | pass_days(Small)
  | propose(Wish)
  | approve
  | reject
  | agree(Wish)
  | submit(Work)
  | accept(Work)
  | deliver(Work)
  | log(Work, Small)
  | estimate(Work, Small)
  | withdraw_estimate(Work)
  | void(Small)
  | move(Small, Work)
  | set_rate(Small)
  | close_week(Small)

// Amounts are in cents, and days are numbered as for `march`.
data Terms { budget: Int = 0, starts: Int = 1, due: Int = 1 }

data Deliverable {
  id: Int,
  terms: Terms = Terms {},
  is_submitted: Bool = false,
  is_accepted: Bool = false,
  cost: Int = 0,
  estimate: Int? = none,
}

data Change { id: Int, work: Work, terms: Terms }
data Entry { id: Int, work: Work, day: Int, week: Int, cost: Int }
data Totals { budget: Int, planned: Int, earned: Int, work: List<Deliverable> }

data Model {
  work: List<Deliverable>,
  today: Int = 1,
  rate: Int = 50,
  pending: Change? = none,
  entries: List<Entry> = [],
  ended_weeks: List<Totals> = [],
  closed_weeks: Int = 0,
}

fn Terms.planned_by(self, today: Int) -> Int {
  days = @due - @starts + 1
  @budget * (today - @starts + 1).clamp(0, days) / days
}

fn Model.totals(self) -> Totals {
  Totals {
    budget: @work.sum(each => each.terms.budget),
    planned: @work.sum(each => each.terms.planned_by(@today)),
    earned: @work.sum(each => if each.is_accepted { each.terms.budget } else { 0 }),
    work: @work,
  }
}

fn Deliverable.overspent(self) -> Int { max(@cost - @terms.budget, 0) }

fn Totals.is_judged(self) -> Bool { @earned > 0 and @earned * 100 >= @budget * 15 }

fn Totals.final_cost(self, of: Deliverable) -> Int {
  if of.is_accepted or @earned == @budget { return of.cost }
  if of.estimate is some(estimate) { return max(estimate, of.cost) }
  accepted_cost = @work.filter(each => each.is_accepted).sum(each => each.cost)
  max(of.cost, max(of.terms.budget, (of.terms.budget * accepted_cost + @earned - 1) / @earned))
}

// Adds a cost to the totals of that week and those after it, apart from any that are closed.
// Returns the first week that it went in.
fn Model.book(edit self, work: Work, week: Int, cost: Int) -> Int {
  @work[work].cost += cost
  first = max(week, @closed_weeks)
  for at in first..@ended_weeks.size { @ended_weeks[at].work[work].cost += cost }
  first
}

fn expect_status(reply: Reply, is_allowed: Bool, status: Int) {
  expect reply.status() == if is_allowed { status } else { 409 }
}

fn Model.propose(edit self, job: Job, wish: Wish) {
  starts = @today + wish.starts_in - 5
  terms = Terms { budget: wish.hundreds * 10_000, starts, due: starts + 3 * wish.days }
  reply = job.propose([line(@work[wish.work].id, terms.budget / 100, terms.starts, terms.due)])
  is_allowed = @pending is none and not @work[wish.work].is_accepted
  expect_status(reply, is_allowed, 201)
  if is_allowed {
    @pending = Change { id: reply.int_at("id"), work: wish.work, terms }
  }
}

fn Model.approve(edit self, job: Job) {
  change = copy @pending else return
  is_allowed = not @work[change.work].is_accepted
  expect_status(job.approve(change.id), is_allowed, 204)
  if is_allowed {
    edit work = @work[change.work]
    if work.terms.budget != change.terms.budget { work.is_submitted = false }
    work.terms = change.terms
    work.estimate = none
    @pending = none
  }
}

fn Deliverable.status(self) -> Text {
  if @is_accepted { "accepted" } else if @is_submitted { "submitted" } else { "open" }
}

fn Deliverable.submit(edit self, job: Job) {
  is_allowed = @terms.budget > 0 and @status() == "open"
  expect_status(job.submit(@id), is_allowed, 204)
  if is_allowed { @is_submitted = true }
}

fn Deliverable.accept(edit self, job: Job) {
  is_allowed = @status() == "submitted"
  expect_status(job.accept(@id), is_allowed, 204)
  if is_allowed {
    @is_accepted = true
    @estimate = none
  }
}

// Each entry is for nine hours, so a day has room for two.
fn Model.log(edit self, job: Job, work: Work, day: Int) {
  reply = job.log(@work[work].id, day, hours: 9)
  is_allowed = @entries.count(entry => entry.day == day) < 2
  expect_status(reply, is_allowed, 201)
  if not is_allowed { return }

  cost = 9 * @rate * 100
  week = @book(work, if day < 1 { -1 } else { (min(day, @today) - 1) / 7 }, cost)
  @entries.push(Entry { id: reply.int_at("id"), work, day, week, cost })
}

// The cost changes sides in every week that has it and isn't closed.
fn Model.move(edit self, job: Job, pick: Int, to: Work) {
  entry = copy @entries[pick]
  expect job.move(entry.id, @work[to].id).status() == 204
  @entries[pick].work = to
  @work[entry.work].cost -= entry.cost
  @work[to].cost += entry.cost
  for at, edit week in @ended_weeks {
    if at < entry.week or at < @closed_weeks { continue }
    week.work[entry.work].cost -= entry.cost
    week.work[to].cost += entry.cost
  }
}

fn Model.take_step(edit self, job: Job, step: Step) {
  match step {
    :pass_days(days) => {
      move_clock(24h * (days + 1))
      for _ in 0..days + 1 {
        if @today % 7 == 0 { @ended_weeks.push(@totals()) }
        @today += 1
      }
    }
    :propose(wish) => @propose(job, wish)
    :approve => @approve(job)
    :reject => if @pending is some(change) {
      expect job.reject_change(change.id).status() == 204
      @pending = none
    }
    :agree(wish) => {
      @propose(job, wish)
      @approve(job)
    }
    :submit(at) => @work[at].submit(job)
    :accept(at) => @work[at].accept(job)
    :deliver(at) => {
      @work[at].submit(job)
      @work[at].accept(job)
    }
    :estimate(at, amount) => {
      expect_status(job.estimate(@work[at].id, 150 * amount), not @work[at].is_accepted, 204)
      if not @work[at].is_accepted { @work[at].estimate = 15_000 * amount }
    }
    :withdraw_estimate(at) => {
      expect_status(job.withdraw_estimate(@work[at].id), not @work[at].is_accepted, 204)
      @work[at].estimate = none
    }
    // That's from tomorrow back, and may be before the project's first week.
    :log(at, back) => @log(job, at, @today + 1 - 2 * back)
    :void(pick) => if not @entries.is_empty() {
      entry = @entries.remove(pick % @entries.size)
      expect job.void(entry.id).status() == 204
      _ = @book(entry.work, entry.week, -entry.cost)
    }
    :move(pick, to) => if not @entries.is_empty() { @move(job, pick % @entries.size, to) }
    :set_rate(rate) => {
      @rate = 37 * rate
      give_rate(job.developer, @rate)
    }
    :close_week(pick) => {
      week = pick % (@ended_weeks.size + 1)
      is_over = week < @ended_weeks.size
      expect_status(job.close_week(7 * week + 1), is_over, 204)
      if is_over { @closed_weeks = max(@closed_weeks, week + 1) }
    }
  }
}

fn cents_at(reply: Reply, path: Str) -> Int {
  reply.json_at(path).replace(".", "").to_int() else panic("{path} is an amount")
}

fn expect_progress(report: Reply, path: Str, totals: Totals) {
  expect cents_at(report, "{path}.budget") == totals.budget
  expect cents_at(report, "{path}.planned_value") == totals.planned
  expect cents_at(report, "{path}.earned_value") == totals.earned
}

fn expect_figures(report: Reply, path: Str, totals: Totals) {
  expect_progress(report, path, totals)
  expect cents_at(report, "{path}.actual_cost") == totals.work.sum(each => each.cost)
  expect cents_at(report, "{path}.overspent") == totals.work.sum(each => each.overspent())
  if totals.is_judged() {
    final_cost = totals.work.sum(each => totals.final_cost(each))
    expect_forecast(report, path, final_cost, totals.budget)
  } else {
    expect report.json_at("{path}.forecast") == "null"
  }
}

fn expect_forecast(reply: Reply, path: Str, final_cost: Int, budget: Int) {
  expect cents_at(reply, "{path}.forecast.final_cost") == final_cost
  expect cents_at(reply, "{path}.forecast.loss") == final_cost - budget
}

fn expect_breakdown(costs: Reply, totals: Totals) {
  var listed =
    totals.work.filter(each => each.estimate is not none or each.terms.budget > 0 or each.cost > 0)
  if totals.is_judged() {
    listed.sort_by(each => each.terms.budget - totals.final_cost(each))
  } else {
    listed.sort_by(each => -each.overspent())
  }

  expect costs.int_at("deliverables.size") == listed.size
  for at, each in listed {
    (path, budget) = ("deliverables.{at}", each.terms.budget)
    expect costs.int_at("{path}.id") == each.id
    expect cents_at(costs, "{path}.budget") == budget
    expect cents_at(costs, "{path}.earned_value") == if each.is_accepted { budget } else { 0 }
    expect cents_at(costs, "{path}.actual_cost") == each.cost
    expect cents_at(costs, "{path}.overspent") == each.overspent()
    expect costs.json_at("{path}.estimate").replace(".", "").to_int() == each.estimate
    if totals.is_judged() {
      expect_forecast(costs, path, totals.final_cost(each), budget)
    } else {
      expect costs.json_at("{path}.forecast") == "null"
    }
  }
}

// `seen` has each closed week as it was first shown, to the manager and to the client.
fn Model.compare(self, job: Job, edit seen: List<(Text, Text)>) {
  (figures, progress) = (job.figures(), job.client.api.get("{job.path}/progress"))
  now = @totals()
  expect_figures(figures, "current", now)
  expect_progress(progress, "current", now)
  expect_breakdown(job.costs(), now)

  work = job.client.api.get("{job.path}/deliverables")
  for at, each in @work { expect work.text_at("items.{at}.status") == each.status() }

  weeks = [@ended_weeks, [now]].flatten()
  expect figures.int_at("weeks.size") == weeks.size and progress.int_at("weeks.size") == weeks.size
  for at, totals in weeks {
    expect_figures(figures, "weeks.{at}.totals", totals)
    expect_progress(progress, "weeks.{at}.totals", totals)
    expect figures.json_at("weeks.{at}.is_closed") == "{at < @closed_weeks}"
  }

  for at in 0..@closed_weeks {
    shown = (figures.json_at("weeks.{at}"), progress.json_at("weeks.{at}"))
    if at < seen.size { expect shown == seen[at] } else { seen.push(shown) }
  }

  expect_portfolio_agrees(figures)
}

fn play(steps: [Step]) {
  with_server(() => {
    job = start_project("shop")
    var model = Model {
      work: List.filled_by(3, _ => Deliverable { id: job.add_deliverable("Feature") }),
    }

    var seen = List<(Text, Text)>()
    for step in steps {
      model.take_step(job, step)
      model.compare(job, edit seen)
    }

    for at, totals in model.ended_weeks { expect_breakdown(job.costs_of_week(7 * at + 1), totals) }
  })
}

// With fewer steps, little would happen on each side of the closing.
type Half = List<Step> where 12 <= it.size <= 24

test "the reports agree with a plain model, and closed weeks never change" (
  before: Half,
  after: Half,
) {
  set_time_limit(5m)
  var steps = before.list()
  steps.extend([:pass_days(6), :close_week(0)])
  steps.extend(after)
  play(steps)
}

// Among all the other steps, one entry would seldom be moved on both sides of several closings.
data Round { days: Small, week: Small, moves: [(Small, Work); 3], logged: Work, voided: Small? }
type Rounds = List<Round> where 3 <= it.size <= 5

test "so they do when a few entries are moved again and again, as weeks close" (rounds: Rounds) {
  set_time_limit(5m)
  var steps: List<Step> = [
    :agree(Wish { work: 0, hundreds: 5, starts_in: 5, days: 1 }),
    :deliver(0),
  ]
  for round in rounds {
    steps.extend([:log(round.logged, round.days), :pass_days(round.days), :close_week(round.week)])
    for (pick, to) in round.moves { steps.push(:move(pick, to)) }
    if round.voided is some(pick) { steps.push(:void(pick)) }
  }

  play(steps)
}

// Nor would a change often meet submitted work, and leave its budget as it was.
data Review { wish: Wish, submitted: Work, is_approved: Bool }
type Reviews = List<Review> where 4 <= it.size <= 8

test "so they do when work is submitted while its terms keep changing" (reviews: Reviews) {
  set_time_limit(5m)
  var steps = List<Step>()
  for work in 0..3 {
    steps.push(:agree(Wish { work, hundreds: 1, starts_in: 5, days: 1 }))
  }

  for review in reviews {
    steps.push(:propose(Wish { ..review.wish, hundreds: review.wish.hundreds % 3 }))
    steps.push(:submit(review.submitted))
    steps.push(if review.is_approved { :approve } else { :reject })
  }

  for work in 0..3 { steps.push(:accept(work)) }
  play(steps)
}
