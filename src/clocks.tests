// Copies of the server share a database, but not a clock. Moving the clock back stands for a
// request that reaches a copy whose clock is behind.
import keys
import server/scenarios { move_clock }
import ./scenes {
  Job, expect_portfolio_agrees, line, listed, partner, start_project, test_keys, with_server,
}

with scenarios
with Keys, keys.KeyChecks = test_keys()

test "work that's accepted on a slow clock doesn't earn a budget that was already cut" {
  with_server(() => {
    shop = start_project("shop")
    login = shop.plan(1000, 1, 5)
    move_clock(24h * 7)
    shop.agree([line(login, 100, 1, 5)])

    move_clock(-10h)  // It's still Sunday here.
    shop.deliver(login)

    move_clock(10h)
    expect shop.figures().json_at("weeks.0.totals.earned_value") == "0.00"
    expect shop.figures().json_at("weeks.1.totals.earned_value") == "100.00"
  })
}

test "an entry can be voided on a clock that's behind the one that booked it" {
  with_server(() => {
    shop = start_project("shop")
    move_clock(24h)
    mistake = shop.log(shop.add_deliverable("Login"), day: 2, hours: 8).int_at("id")

    move_clock(-10h)
    expect shop.void(mistake).status() == 204
    expect shop.manager.api.get("{shop.path}/hours").text_at("items.0.reversed_on") == "2027-03-02"
  })
}

test "a clock that's still in a closed week dates its writes in the open one" {
  with_server(() => {
    shop = start_project("shop")
    login = shop.add_deliverable("Login")
    move_clock(24h * 7)
    expect shop.close_week(1).status() == 204
    closed = shop.figures().json_at("weeks.0")

    move_clock(-10h)
    expect shop.log(login, day: 7, hours: 2).status() == 201
    shop.agree([line(login, 250, 1, 5)])
    shop.deliver(login)

    move_clock(10h)
    shown = shop.figures()
    expect shown.json_at("weeks.0") == closed
    expect shown.json_at("current.earned_value") == "250.00"
    expect shown.json_at("current.actual_cost") == "100.00"
  })
}

test "the portfolio counts all of a closed week, on a clock that's still in it" {
  with_server(() => {
    shop = start_project("shop")
    (login, _) = (shop.plan(250, 1, 5), shop.plan(750, 6, 20))
    move_clock(24h * 6)
    expect shop.log(login, day: 7, hours: 10).status() == 201
    shop.deliver(login)
    move_clock(24h)
    expect shop.close_week(1).status() == 204

    move_clock(-48h)
    expect shop.figures().json_at("current.forecast.loss") == "1000.00"
    expect partner().get("/portfolio").int_at("too_early_to_judge.size") == 0
    expect partner().get("/portfolio").json_at("ranked.0.forecast_loss") == "1000.00"
  })
}

test "a clock that's behind counts the costs up to its own day, and not the rest of that week's" {
  with_server(() => {
    shop = start_project("shop")
    login = shop.add_deliverable("Login")
    move_clock(48h)
    for day in 1..=3 { expect shop.log(login, day, hours: 1).status() == 201 }

    move_clock(-24h)
    expect shop.figures().json_at("current.actual_cost") == "100.00"
  })
}

test "an estimate on a slow clock comes after the closing, the approval or the estimate before it" {
  with_server(() => {
    shop = start_project("shop")
    login = shop.plan(1000, 1, 5)
    move_clock(24h * 7)
    match each(0..3) {
      0 => expect shop.close_week(1).status() == 204
      1 => shop.agree([line(login, 100, 1, 5)])
      else => expect shop.estimate(login, 1).status() == 204
    }

    move_clock(-10h)
    expect shop.estimate(login, 700).status() == 204

    move_clock(10h)
    expect shop.costs_of_week(1).json_at("deliverables.0.estimate") == "null"
    expect shop.costs().json_at("deliverables.0.estimate") == "700.00"
  })
}

test "an approval on a slow clock ends an estimate, and its date doesn't give that away" {
  with_server(() => {
    shop = start_project("shop")
    login = shop.plan(1000, 1, 5)
    move_clock(24h)
    expect shop.estimate(login, 700).status() == 204

    move_clock(-10h)
    shop.agree([line(login, 100, 1, 5)])
    expect shop.client.api.get("{shop.path}/changes/2").text_at("decided_on") == "2027-03-01"

    move_clock(10h)
    expect shop.costs().json_at("deliverables.0.estimate") == "null"
  })
}

test "a move on a clock that's still in a closed week leaves that week as it was" {
  with_server(() => {
    shop = start_project("shop")
    (login, cart) = (shop.add_deliverable("Login"), shop.add_deliverable("Cart"))
    stray = shop.log(login, day: 1, hours: 8).int_at("id")
    move_clock(24h * 7)
    expect shop.close_week(1).status() == 204
    closed = shop.costs_of_week(1).body

    move_clock(-10h)
    expect shop.move(stray, cart).status() == 204 and shop.costs().body == closed

    move_clock(10h)
    expect shop.costs_of_week(1).body == closed
    expect listed(shop.costs(), ["actual_cost"]) == ["Cart 400"]
  })
}

// ## Any writes, on any clocks

type Work = Int where 0 <= it < 2
type Day = Int where -2 <= it <= 24
type Hundreds = Int where 1 <= it <= 9

type Write =
  | agree(Work, Hundreds)
  | withdraw(Work)
  | deliver(Work)
  | estimate(Work, Hundreds)
  | log
  | void
  | move(Work)
  | close_last_week

// `today` is what the server's clock says, numbered as for `march`.
data Step { today: Day, write: Write }
type Steps = List<Step> where 12 <= it.size <= 24

data Deliverable { id: Int, budget: Int, is_accepted: Bool = false, estimate: Int? = none }
data Done { work: List<Deliverable>, entries: List<Int> = [], today: Int = 1 }

fn Done.set_clock(edit self, today: Int) {
  move_clock(24h * (today - @today))
  @today = today
}

// It only sends writes that are allowed, so each has to succeed.
fn Done.send(edit self, job: Job, write: Write) {
  match write {
    :agree(at, hundreds) => if not @work[at].is_accepted {
      @work[at].budget = 100 * hundreds
      @work[at].estimate = none
      job.agree([line(@work[at].id, @work[at].budget, 1, 20)])
    }
    :withdraw(at) => if not @work[at].is_accepted {
      id = job.propose([line(@work[at].id, 1, 1, 20)]).int_at("id")
      expect job.withdraw_change(id).status() == 204
    }
    :deliver(at) => if not @work[at].is_accepted {
      job.deliver(@work[at].id)
      @work[at].is_accepted = true
      @work[at].estimate = none
    }
    :estimate(at, hundreds) => if not @work[at].is_accepted {
      expect job.estimate(@work[at].id, 100 * hundreds).status() == 204
      @work[at].estimate = 100 * hundreds
    }
    :log => @entries.push(job.log(@work[0].id, @today, hours: 1).int_at("id"))
    :void => if @entries.pop() is some(id) { expect job.void(id).status() == 204 }
    :move(at) => for id in @entries { expect job.move(id, @work[at].id).status() == 204 }
    :close_last_week => if @today > 7 {
      expect job.close_week((@today - 8) / 7 * 7 + 1).status() == 204
    }
  }
}

// In every week, each deliverable has earned nothing, or the budget that it was accepted at.
fn Done.expect_only_accepted_budgets(self, job: Job) {
  earned = @work.map(each => if each.is_accepted { each.budget } else { 0 })
  possible = [0, earned[0], earned[1], earned.sum()].map(amount => "{amount}.00")
  shown = job.figures()
  for at in 0..shown.int_at("weeks.size") {
    expect possible.has(shown.json_at("weeks.{at}.totals.earned_value"))
  }
}

test "whatever the clocks say, every write counts, and work earns what it was accepted at" (
  steps: Steps,
) {
  set_time_limit(5m)
  with_server(() => {
    job = start_project("shop")
    var done = Done {
      work: [1000, 3000].map(budget => Deliverable { id: job.plan(budget, 1, 20), budget }),
    }

    for step in steps {
      done.set_clock(step.today)
      done.send(job, step.write)
      done.expect_only_accepted_budgets(job)
      expect_portfolio_agrees(job.figures())
    }

    done.set_clock(24)
    done.expect_only_accepted_budgets(job)
    shown = job.figures()
    earned = done.work.filter(each => each.is_accepted).sum(each => each.budget)
    expect shown.json_at("current.budget") == "{done.work.sum(each => each.budget)}.00"
    expect shown.json_at("current.earned_value") == "{earned}.00"
    expect shown.json_at("current.actual_cost") == "{50 * done.entries.size}.00"

    costs = job.costs()
    for at in 0..2 {
      sent = done.work[costs.int_at("deliverables.{at}.id") - 1].estimate
      expect costs.json_at("deliverables.{at}.estimate").replace(".00", "").to_int() == sent
    }
  })
}
