import keys
import tasks
import server/scenarios
import ./scenes { Job, expect_conflict, line, partner, start_project, test_keys, with_server }

with scenarios
with Keys, keys.KeyChecks = test_keys()

test "a manager adds deliverables, which everyone on the project sees" {
  with_server(() => {
    (shop, game) = (start_project("shop"), start_project("game"))
    _ = shop.add_deliverable("Login")
    for person in [shop.developer, shop.client] {
      expect person.api.get("{shop.path}/deliverables").text_at("items.0.name") == "Login"
      expect person.api.post("{shop.path}/deliverables", `{"name":"Cart"}`).status() == 403
    }

    expect game.client.api.get("{game.path}/deliverables").int_at("items.size") == 0
  })
}

test "a deliverable shows its last approved terms" {
  with_server(() => {
    shop = start_project("shop")
    login = shop.plan(250, 1, 10)
    shop.agree([line(login, 300, 1, 12)])
    expect shop.propose([line(login, 999, 1, 30)]).status() == 201

    listed = shop.client.api.get("{shop.path}/deliverables")
    expect listed.json_at("items.0.budget") == "300.00"
    expect listed.text_at("items.0.due_on") == "2027-03-12"
  })
}

test "only the client accepts submitted work, or sends it back" {
  with_server(() => {
    shop = start_project("shop")
    login = shop.plan(250, 1, 10)
    path = "{shop.path}/deliverables/{login}"
    expect shop.accept(login).text_at("code") == "not_submitted"
    expect shop.submit(login).status() == 204
    for api in [partner(), shop.manager.api, shop.developer.api] {
      expect api.post("{path}/accept", "").status() == 403
    }

    expect shop.reject_work(login, "Too slow").status() == 204
    expect shop.manager.api.get("{shop.path}/deliverables").text_at("items.0.feedback")
      == "Too slow"
    shop.deliver(login)
    expect shop.accept(login).text_at("code") == "already_accepted"
    expect shop.reject_work(login, "Oops").status() == 409
  })
}

test "work with no approved budget can't be submitted or accepted" {
  with_server(() => {
    shop = start_project("shop")
    expect shop.submit(shop.add_deliverable("Cart")).text_at("code") == "no_budget"

    login = shop.plan(250, 1, 10)
    expect shop.submit(login).status() == 204
    shop.agree([line(login, 0, 1, 10)])
    expect shop.accept(login).text_at("code") == "not_submitted"
    expect shop.submit(login).text_at("code") == "no_budget"
  })
}

test "an accepted deliverable's budget can't change, even by an earlier proposal" {
  with_server(() => {
    shop = start_project("shop")
    login = shop.plan(250, 1, 10)
    cut = shop.propose([line(login, 100, 1, 10)]).int_at("id")
    shop.deliver(login)
    expect shop.approve(cut).text_at("code") == "already_accepted"
    expect shop.withdraw_change(cut).status() == 204
    expect shop.propose([line(login, 900, 1, 10)]).text_at("code") == "already_accepted"
  })
}

fn statuses(shop: Job) -> List<Text> {
  listed = shop.client.api.get("{shop.path}/deliverables")
  List.filled_by(listed.int_at("items.size"), at => listed.text_at("items.{at}.status"))
}

test "approving another budget ends a submission, and new dates or a proposal alone don't" {
  with_server(() => {
    shop = start_project("shop")
    (login, cart, search) = (shop.plan(1000, 1, 10), shop.plan(1000, 1, 10), shop.plan(1000, 1, 10))
    _ = shop.submit(login)
    _ = shop.reject_work(login, "Too slow")
    for id in [login, cart, search] { expect shop.submit(id).status() == 204 }

    lines = [line(login, 9000, 1, 10), line(cart, 800, 1, 10), line(search, 1000, 1, 20)]
    for is_rejected in [true, false] {
      id = shop.propose(lines).int_at("id")
      expect statuses(shop) == ["submitted", "submitted", "submitted"]
      ended = if is_rejected { shop.reject_change(id) } else { shop.withdraw_change(id) }
      expect ended.status() == 204
      expect shop.approve(id).text_at("code") == "already_decided"
      expect statuses(shop) == ["submitted", "submitted", "submitted"]
    }

    shop.agree(lines)
    expect statuses(shop) == ["open", "open", "submitted"]
    expect shop.client.api.get("{shop.path}/deliverables").text_at("items.0.feedback") == "Too slow"
    for id in [login, cart] { expect_conflict(shop.accept(id), "not_submitted") }

    expect shop.accept(search).status() == 204
    expect shop.figures().json_at("current.earned_value") == "1000.00"
    shop.deliver(login)
    expect shop.figures().json_at("current.earned_value") == "10000.00"
  })
}

test "an acceptance that races with a new budget earns that only after a new submission" {
  set_time_limit(5m)
  with_server(() => {
    shop = start_project("shop")
    login = shop.plan(1000, 1, 10)
    expect shop.submit(login).status() == 204
    raise = shop.propose([line(login, 9000, 1, 10)]).int_at("id")

    replies = simulate(only: [], () => tasks.map_index(3, at => match at {
      0 => shop.approve(raise)
      1 => shop.submit(login)
      else => shop.accept(login)
    }))

    earned = shop.figures().json_at("current.earned_value")
    expect [
      "[409, 409, 204] accepted 1000.00",
      "[204, 409, 409] open 0.00",
      "[204, 204, 409] submitted 0.00",
      "[204, 204, 204] accepted 9000.00",
    ].has("{replies.map(reply => reply.status())} {statuses(shop)[0]} {earned}")
  })
}

test "an approval that's refused leaves the change pending, and its other work submitted" {
  with_server(() => {
    shop = start_project("shop")
    (login, cart) = (shop.plan(1000, 1, 10), shop.plan(1000, 1, 10))
    for id in [login, cart] { expect shop.submit(id).status() == 204 }
    raise = shop.propose([line(login, 2000, 1, 10), line(cart, 2000, 1, 10)]).int_at("id")
    expect shop.accept(cart).status() == 204

    expect_conflict(shop.approve(raise), "already_accepted")
    expect shop.client.api.get("{shop.path}/changes/{raise}").text_at("status") == "pending"
    expect statuses(shop) == ["submitted", "accepted"]
    expect shop.client.api.get("{shop.path}/deliverables").json_at("items.0.budget") == "1000.00"
    expect shop.accept(login).status() == 204
    expect shop.figures().json_at("current.earned_value") == "2000.00"
  })
}

test "work is submitted once at a time, and keeps the feedback of its last rejection" {
  with_server(() => {
    shop = start_project("shop")
    login = shop.plan(1000, 1, 10)
    for feedback in ["Too slow", "Wrong logo"] {
      expect shop.submit(login).status() == 204
      expect_conflict(shop.submit(login), "already_submitted")
      expect shop.reject_work(login, feedback).status() == 204
    }

    shop.deliver(login)
    expect statuses(shop) == ["accepted"]
    expect shop.client.api.get("{shop.path}/deliverables").text_at("items.0.feedback")
      == "Wrong logo"
  })
}
