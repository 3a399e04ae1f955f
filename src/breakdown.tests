import keys
import server/scenarios
import ./scenes {
  Job, expect_portfolio_agrees, give_rate, line, listed, partner, pass_days, start_project,
  test_keys, with_server,
}
import ./shops { cart, login, on_budget, search, with_two_budgets_of_1000 }

with scenarios
with Keys, keys.KeyChecks = test_keys()

// Returns the entry for Extras, which has no budget.
fn overspend(shop: Job) -> Int {
  _ = shop.log(login, day: 1, hours: 2)
  _ = shop.log(cart, day: -1, hours: 20)
  shop.log(shop.add_deliverable("Extras"), day: 1, hours: 3).int_at("id")
}

test "money that's spent within an unfinished deliverable's budget is no loss" {
  with_server(() => {
    shop = on_budget()
    _ = shop.add_deliverable("Idea")
    expect listed(shop.costs(), ["forecast.final_cost"])
      == ["Login 1000", "Cart 3000", "Search 2000"]
    shop.expect_ranked_with(actual_cost: 3000, final_cost: 6000, loss: 0, overspent: 0)
  })
}

test "the deliverable with the worst loss comes first" {
  with_server(() => {
    shop = on_budget()
    _ = overspend(shop)
    expect listed(shop.costs(), ["forecast.final_cost", "forecast.loss", "overspent"])
      == ["Cart 4000 1000 1000", "Search 2400 400 0", "Extras 300 300 300", "Login 1200 200 200"]
    shop.expect_ranked_with(actual_cost: 5500, final_cost: 7900, loss: 1900, overspent: 1500)
  })
}

fn seen_by_client(shop: Job) -> List<Text> {
  ["progress", "deliverables"].map(page => shop.client.api.get("{shop.path}/{page}").body)
}

test "an estimate sets the final cost, but never below the cost so far, and the client sees nothing" {
  with_server(() => {
    shop = on_budget()
    _ = overspend(shop)
    seen = seen_by_client(shop)

    expect shop.estimate(cart, 3500).status() == 204 and shop.estimate(search, 1800).status() == 204
    expect listed(shop.costs(), ["estimate", "forecast.final_cost", "forecast.loss"]) == [
      "Cart 3500 4000 1000",
      "Extras null 300 300",
      "Login null 1200 200",
      "Search 1800 1800 -200",
    ]
    shop.expect_ranked_with(actual_cost: 5500, final_cost: 7300, loss: 1300, overspent: 1500)
    expect shop.estimate(cart, 5000).status() == 204
    shop.expect_ranked_with(actual_cost: 5500, final_cost: 8300, loss: 2300, overspent: 1500)
    for _ in 0..2 {
      expect shop.withdraw_estimate(search).status() == 204
      shop.expect_ranked_with(actual_cost: 5500, final_cost: 8900, loss: 2900, overspent: 1500)
    }

    expect seen_by_client(shop) == seen
  })
}

test "an estimate is in range, and for an unaccepted deliverable of this project" {
  with_server(() => {
    shop = on_budget()
    expect shop.estimate(login, 5).status() == 409 and shop.withdraw_estimate(login).status() == 409
    foreign = start_project("game").add_deliverable("Level")
    expect shop.estimate(foreign, 5).status() == 404
    expect shop.withdraw_estimate(foreign).status() == 404
    for body in [`{}`, `{"final_cost":null}`, `{"final_cost":0.001}`] {
      expect partner().put("{shop.path}/deliverables/{cart}/estimate", body).status() == 400
    }

    expect [-1, 1_000_000_001, 1_000_000_000].map(cost => shop.estimate(cart, cost).status())
      == [400, 400, 204]
    expect shop.estimate(shop.add_deliverable("Idea"), 0).status() == 204
    expect listed(shop.costs(), ["estimate"])
      == ["Cart 1000000000", "Login null", "Search null", "Idea 0"]
  })
}

test "an approved change ends an estimate, and a closed week keeps it" {
  with_server(() => {
    shop = on_budget()
    extra_hours = overspend(shop)
    _ = shop.estimate(cart, 5000)
    pass_days(7)
    expect shop.close_week(1).status() == 204
    closed = shop.costs_of_week(1)

    shop.agree([line(cart, 3500, 1, 20)])
    expect listed(shop.costs(), ["estimate", "forecast.final_cost"])[0] == "Cart null 4200"
    shop.expect_ranked_with(actual_cost: 5500, final_cost: 8100, loss: 1600, overspent: 1000)
    expect shop.estimate(cart, 4800).status() == 204
    shop.expect_ranked_with(actual_cost: 5500, final_cost: 8700, loss: 2200, overspent: 1000)
    expect shop.void(extra_hours).status() == 204
    shop.expect_ranked_with(actual_cost: 5200, final_cost: 8400, loss: 1900, overspent: 700)
    expect listed(shop.costs(), ["estimate"]) == ["Cart 4800", "Search null", "Login null"]

    expect shop.figures().json_at("weeks.0.totals.forecast.final_cost") == "8900.00"
    expect shop.costs_of_week(1).body == closed.body
    expect listed(closed, ["budget", "estimate"])
      == ["Cart 3000 5000", "Search 2000 null", "Extras 0 null", "Login 1000 null"]
  })
}

test "on its own day, an estimate ends with an acceptance or an approval that names its work" {
  with_server(() => {
    shop = on_budget()
    declined = shop.propose([line(cart, 1, 1, 20)]).int_at("id")
    _ = shop.estimate(cart, 9000)
    _ = shop.estimate(search, 7000)
    expect shop.reject_change(declined).status() == 204
    expect listed(shop.costs(), ["estimate"]) == ["Cart 9000", "Search 7000", "Login null"]

    shop.agree([line(cart, 3000, 1, 20)])
    expect listed(shop.costs(), ["estimate"]) == ["Search 7000", "Login null", "Cart null"]
    shop.deliver(search)
    expect listed(shop.costs(), ["estimate"]) == ["Login null", "Cart null", "Search null"]
  })
}

test "a finished project costs what it has, and a leftover estimate counts only if work resumes" {
  with_server(() => {
    shop = with_two_budgets_of_1000()
    extras = shop.add_deliverable("Extras")
    expect shop.estimate(extras, 5000).status() == 204
    _ = shop.log(login, day: 1, hours: 10)
    shop.deliver(login)
    shop.expect_ranked_with(actual_cost: 1000, final_cost: 7000, loss: 5000, overspent: 0)

    _ = shop.log(cart, day: 1, hours: 10)
    shop.deliver(cart)
    expect shop.figures().text_at("current.stage") == "finished"
    shop.expect_ranked_with(actual_cost: 2000, final_cost: 2000, loss: 0, overspent: 0)
    expect partner().get("/portfolio").json_at("ranked.0.forecast_loss") == "0.00"
    expect listed(shop.costs(), ["estimate", "forecast.final_cost"])
      == ["Login null 1000", "Cart null 1000", "Extras 5000 0"]

    _ = shop.log(extras, day: 1, hours: 3)
    expect listed(shop.costs(), ["estimate", "forecast.final_cost"])[0] == "Extras 5000 300"
    shop.expect_ranked_with(actual_cost: 2300, final_cost: 2300, loss: 300, overspent: 300)

    pass_days(7)
    shop.agree([line(shop.add_deliverable("Search"), 2000, 8, 20)])
    expect shop.figures().text_at("current.stage") == "under_way"
    shop.expect_ranked_with(actual_cost: 2300, final_cost: 9000, loss: 5000, overspent: 300)
    expect shop.figures().json_at("weeks.0.totals.forecast.final_cost") == "2300.00"
  })
}

test "dropping the last unaccepted work finishes a project, which still bears its cost" {
  with_server(() => {
    shop = with_two_budgets_of_1000()
    _ = shop.log(login, day: 1, hours: 10)
    _ = shop.log(cart, day: 1, hours: 4)
    pass_days(2)
    shop.deliver(login)
    pass_days(7)
    shop.agree([line(cart, 0, 1, 5)])

    expect shop.figures().text_at("current.stage") == "finished"
    expect shop.figures().json_at("current.budget") == "1000.00"
    expect shop.figures().text_at("current.forecast.finish_on") == "2027-03-03"
    shop.expect_ranked_with(actual_cost: 1400, final_cost: 1400, loss: 400, overspent: 400)
    expect listed(shop.costs(), ["forecast.final_cost"]) == ["Cart 400", "Login 1000"]
  })
}

test "more scope can make a project too early to judge again, but not in a closed week" {
  with_server(() => {
    shop = with_two_budgets_of_1000()
    _ = shop.log(login, day: 1, hours: 20)
    shop.deliver(login)
    shop.expect_ranked_with(actual_cost: 2000, final_cost: 4000, loss: 2000, overspent: 1000)
    pass_days(7)
    expect shop.close_week(1).status() == 204
    shop.agree([line(shop.add_deliverable("Search"), 5000, 8, 20)])

    shown = shop.figures()
    expect shown.json_at("current.percent_complete") == "14.28"
    expect shown.text_at("current.stage") == "too_early_to_judge"
    expect shown.json_at("current.forecast") == "null"
    expect shown.json_at("current.overspent") == "1000.00"
    expect_portfolio_agrees(shown)
    expect shown.json_at("weeks.0.totals.forecast.loss") == "2000.00"
  })
}

test "a project that's too early to judge shows its overspending and estimates, but no forecast" {
  with_server(() => {
    _ = start_project("older")
    shop = start_project("shop")
    (_, second) = (shop.plan(10_000, 1, 20), shop.plan(10_000, 1, 20))
    give_rate(shop.developer, 100)
    for back in 0..20 { _ = shop.log(second, day: 1 - back, hours: 24) }
    _ = shop.estimate(second, 60_000)

    expect listed(shop.costs(), ["id", "overspent", "estimate", "forecast"])
      == ["Feature 2 38000 60000 null", "Feature 1 0 null null"]
    shown = partner().get("/portfolio")
    expect shown.text_at("too_early_to_judge.0.name") == "shop"
    expect shown.json_at("too_early_to_judge.0.figures.overspent") == "38000.00"
    expect shown.json_at("too_early_to_judge.0.figures.forecast") == "null"
  })
}

test "each week of the report has a breakdown as of the same day, and no other week does" {
  with_server(() => {
    shop = on_budget()
    pass_days(9)
    expect shop.costs_of_week(1).text_at("as_of") == "2027-03-07"
    expect shop.costs_of_week(8).text_at("as_of") == "2027-03-10"
    expect shop.costs_of_week(8).body == shop.costs().body
    expect [2, 16, 15, -6].map(day => shop.costs_of_week(day).status()) == [400, 400, 404, 404]
    expect partner().get("{shop.path}/weeks/9999-12-27/costs").status() == 404
  })
}

test "only the project's manager and partners see its costs, or estimate them" {
  with_server(() => {
    shop = on_budget()
    estimate = "{shop.path}/deliverables/{cart}/estimate"
    outsider = start_project("game").manager
    for (person, status) in [(shop.client, 403), (shop.developer, 403), (outsider, 404)] {
      expect person.api.get("{shop.path}/costs").status() == status
      expect person.api.get("{shop.path}/weeks/2027-03-01/costs").status() == status
      expect person.api.put(estimate, `{"final_cost":5}`).status() == status
      expect person.api.delete(estimate).status() == status
    }

    expect partner().get("{shop.path}/costs").body == shop.costs().body
    expect partner().put(estimate, `{"final_cost":5}`).status() == 204
    expect partner().delete(estimate).status() == 204
  })
}
