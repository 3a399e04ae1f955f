import keys
import tasks
import server/scenarios
import ./scenes { by_week, give_rate, line, pass_days, start_project, test_keys, with_server }
import ./shops { stray }

with scenarios
with Keys, keys.KeyChecks = test_keys()

test "half the budget is gone with a quarter of the work done, which the client sees without costs" {
  with_server(() => {
    shop = start_project("shop")
    (login, _) = (shop.plan(250, 1, 10), shop.plan(750, 11, 40))
    _ = shop.log(login, day: 1, hours: 6)
    pass_days(19)
    _ = shop.log(login, day: 14, hours: 4)
    shop.deliver(login)

    shown = shop.figures()
    expect by_week(shown, "planned_value") == "175.00 350.00 500.00"
    expect by_week(shown, "earned_value") == "0.00 0.00 250.00"
    expect by_week(shown, "actual_cost") == "300.00 500.00 500.00"

    progress = `{"as_of":"2027-03-20","stage":"under_way","budget":1000.00,"planned_value":500.00,`
      + `"earned_value":250.00,"percent_complete":25.00,"schedule_variance":-250.00,`
      + `"schedule_index":0.50,"due_on":"2027-04-09"`
    expect shown.json_at("current")
      == progress
        + `,"actual_cost":500.00,"cost_variance":-250.00,"cost_index":0.50,"overspent":250.00,`
        + `"forecast":{"final_cost":2000.00,"loss":1000.00,"finish_on":"2027-05-19"}}`
    for person in [shop.client, shop.developer] {
      expect person.api.get("{shop.path}/progress").json_at("current") == progress + `}`
      expect person.api.get("{shop.path}/figures").status() == 403
    }
  })
}

test "hours, submissions and proposals earn nothing, and don't show in the client's report" {
  with_server(() => {
    shop = start_project("shop")
    login = shop.plan(250, 1, 10)
    before = shop.client.api.get("{shop.path}/progress").body
    expect shop.log(login, day: 1, hours: 24).status() == 201
    expect shop.submit(login).status() == 204
    expect shop.propose([line(login, 900, 1, 2)]).status() == 201
    expect shop.client.api.get("{shop.path}/progress").body == before

    shown = shop.figures()
    expect by_week(shown, "earned_value") == "0.00" and by_week(shown, "actual_cost") == "1200.00"
    expect shown.text_at("current.stage") == "too_early_to_judge"
    expect shown.json_at("current.forecast") == "null"
  })
}

test "what's overspent on one deliverable isn't offset by what's left on another" {
  with_server(() => {
    shop = start_project("shop")
    (login, _) = (shop.plan(250, 1, 10), shop.plan(9000, 1, 10))
    mistake = shop.log(login, day: 1, hours: 8).int_at("id")
    pass_days(7)
    _ = shop.log(shop.add_deliverable("Extras"), day: 8, hours: 1)
    pass_days(7)
    expect shop.close_week(8).status() == 204 and shop.void(mistake).status() == 204
    expect by_week(shop.figures(), "overspent") == "150.00 200.00 50.00"
  })
}

test "a new rate costs only the hours that are logged after it" {
  with_server(() => {
    shop = start_project("shop")
    login = shop.add_deliverable("Login")
    _ = shop.log(login, day: 1, hours: 2)
    give_rate(shop.developer, 70)
    _ = shop.log(login, day: 1, hours: 1)
    expect by_week(shop.figures(), "actual_cost") == "170.00"
  })
}

test "a manager closes weeks that are over, and they stay closed" {
  with_server(() => {
    shop = start_project("shop")
    pass_days(20)
    expect shop.close_week(15).text_at("code") == "week_not_over"
    expect shop.close_week(9).status() == 400 and shop.close_week(-6).status() == 404
    outsider = start_project("game").manager
    for (person, status) in [(shop.client, 403), (shop.developer, 403), (outsider, 404)] {
      expect person.api.post("{shop.path}/weeks/2027-03-08/close", "").status() == status
    }

    expect shop.close_week(8).status() == 204 and shop.close_week(1).status() == 204

    shown = shop.figures()
    expect [0, 1, 2].map(at => shown.json_at("weeks.{at}.is_closed")) == ["true", "true", "false"]
  })
}

test "changes, late hours and corrections count in the open week, and not in a closed one" {
  with_server(() => {
    shop = start_project("shop")
    (login, cart) = (shop.plan(250, 1, 5), shop.plan(700, 1, 14))
    mistake = shop.log(login, day: 1, hours: 8).int_at("id")
    shop.deliver(login)
    pass_days(7)
    expect shop.close_week(1).status() == 204
    closed = shop.figures().json_at("weeks.0")

    shop.agree([line(cart, 1400, 1, 3)])
    _ = shop.plan(100, 1, 2)
    shop.deliver(cart)
    expect shop.log(cart, day: 2, hours: 3).status() == 201
    expect shop.void(mistake).status() == 204

    shown = shop.figures()
    expect shown.json_at("weeks.0") == closed
    expect by_week(shown, "budget") == "950.00 1750.00"
    expect by_week(shown, "planned_value") == "600.00 1750.00"
    expect by_week(shown, "earned_value") == "250.00 1650.00"
    expect by_week(shown, "actual_cost") == "400.00 150.00"
  })
}

test "a correction to a closed week counts in the first open one, even if that's over" {
  with_server(() => {
    shop = shops.with_stray_hours()
    pass_days(16)  // It's Wednesday of the third week.
    expect shop.close_week(1).status() == 204
    hours = "{shop.path}/hours"
    expect shop.manager.api.post("{hours}/{stray}/void", "").status() == 204
    expect shop.close_week(8).status() == 204

    expect by_week(shop.figures(), "actual_cost") == "3500.00 3000.00 3000.00"
    expect by_week(shop.figures(), "forecast.loss") == "3000.00 0.00 0.00"
    expect shop.manager.api.get(hours).text_at("items.{stray - 1}.reversed_on") == "2027-03-08"
  })
}

test "so do late hours, for a closed week or for before the first" {
  with_server(() => {
    shop = shops.with_stray_hours()
    pass_days(16)  // It's Wednesday of the third week.
    expect shop.close_week(1).status() == 204
    expect shop.void(stray).status() == 204
    expect shop.log(shops.cart, day: each(3, -3), hours: 4).status() == 201
    expect shop.close_week(8).status() == 204

    expect by_week(shop.figures(), "actual_cost") == "3500.00 3400.00 3400.00"
    expect by_week(shop.figures(), "forecast.loss") == "3000.00 0.00 0.00"
    expect shop.manager.api.get("{shop.path}/hours").text_at("items.3.booked_on") == "2027-03-08"
  })
}

test "writes that race with closing a week are neither lost nor slipped in after it" {
  set_time_limit(5m)
  with_server(() => {
    shop = start_project("shop")
    login = shop.plan(250, 1, 5)
    expect shop.submit(login).status() == 204
    cut = shop.propose([line(login, 100, 1, 5)]).int_at("id")
    pass_days(7)

    replies = simulate(only: [], () => tasks.map_index(4, at => match at {
      0 => shop.log(login, day: 2, hours: 3)
      1 => shop.approve(cut)
      2 => shop.accept(login)
      else => {
        expect shop.close_week(1).status() == 204
        shop.figures()
      }
    }))

    shown = shop.figures()
    expect shown.json_at("weeks.0") == replies[3].json_at("weeks.0")
    expect shown.json_at("current.actual_cost") == "150.00"

    // Whichever of the approval and the acceptance comes first rules out the other.
    expect replies[1..3].map(reply => reply.status()).sorted() == [204, 409]
    is_cut = replies[1].status() == 204
    expect shown.json_at("current.budget") == if is_cut { "100.00" } else { "250.00" }
    expect shown.json_at("current.earned_value") == if is_cut { "0.00" } else { "250.00" }
  })
}

test "estimates that race with the client and with closing a week leave that week as it was" {
  set_time_limit(5m)
  with_server(() => {
    shop = start_project("shop")
    (login, cart) = (shop.plan(250, 1, 5), shop.plan(750, 1, 5))
    expect shop.submit(login).status() == 204 and shop.estimate(cart, 800).status() == 204
    cut = shop.propose([line(cart, 100, 1, 5)]).int_at("id")
    pass_days(7)
    ended = shop.costs_of_week(1).body

    replies = simulate(only: [], () => tasks.map_index(5, at => match at {
      0 => shop.estimate(login, 300)
      1 => shop.estimate(cart, 900)
      2 => shop.approve(cut)
      3 => shop.accept(login)
      else => shop.close_week(1)
    }))

    expect replies[0].status() is 204 | 409 and replies[1..].all(reply => reply.status() == 204)
    expect shop.costs_of_week(1).body == ended

    // Only the cart's new estimate can be left, if it came after the approval.
    expect ["100.00", "900.00"].has(shop.figures().json_at("current.forecast.final_cost"))
  })
}
