import keys
import tasks
import server/scenarios
import ./scenes {
  Job, add_person, expect_conflict, give_rate, line, listed, partner, pass_days, start_project,
  test_keys, with_server,
}
import ./shops { cart, cart_hours, login, new_shop, search, stray, with_stray_hours }

with scenarios
with Keys, keys.KeyChecks = test_keys()

fn spent(shop: Job) -> List<Text> { listed(shop.costs(), ["actual_cost"]).sorted() }

fn spent_by_week(shop: Job, monday: Int) -> List<Text> {
  listed(shop.costs_of_week(monday), ["actual_cost"]).sorted()
}

fn hours_of(shop: Job) -> Text { shop.manager.api.get("{shop.path}/hours").body }

test "an entry takes its cost wherever it's moved, until it's voided" {
  with_server(() => {
    shop = with_stray_hours()
    shop.expect_ranked_with(actual_cost: 3500, final_cost: 9000, loss: 3000, overspent: 500)
    expect shop.move(stray, cart).status() == 204
    expect spent(shop) == ["Cart 2500", "Login 1000", "Search 0"]
    shop.expect_ranked_with(actual_cost: 3500, final_cost: 6000, loss: 0, overspent: 0)
    expect shop.figures().json_at("current.earned_value") == "1000.00"

    // It keeps its cost at a new rate, and all else that's listed.
    before = hours_of(shop)
    give_rate(shop.developer, 150)
    expect shop.move_as(shop.developer.api, stray, search).status() == 204
    expect spent(shop) == ["Cart 2000", "Login 1000", "Search 500"]
    entry = `{"id":3,"developer_id":3,"deliverable_id":`
    expect before.contains(entry + "2,")
    expect hours_of(shop) == before.replace(entry + "2,", entry + "3,")
    expect not before.contains("counts_from")

    extras = shop.add_deliverable("Extras")
    expect shop.move_as(partner(), cart_hours, extras).status() == 204
    expect listed(shop.costs(), ["overspent"])[0] == "Extras 2000"
    shop.expect_ranked_with(actual_cost: 3500, final_cost: 8000, loss: 2000, overspent: 2000)
    expect shop.move_as(partner(), cart_hours, cart).status() == 204
    expect spent(shop) == ["Cart 2000", "Login 1000", "Search 500"]
    shop.expect_ranked_with(actual_cost: 3500, final_cost: 6000, loss: 0, overspent: 0)

    for _ in 0..2 {
      expect shop.move(stray, login).status() == 204
      shop.expect_ranked_with(actual_cost: 3500, final_cost: 9000, loss: 3000, overspent: 500)
    }

    expect shop.void(stray).status() == 204
    for id in [cart, login] { expect_conflict(shop.move(stray, id), "already_voided") }

    expect spent(shop) == ["Cart 2000", "Login 1000", "Search 0"]
    shop.expect_ranked_with(actual_cost: 3000, final_cost: 6000, loss: 0, overspent: 0)
  })
}

test "a move reaches back into a week that's over but still open" {
  with_server(() => {
    shop = with_stray_hours()
    pass_days(7)
    expect shop.move(stray, cart).status() == 204
    for at, monday in [1, 8] {
      expect spent_by_week(shop, monday) == ["Cart 2500", "Login 1000", "Search 0"]
      expect shop.figures().json_at("weeks.{at}.totals.forecast.final_cost") == "6000.00"
    }
  })
}

test "each closed week keeps the deliverable that it had, and every open week gets the new one" {
  with_server(() => {
    shop = with_stray_hours()
    pass_days(16)
    expect shop.close_week(1).status() == 204
    closed = (shop.figures().json_at("weeks.0"), shop.costs_of_week(1).body)

    expect shop.move_as(shop.developer.api, stray, search).status() == 204
    expect shop.move(stray, cart).status() == 204
    shop.expect_ranked_with(actual_cost: 3500, final_cost: 6000, loss: 0, overspent: 0)
    expect spent_by_week(shop, 8) == ["Cart 2500", "Login 1000", "Search 0"]
    expect shop.manager.api.get("{shop.path}/hours").text_at("items.{stray - 1}.booked_on")
      == "2027-03-01"

    expect shop.close_week(8).status() == 204 and shop.move(stray, search).status() == 204
    expect spent(shop) == ["Cart 2000", "Login 1000", "Search 500"]
    expect shop.void(stray).status() == 204
    expect spent(shop) == ["Cart 2000", "Login 1000", "Search 0"]

    expect spent_by_week(shop, 8) == ["Cart 2500", "Login 1000", "Search 0"]
    expect (shop.figures().json_at("weeks.0"), shop.costs_of_week(1).body) == closed
  })
}

test "a move leaves estimates as they are" {
  with_server(() => {
    shop = with_stray_hours()
    expect shop.estimate(cart, 3300).status() == 204 and shop.estimate(search, 1800).status() == 204
    expect shop.move(cart_hours, search).status() == 204
    expect listed(shop.costs(), ["estimate", "forecast.final_cost"])
      == ["Login null 1500", "Cart 3300 3300", "Search 1800 2000"]
  })
}

test "whoever may void an entry may move it within its project, and a refusal changes nothing" {
  with_server(() => {
    shop = new_shop()
    id = shop.log(login, day: 1, hours: 24).int_at("id")
    (game, eve) = (start_project("game"), add_person("eve", "developer"))
    level = game.add_deliverable("Level")
    foreign_entry = game.log(level, day: 1, hours: 1).int_at("id")
    expect shop.manager.api.put("{shop.path}/developers/{eve.id}", "").status() == 204
    expect shop.manager.api.delete("{shop.path}/developers/{shop.developer.id}").status() == 204

    expect shop.move(id, cart).status() == 204 and spent(shop) == ["Cart 2400"]
    before = (hours_of(shop), hours_of(game))

    expect shop.move(id, level).status() == 400 and shop.move(id, 99).status() == 400
    expect shop.manager.api.post("{shop.path}/hours/{id}/move", `{}`).status() == 400
    expect shop.move_as(shop.client.api, id, login).status() == 403
    for person in [eve, game.manager, shop.developer] {
      for to in [login, cart] { expect shop.move_as(person.api, id, to).status() == 404 }
    }

    expect shop.move(99, login).status() == 404
    expect shop.move_as(partner(), foreign_entry, login).status() == 404
    expect (hours_of(shop), hours_of(game)) == before and spent(shop) == ["Cart 2400"]
  })
}

test "a move is refused for a missing entry, then for foreign work, then for a voided entry" {
  with_server(() => {
    shop = with_stray_hours()
    foreign = start_project("game").add_deliverable("Level")
    expect shop.void(stray).status() == 204
    expect shop.move(99, foreign).status() == 404
    expect shop.move(stray, foreign).status() == 400
    expect_conflict(shop.move(stray, cart), "already_voided")
  })
}

test "moves that race with each other, a voiding and a closing never lose or double a cost" {
  set_time_limit(5m)
  with_server(() => {
    shop = with_stray_hours()
    pass_days(14)
    expect shop.close_week(1).status() == 204
    (first_week, is_voided) = (shop.costs_of_week(1).body, each(false, true))

    replies = simulate(only: [], () => tasks.map_index(4, at => match at {
      0 => shop.move(stray, cart)
      1 => shop.move_as(shop.developer.api, stray, search)
      2 => if is_voided { shop.void(stray) } else { shop.move(stray, login) }
      else => {
        expect shop.close_week(8).status() == 204
        shop.costs_of_week(8)
      }
    }))

    expect replies[2].status() == 204
    for reply in replies[..2] {
      expect reply.status() == 204 or (is_voided and reply.text_at("code") == "already_voided")
    }

    expect shop.costs_of_week(1).body == first_week
    expect shop.costs_of_week(8).body == replies[3].body
    with_stray_on: [List<Text>; 3] = [
      ["Cart 2000", "Login 1500", "Search 0"],
      ["Cart 2500", "Login 1000", "Search 0"],
      ["Cart 2000", "Login 1000", "Search 500"],
    ]
    without_stray: List<Text> = ["Cart 2000", "Login 1000", "Search 0"]
    entries = shop.manager.api.get("{shop.path}/hours")
    if entries.json_at("items.{stray - 1}.reversed_on") == `"2027-03-08"` {
      expect spent_by_week(shop, 8) == without_stray
    } else {
      expect with_stray_on.has(spent_by_week(shop, 8))
    }

    now_on = entries.int_at("items.{stray - 1}.deliverable_id")
    expect spent(shop) == if is_voided { without_stray } else { with_stray_on[now_on - 1] }
  })
}

test "a move that's sent again counts once, whatever fails" {
  set_time_limit(5m)
  with_server(() => {
    shop = with_stray_hours()
    pass_days(7)
    expect shop.close_week(1).status() == 204
    _ = simulate(() => shop.move(stray, cart))
    expect shop.move(stray, cart).status() == 204
    expect spent_by_week(shop, 1) == ["Cart 2000", "Login 1500", "Search 0"]
    expect spent(shop) == ["Cart 2500", "Login 1000", "Search 0"]
  })
}
