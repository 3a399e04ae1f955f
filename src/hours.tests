import keys
import tasks
import server/scenarios
import ./scenes { Job, add_person, entry_body, give_rate, start_project, test_keys, with_server }

with scenarios
with Keys, keys.KeyChecks = test_keys()

expect cost_of(7.5, 80) == 600
expect cost_of(0.25, 33.34) == 8.34

test "an entry must be for real hours, on a day that has come, on this project" {
  with_server(() => {
    shop = start_project("shop")
    login = shop.add_deliverable("Login")
    expect shop.log(login, day: 1, hours: 0).status() == 400
    expect shop.log(login, day: 1, hours: 25).status() == 400
    expect shop.log(login, day: 3, hours: 1).status() == 400
    expect shop.log(start_project("game").add_deliverable("Map"), day: 1, hours: 1).status() == 400
    expect shop.log(login, day: 2, hours: 1).status() == 201
    expect shop.developer.api.get("{shop.path}/hours").text_at("items.0.booked_on") == "2027-03-01"
  })
}

test "developers reach their own entries, the manager all of them, and the client none" {
  with_server(() => {
    shop = start_project("shop")
    (login, hours) = (shop.add_deliverable("Login"), "{shop.path}/hours")
    id = shop.log(login, day: 1, hours: 8).int_at("id")

    eve = add_person("eve", "developer")
    expect shop.manager.api.put("{shop.path}/developers/{eve.id}", "").status() == 204
    expect eve.api.post(hours, entry_body(login, 1, 8)).text_at("code") == "no_rate"
    give_rate(eve, 60)
    expect eve.api.post(hours, entry_body(login, 1, 8)).status() == 201

    expect eve.api.get(hours).int_at("items.size") == 1
    expect shop.manager.api.get(hours).int_at("items.size") == 2
    expect shop.client.api.get(hours).status() == 403
    expect eve.api.post("{hours}/{id}/void", "").status() == 404
    expect shop.manager.api.post("{hours}/{id}/void", "").status() == 204
    expect shop.void(id).text_at("code") == "already_voided"
  })
}

test "a developer's day has 24 hours, even if they log on two projects at once" {
  with_server(() => {
    shop = start_project("shop")
    game = Job { ..start_project("game"), developer: shop.developer }
    expect game.manager.api.put("{game.path}/developers/{game.developer.id}", "").status() == 204

    jobs = [shop, game]
    work = jobs.map(job => job.add_deliverable("Login"))
    replies = tasks.map_index(2, at => jobs[at].log(work[at], day: 1, hours: 13))
    expect replies.map(reply => reply.status()).sorted() == [201, 409]

    // Voided hours don't count.
    won = replies.find_where(reply => reply.status() == 201) else panic("one was saved")
    expect jobs[won].void(replies[won].int_at("id")).status() == 204
    expect jobs[0].log(work[0], day: 1, hours: 24).status() == 201
  })
}

test "a retry doesn't log hours twice, whatever fails" {
  set_time_limit(5m)
  with_server(() => {
    shop = start_project("shop")
    (hours, body) = ("{shop.path}/hours", entry_body(shop.add_deliverable("Login"), 1, 8))
    api = shop.developer.api.with_header("idempotency-key", "monday")
    _ = simulate(() => api.post(hours, body))
    expect api.post(hours, body).status() == 201
    expect api.get(hours).int_at("items.size") == 1
  })
}
