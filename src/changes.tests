import keys
import tasks
import server/scenarios
import ./scenes { Job, expect_conflict, line, partner, start_project, test_keys, with_server }

with scenarios
with Keys, keys.KeyChecks = test_keys()

test "only the project's client approves a change, and only once" {
  with_server(() => {
    (shop, game) = (start_project("shop"), start_project("game"))
    id = shop.propose([line(shop.add_deliverable("Login"), 250, 1, 10)]).int_at("id")
    change = "{shop.path}/changes/{id}"
    for api in [partner(), shop.manager.api, shop.developer.api] {
      expect api.post("{change}/approve", "").status() == 403
    }

    expect game.client.api.post("{change}/approve", "").status() == 404
    expect game.approve(id).status() == 404
    expect shop.approve(id).status() == 204
    expect shop.reject_change(id).text_at("code") == "already_decided"

    shown = shop.client.api.get(change)
    expect shown.text_at("status") == "approved" and shown.text_at("decided_on") == "2027-03-01"
    expect shown.json_at("lines")
      == `[{"deliverable_id":1,"budget":250.00,"starts_on":"2027-03-01","due_on":"2027-03-10"}]`
  })
}

test "a change's lines must make sense" {
  with_server(() => {
    shop = start_project("shop")
    (login, foreign) = (shop.add_deliverable("Login"), start_project("game").add_deliverable("Map"))
    expect shop.propose([]).status() == 400
    expect shop.propose([line(login, -1, 1, 2)]).status() == 400
    expect shop.propose([line(login, 1, 2, 1)]).status() == 400
    expect shop.propose([line(login, 1, 1, 99_000)]).status() == 400
    expect shop.propose([line(login, 1, 1, 2), line(login, 2, 1, 2)]).status() == 400
    expect shop.propose([line(foreign, 1, 1, 2)]).status() == 400
    expect shop.client.api.get("{shop.path}/changes").int_at("items.size") == 0
  })
}

test "a proposal is refused for foreign work, then for accepted work, then for a pending change" {
  with_server(() => {
    shop = start_project("shop")
    (login, cart) = (shop.plan(1000, 1, 5), shop.plan(1000, 1, 5))
    foreign = start_project("game").add_deliverable("Map")
    shop.deliver(login)
    expect shop.propose([line(cart, 2000, 1, 5)]).status() == 201

    expect shop.propose([line(login, 1, 1, 5), line(foreign, 1, 1, 5)]).status() == 400
    expect_conflict(shop.propose([line(login, 1, 1, 5)]), "already_accepted")
    expect_conflict(shop.propose([line(cart, 1, 1, 5)]), "change_pending")
  })
}

test "of proposals or decisions that are made at once, only one stands" {
  with_server(() => {
    shop = start_project("shop")
    login = shop.add_deliverable("Login")
    proposed = tasks.map_index(2, _ => shop.propose([line(login, 250, 1, 10)]).status())
    expect proposed.sorted() == [201, 409]

    id = shop.client.api.get("{shop.path}/changes").int_at("items.0.id")
    decided = tasks.map_index(3, at => match at {
      0 => shop.approve(id).status()
      1 => shop.reject_change(id).status()
      else => shop.withdraw_change(id).status()
    })

    expect decided.sorted() == [204, 409, 409]

    winner = decided.find(204) else panic("one of them won")
    expect shop.client.api.get("{shop.path}/changes/{id}").text_at("status")
      == ["approved", "rejected", "withdrawn"][winner]
    expect shop.propose([line(login, 300, 1, 10)]).status() == 201
  })
}

// Whether main.tests can try this route depends on the requests that it happens to find.
test "only a manager proposes, and that approves and accepts nothing" {
  with_server(() => {
    shop = start_project("shop")
    lines = [line(shop.add_deliverable("Login"), 250, 1, 5)]
    before = shop.client.api.get("{shop.path}/deliverables").body
    for person in [shop.client, shop.developer] {
      expect Job { ..shop, manager: person }.propose(lines).status() == 403
    }

    id = shop.propose(lines).int_at("id")
    expect shop.client.api.get("{shop.path}/changes/{id}").text_at("status") == "pending"
    expect shop.client.api.get("{shop.path}/deliverables").body == before
  })
}

// No change is pending here, so only who asks is wrong.
test "nobody from another project can propose a change" {
  with_server(() => {
    (shop, game) = (start_project("shop"), start_project("game"))
    lines = [line(shop.plan(250, 1, 5), 900, 1, 5)]
    before = shop.manager.api.get("{shop.path}/changes").body
    for person in [game.manager, game.client, game.developer] {
      expect Job { ..shop, manager: person }.propose(lines).status() == 404
      expect shop.manager.api.get("{shop.path}/changes").body == before
    }

    expect shop.propose(lines).status() == 201
  })
}
