import keys
import server/scenarios
import ./scenes {
  add_person, entry_body, expect_conflict, partner, project_body, start_project, test_keys,
  with_server,
}

with scenarios
with Keys, keys.KeyChecks = test_keys()

test "people see only the projects that they're on, and partners see all" {
  with_server(() => {
    (shop, game) = (start_project("shop"), start_project("game"))
    expect partner().get("/projects").int_at("items.size") == 2
    for person in [shop.manager, shop.developer, shop.client] {
      expect person.api.get("/projects").int_at("items.size") == 1
      expect person.api.get(shop.path).text_at("name") == "shop"
      expect person.api.get(game.path).status() == 404
    }
  })
}

test "only a partner adds a project, and its people must have the right roles" {
  with_server(() => {
    (mia, cal) = (add_person("mia", "manager"), add_person("cal", "client"))
    expect mia.api.post("/projects", project_body("shop", mia, cal)).status() == 403
    expect partner().post("/projects", project_body("shop", cal, cal)).status() == 400
    expect partner().post("/projects", project_body("shop", mia, mia)).status() == 400
  })
}

test "people who are taken off a project lose it" {
  with_server(() => {
    shop = start_project("shop")
    team = "{shop.path}/developers"
    expect shop.manager.api.get(team).json_at("items") == `[{"id":3,"name":"shop developer"}]`
    expect shop.client.api.get(team).status() == 403
    expect shop.manager.api.delete("{team}/{shop.developer.id}").status() == 204
    expect shop.manager.api.get(team).int_at("items.size") == 0
    expect shop.manager.api.put("{team}/{shop.client.id}", "").status() == 404

    (mia, cal) = (add_person("mia", "manager"), add_person("cal", "client"))
    expect partner().put(shop.path, project_body("shop", mia, cal)).status() == 204
    expect mia.api.get(shop.path).status() == 200
    for person in [shop.manager, shop.developer, shop.client] {
      expect person.api.get(shop.path).status() == 404
    }
  })
}

test "a manager can't replace a project's details, or learn that way whether it exists" {
  with_server(() => {
    (shop, mia) = (start_project("shop"), add_person("mia", "manager"))
    for path in [shop.path, "/projects/99"] {
      expect mia.api.get(path).status() == 404
      expect mia.api.put(path, project_body("shop", mia, shop.client)).status() == 403
    }
  })
}

test "someone who repeats a write after leaving the project is only told that it was done" {
  with_server(() => {
    shop = start_project("shop")
    (hours, body) = ("{shop.path}/hours", entry_body(shop.add_deliverable("Login"), 1, 1))
    with_key = shop.developer.api.with_header("idempotency-key", "monday")
    expect with_key.post(hours, body).status() == 201
    expect shop.manager.api.delete("{shop.path}/developers/{shop.developer.id}").status() == 204

    expect_conflict(with_key.post(hours, body), "already_done")
    expect shop.developer.api.post(hours, body).status() == 404
    expect shop.manager.api.get(hours).int_at("items.size") == 1
  })
}
