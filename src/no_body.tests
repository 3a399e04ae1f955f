import keys
import server/scenarios { BodyType, fill_in_path, served_routes }
import server/test_db
import ./scenes { line, partner, pass_days, start_project, test_keys, with_server }

with scenarios
with Keys, keys.KeyChecks = test_keys()

fn all_rows() -> List<List<Text?>> {
  test_db.rows("select schema_to_xml('public', true, false, '')")
}

test "a write that takes no body refuses one that asks for less, or for more" {
  with_server(() => {
    (shop, game) = (start_project("shop"), start_project("game"))
    (login, cart) = (shop.plan(1000, 1, 5), shop.plan(1000, 1, 5))
    entry = shop.log(login, day: 1, hours: 8).int_at("id")
    change = shop.propose([line(cart, 9000, 1, 5)]).int_at("id")
    expect shop.submit(login).status() == 204 and shop.estimate(cart, 5000).status() == 204
    pass_days(7)

    accept = "{shop.path}/deliverables/{login}/accept"
    expect game.client.api.post(accept, `{"percent": 50}`).status() == 404
    for (person, method, path, body) in [
      (shop.client, "POST", accept, `{"percent": 50}`),
      (shop.developer, "POST", "{shop.path}/hours/{entry}/void", `{"hours": 0.5}`),
      (shop.client, "POST", "{shop.path}/changes/{change}/reject", `{"feedback": "Too dear"}`),
      (shop.manager, "DELETE", "{shop.path}/deliverables/{cart}/estimate", `{"final_cost": 1}`),
      (shop.manager, "POST", "{shop.path}/weeks/2027-03-01/close", "yes"),
    ] {
      before = all_rows()
      expect person.api.call(method, path, body).status() == 400
      expect all_rows() == before
      expect person.api.call(method, path, `{}`).status() == 204
      expect all_rows() != before
    }
  })
}

const unwanted_bodies: List<Text> = [
  `{"percent":50}`,
  `{"":null}`,
  `{}{}`,
  "[]",
  "null",
  "yes",
  " ",
]

// It finds the routes by itself, including any that's added later.
test "every write refuses a body that it doesn't know, unless it refuses the caller" {
  set_time_limit(5m)
  with_server(() => {
    // The shop, its submitted work, its entry and its approved change each have the id 1.
    (shop, game) = (start_project("shop"), start_project("game"))
    login = shop.plan(1000, 1, 5)
    expect shop.log(login, day: 1, hours: 8).status() == 201 and shop.submit(login).status() == 204
    pass_days(7)

    callers = [game.client.api, shop.client.api, shop.developer.api, shop.manager.api, partner()]
    for (method, pattern) in served_routes() {
      if method == "GET" { continue }

      path = fill_in_path(pattern.replace(":week", "2027-03-01"), ["1"])[0]
      for api in callers {
        before = all_rows()
        statuses = unwanted_bodies.map(body => api.call(method, path, body).status())
        expect (pattern, all_rows() == before) == (pattern, true)

        plain = api.call(method, path, "").status()
        expected = if plain == 403 or api.name == game.client.api.name { plain } else { 400 }
        expect (pattern, Set.of(statuses).keys()) == (pattern, [expected])
      }
    }
  })
}

test "an empty body or an empty object is no body, whatever its content type" {
  with_server(() => {
    shop = start_project("shop")
    path = "{shop.path}/developers/{shop.developer.id}"
    for body_type in [BodyType.json, :form, :text, :bytes] {
      statuses =
        ["", `{}`, " \{\n}\n", "a=1"].map(body => partner().put(path, body, body_type).status())
      expect statuses == [204, 204, 204, 400]
    }
  })
}
