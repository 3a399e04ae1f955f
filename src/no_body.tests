import keys
import server/scenarios
import server/test_db
import ./scenes { line, pass_days, start_project, test_keys, with_server }

with scenarios
with Keys, keys.KeyChecks = test_keys()

test "a write that takes no body refuses one that asks for less, or for more" {
  with_server(() => {
    (shop, game) = (start_project("shop"), start_project("game"))
    (login, cart) = (shop.plan(1000, 1, 5), shop.plan(1000, 1, 5))
    entry = shop.log(login, day: 1, hours: 8).int_at("id")
    change = shop.propose([line(cart, 9000, 1, 5)]).int_at("id")
    expect shop.submit(login).status() == 204 and shop.estimate(cart, 5000).status() == 204
    pass_days(7)

    accept = "{shop.path}/deliverables/{login}/accept"
    expect game.client.api.post(accept, `{"percent": 50}`).status() == 404
    for (person, method, path, body) in [
      (shop.client, "POST", accept, `{"percent": 50}`),
      (shop.developer, "POST", "{shop.path}/hours/{entry}/void", `{"hours": 0.5}`),
      (shop.client, "POST", "{shop.path}/changes/{change}/reject", `{"feedback": "Too dear"}`),
      (shop.manager, "DELETE", "{shop.path}/deliverables/{cart}/estimate", `{"final_cost": 1}`),
      (shop.manager, "POST", "{shop.path}/weeks/2027-03-01/close", "yes"),
    ] {
      before = test_db.read_rows()
      expect person.api.call(method, path, body).status() == 400
      expect test_db.read_rows() == before
      expect person.api.call(method, path, `{}`).status() == 204
      expect test_db.read_rows() != before
    }
  })
}
