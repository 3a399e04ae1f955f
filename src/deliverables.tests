import keys
import server/scenarios
import ./scenes { start_project, test_keys, with_server }

with scenarios
with Keys, keys.KeyChecks = test_keys()

test "a manager adds deliverables, which everyone on the project sees" {
  with_server(() => {
    (shop, game) = (start_project("shop"), start_project("game"))
    _ = shop.add_deliverable("Login")
    for person in [shop.developer, shop.client] {
      expect person.api.get("{shop.path}/deliverables").text_at("items.0.name") == "Login"
      expect person.api.post("{shop.path}/deliverables", `{"name":"Cart"}`).status() == 403
    }

    expect game.client.api.get("{game.path}/deliverables").int_at("items.size") == 0
  })
}
