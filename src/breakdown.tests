import keys
import server/scenarios { Reply }
import ./scenes { Job, give_rate, line, partner, pass_days, start_project, test_keys, with_server }

with scenarios
with Keys, keys.KeyChecks = test_keys()

// The deliverables' ids.
const login = 1
const cart = 2
const search = 3

// Returns each deliverable's name, followed by those fields.
fn listed(costs: Reply, fields: [Str]) -> List<Text> {
  List.filled_by(costs.int_at("deliverables.size"), at => {
    values = fields.map(field => costs.json_at("deliverables.{at}.{field}").replace(".00", ""))
    "{costs.text_at("deliverables.{at}.name")} {values.join(" ")}"
  })
}

// Returns the actual cost, final cost, loss and overspent that the figures and the portfolio give.
fn totals(shop: Job) -> Text {
  shown = shop.figures()
  expect partner().get("/portfolio").json_at("ranked.0.figures") == shown.json_at("current")
  ["actual_cost", "forecast.final_cost", "forecast.loss", "overspent"]
    .map(field => shown.json_at("current.{field}").replace(".00", ""))
    .join(" ")
}

fn on_budget() -> Job {
  shop = start_project("shop")
  give_rate(shop.developer, 100)
  expect ["Login", "Cart", "Search"].map(name => shop.add_deliverable(name))
    == [login, cart, search]
  shop.agree([line(login, 1000, 1, 5), line(cart, 3000, 1, 20), line(search, 2000, 1, 20)])
  _ = shop.log(login, day: 1, hours: 10)
  _ = shop.log(cart, day: 0, hours: 20)
  shop.deliver(login)
  shop
}

// Returns the entry for Extras, which has no budget.
fn overspend(shop: Job) -> Int {
  _ = shop.log(login, day: 1, hours: 2)
  _ = shop.log(cart, day: -1, hours: 20)
  shop.log(shop.add_deliverable("Extras"), day: 1, hours: 3).int_at("id")
}

test "money that's spent within an unfinished deliverable's budget is no loss" {
  with_server(() => {
    shop = on_budget()
    _ = shop.add_deliverable("Idea")
    expect listed(shop.costs(), ["forecast.final_cost"])
      == ["Login 1000", "Cart 3000", "Search 2000"]
    expect totals(shop) == "3000 6000 0 0"
  })
}

test "the deliverable with the worst loss comes first" {
  with_server(() => {
    shop = on_budget()
    _ = overspend(shop)
    expect listed(shop.costs(), ["forecast.final_cost", "forecast.loss", "overspent"])
      == ["Cart 4000 1000 1000", "Search 2400 400 0", "Extras 300 300 300", "Login 1200 200 200"]
    expect totals(shop) == "5500 7900 1900 1500"
  })
}

test "each week of the report has a breakdown as of the same day, and no other week does" {
  with_server(() => {
    shop = on_budget()
    pass_days(9)
    expect shop.costs_of_week(1).text_at("as_of") == "2027-03-07"
    expect shop.costs_of_week(8).text_at("as_of") == "2027-03-10"
    expect shop.costs_of_week(8).body == shop.costs().body
    expect [2, 16, 15, -6].map(day => shop.costs_of_week(day).status()) == [400, 400, 404, 404]
    expect partner().get("{shop.path}/weeks/9999-12-27/costs").status() == 404
  })
}

test "only the project's manager and partners see its costs" {
  with_server(() => {
    shop = on_budget()
    outsider = start_project("game").manager
    for (person, status) in [(shop.client, 403), (shop.developer, 403), (outsider, 404)] {
      expect person.api.get("{shop.path}/costs").status() == status
      expect person.api.get("{shop.path}/weeks/2027-03-01/costs").status() == status
    }

    expect partner().get("{shop.path}/costs").body == shop.costs().body
  })
}
