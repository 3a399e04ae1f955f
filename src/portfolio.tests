import keys
import server/scenarios { Reply }
import ./scenes { partner, start_project, test_keys, with_server }

with scenarios
with Keys, keys.KeyChecks = test_keys()

// Its budget is 1000, and an hour costs 50.
fn add_project(name: Str, earned: Int, hours: Int) {
  job = start_project(name)
  done = job.plan(earned, 1, 5)
  _ = job.plan(1000 - earned, 6, 20)
  job.deliver(done)
  expect job.log(done, day: 1, hours: hours).status() == 201
}

fn column(reply: Reply, list: Str, field: Str) -> List<Text> {
  List.filled_by(reply.int_at("{list}.size"), at => reply.text_at("{list}.{at}.{field}"))
}

test "the worst loss comes first, and projects that are too early are listed apart" {
  with_server(() => {
    expect partner().get("/portfolio").body == `{"ranked":[],"too_early_to_judge":[]}`
    add_project("thrifty", earned: 500, hours: 5)
    add_project("young", earned: 149, hours: 24)
    add_project("burning", earned: 250, hours: 10)
    add_project("done", earned: 1000, hours: 22)
    add_project("tied", earned: 500, hours: 20)
    empty = start_project("empty")

    shown = partner().get("/portfolio")
    expect column(shown, "ranked", "name") == ["burning", "tied", "done", "thrifty"]
    expect column(shown, "ranked", "forecast_loss") == ["1000.00", "1000.00", "100.00", "-250.00"]
    expect column(shown, "too_early_to_judge", "name") == ["young", "empty"]
    expect shown.json_at("too_early_to_judge.0.figures.forecast") == "null"
    for person in [empty.manager, empty.developer, empty.client] {
      expect person.api.get("/portfolio").status() == 403
    }
  })
}

test "of those too early to judge, the most overspent comes first, and then the oldest" {
  with_server(() => {
    add_project("careful", earned: 100, hours: 1)
    add_project("slipping", earned: 100, hours: 3)
    add_project("burning", earned: 100, hours: 20)
    add_project("tied", earned: 50, hours: 2)
    add_project("exact", earned: 100, hours: 2)
    expect column(partner().get("/portfolio"), "too_early_to_judge", "name")
      == ["burning", "slipping", "tied", "careful", "exact"]
  })
}
