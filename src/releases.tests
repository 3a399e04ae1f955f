// Each test here starts this build on a database that an older release left.
import keys
import sql
import server/scenarios
import server/test_db
import ./database { Release }
import ./main
import ./scenes { by_week, expect_stopped_by, listed, partner, pass_days, test_keys, with_token }

with scenarios
with Keys, keys.KeyChecks = test_keys()

fn after_upgrade_from(older: Release, inserts: [Sql], scene: fn()) {
  steps = Release.all[..Int(older) + 1].flat_map(release => release.steps())
  test_db.run(main.main, steps, inserts: inserts, scene)
}

// ## Closed weeks
// A release may add figures to a closed week, but never change one. None is stored, so these tests
// hold each forecast's closed weeks to what they showed. Only ever add to what they expect.

// Login has cost its 1000 and is accepted. Cart has cost 2000 of 3000, and Search none of 2000.
// The first week is closed, and the second is over.
const old_rows: List<Sql> = [
  "insert into project values (1, 'Shop', 1, 1, '2027-02-15', '2027-02-15')",
  "insert into deliverable (project_id, name) values (1, 'Login'), (1, 'Cart'), (1, 'Search')",
  "insert into change_request values (1, 1, 'First plan', 'pending', 1, '2027-02-15')",
  """
    insert into change_line values
      (1, 1, 1, 1000, '2027-02-15', '2027-02-21'),
      (1, 1, 2, 3000, '2027-02-22', '2027-03-14'),
      (1, 1, 3, 2000, '2027-03-15', '2027-03-28')
    """,
  "update change_request set status = 'approved', decided_by = 1, decided_on = '2027-02-15'",
  """
    insert into time_entry values
      (1, 1, 1, 1, '2027-02-15', 10, 1000, '2027-02-15'),
      (2, 1, 1, 2, '2027-02-16', 20, 2000, '2027-02-16')
    """,
  """
    update deliverable set status = 'accepted', accepted_by = 1, accepted_on = '2027-02-17'
    where id = 1
    """,
  "update project set first_open_week = '2027-02-22'",
]

const first_week: Text = `{"as_of":"2027-02-21","stage":"under_way","budget":6000.00,`
  + `"planned_value":1000.00,"earned_value":1000.00,"percent_complete":16.66,`
  + `"schedule_variance":0.00,"schedule_index":1.00,"due_on":"2027-03-28","actual_cost":3000.00,`
  + `"cost_variance":-2000.00,"cost_index":0.33,"overspent":0.00,`
  + `"forecast":{"final_cost":18000.00,"loss":12000.00,"finish_on":"2027-03-28"}}`

const second_week: Text = `{"as_of":"2027-02-28","stage":"under_way","budget":6000.00,`
  + `"planned_value":2000.00,"earned_value":1000.00,"percent_complete":16.66,`
  + `"schedule_variance":-1000.00,"schedule_index":0.50,"due_on":"2027-03-28",`
  + `"actual_cost":3000.00,"cost_variance":-2000.00,"cost_index":0.33,"overspent":0.00,`
  + `"forecast":{"final_cost":6000.00,"loss":0.00,"finish_on":"2027-05-09"}}`

fn deliverables(forecasts: [Str]) -> Text {
  `[{"id":1,"name":"Login","budget":1000.00,"earned_value":1000.00,"actual_cost":1000.00,`
    + `"overspent":0.00,"estimate":null,"forecast":`
    + forecasts[0]
    + `},{"id":2,"name":"Cart","budget":3000.00,"earned_value":0.00,"actual_cost":2000.00,`
    + `"overspent":0.00,"estimate":null,"forecast":`
    + forecasts[1]
    + `},{"id":3,"name":"Search","budget":2000.00,"earned_value":0.00,"actual_cost":0.00,`
    + `"overspent":0.00,"estimate":null,"forecast":`
    + forecasts[2]
    + `}]`
}

fn expect_both_weeks() {
  expect partner().get("/projects/1/weeks/2027-02-15/costs").json_at("deliverables")
    == deliverables(["null", "null", "null"])
  expect partner().get("/projects/1/weeks/2027-02-22/costs").json_at("deliverables")
    == deliverables([
      `{"final_cost":1000.00,"loss":0.00}`,
      `{"final_cost":3000.00,"loss":0.00}`,
      `{"final_cost":2000.00,"loss":0.00}`,
    ])

  shown = partner().get("/projects/1/figures")
  expect shown.json_at("weeks.0.totals") == first_week
  expect shown.json_at("weeks.1.totals") == second_week
  expect shown.json_at("current.forecast.final_cost") == "6000.00"
}

test "a week that an older build closed keeps its forecast, and later weeks get the new one" {
  after_upgrade_from(:clocks_and_admin_token, old_rows, () => {
    expect_both_weeks()
    for week in ["2027-02-15", "2027-02-22", "2027-03-01"] {
      expect partner().post("/projects/1/weeks/{week}/close", "").status() == 204
      pass_days(7)  // This restarts the server.
      expect_both_weeks()
    }

    expect not partner().get("/projects/1").contains("by_deliverable_from")
  })
}

test "weeks that two older builds closed each keep their own forecast" {
  closing: List<Sql> = [
    "update project set first_open_week = '2027-03-01', by_deliverable_from = '2027-02-22'",
  ]

  after_upgrade_from(:moving_hours, old_rows + closing, () => {
    expect_both_weeks()
    pass_days(7)
    expect partner().post("/projects/1/weeks/2027-03-01/close", "").status() == 204
    expect_both_weeks()
  })
}

// Login and Cart have each cost their 1000 and are accepted. Extras has only an estimate of 5000.
// The first week is closed, and the second is over.
const finished_rows: List<Sql> = [
  "insert into project values (1, 'Shop', 1, 1, '2027-02-15', '2027-02-15')",
  "insert into deliverable (project_id, name) values (1, 'Login'), (1, 'Cart'), (1, 'Extras')",
  "insert into change_request values (1, 1, 'First plan', 'pending', 1, '2027-02-15')",
  """
    insert into change_line values
      (1, 1, 1, 1000, '2027-02-15', '2027-02-21'),
      (1, 1, 2, 1000, '2027-02-15', '2027-02-21')
    """,
  "update change_request set status = 'approved', decided_by = 1, decided_on = '2027-02-15'",
  "insert into estimate values (1, 1, 3, 5000, 0, 1, '2027-02-15')",
  """
    insert into time_entry values
      (1, 1, 1, 1, '2027-02-15', 10, 1000, '2027-02-15'),
      (2, 1, 1, 2, '2027-02-16', 10, 1000, '2027-02-16')
    """,
  """
    update deliverable set status = 'accepted', accepted_by = 1, accepted_on = '2027-02-17'
    where id < 3
    """,
  "update project set first_open_week = '2027-02-22', by_deliverable_from = '2027-02-15'",
]

// A week's totals, from after its day to before its forecast.
const finished_totals: Text = `"stage":"finished","budget":2000.00,"planned_value":2000.00,`
  + `"earned_value":2000.00,"percent_complete":100.00,"schedule_variance":0.00,`
  + `"schedule_index":1.00,"due_on":"2027-02-21","actual_cost":2000.00,"cost_variance":0.00,`
  + `"cost_index":1.00,"overspent":0.00,`

fn expect_finished_weeks() {
  shown = partner().get("/projects/1/figures")
  fields = ["budget", "actual_cost", "estimate", "forecast.final_cost", "forecast.loss"]
  expect shown.json_at("weeks.0.totals")
    == `{"as_of":"2027-02-21",`
      + finished_totals
      + `"forecast":{"final_cost":7000.00,"loss":5000.00,"finish_on":"2027-02-17"}}`
  expect listed(partner().get("/projects/1/weeks/2027-02-15/costs"), fields)
    == ["Extras 0 0 5000 5000 5000", "Login 1000 1000 null 1000 0", "Cart 1000 1000 null 1000 0"]

  expect shown.json_at("weeks.1.totals")
    == `{"as_of":"2027-02-28",`
      + finished_totals
      + `"forecast":{"final_cost":2000.00,"loss":0.00,"finish_on":"2027-02-17"}}`
  expect listed(partner().get("/projects/1/weeks/2027-02-22/costs"), fields)
    == ["Login 1000 1000 null 1000 0", "Cart 1000 1000 null 1000 0", "Extras 0 0 5000 0 0"]
  expect shown.json_at("weeks.2.totals.forecast.final_cost") == "2000.00"
}

test "a finished project's leftover estimate counts only in the week that an older build closed" {
  after_upgrade_from(:moving_hours, finished_rows, () => {
    expect_finished_weeks()
    for week in ["2027-02-15", "2027-02-22", "2027-03-01"] {
      expect partner().post("/projects/1/weeks/{week}/close", "").status() == 204
      pass_days(7)
      expect_finished_weeks()
    }

    expect partner().get("/projects/1").body
      == `{"id":1,"name":"Shop","manager_id":1,"client_id":1,"first_week":"2027-02-15",`
        + `"first_open_week":"2027-03-08"}`
  })
}

// ## Submissions and hours

// Login and Cart were submitted at 1000. An older build left them so at 9000 and at nothing. The
// pending change only moves Login's due date.
const submitted_rows: List<Sql> = [
  "insert into account (name, role, token_hash) values ('cal', 'client', sha256('old'))",
  "insert into project values (1, 'Shop', 1, 2, '2027-02-15', '2027-02-15')",
  "insert into deliverable values (1, 1, 'Login', 'submitted'), (2, 1, 'Cart', 'submitted')",
  "insert into change_request values (1, 1, 'First plan', 'pending', 1, '2027-02-15')",
  "insert into change_line select 1, 1, id, 1000, '2027-02-15', '2027-02-21' from deliverable",
  "update change_request set status = 'approved', decided_by = 2, decided_on = '2027-02-15'",
  "insert into change_request values (2, 1, 'New budgets', 'pending', 1, '2027-02-16')",
  """
    insert into change_line values
      (1, 2, 1, 9000, '2027-02-15', '2027-02-21'),
      (1, 2, 2, 0, '2027-02-15', '2027-02-21')
    """,
  """
    update change_request set status = 'approved', decided_by = 2, decided_on = '2027-02-16'
    where id = 2
    """,
  "insert into change_request values (3, 1, 'More time', 'pending', 1, '2027-02-17')",
  "insert into change_line values (1, 3, 1, 9000, '2027-02-15', '2027-03-21')",
]

test "upgrading reopens nothing, and work that was left submitted still needs a budget" {
  after_upgrade_from(:moving_hours, submitted_rows, () => {
    client = with_token("cal", "old")
    expect client.post("/projects/1/changes/3/approve", "").status() == 204
    expect client.post("/projects/1/deliverables/1/accept", "").status() == 204
    expect client.post("/projects/1/deliverables/2/accept", "").text_at("code") == "no_budget"
  })
}

test "a correction and late hours keep the days that an older build gave them" {
  corrections: List<Sql> = [
    "update time_entry set reversed_on = '2027-03-01' where id = 1",
    "insert into time_entry values (3, 1, 1, 1, '2027-02-15', 4, 400, '2027-03-01')",
  ]

  after_upgrade_from(:moving_hours, finished_rows + corrections, () => {
    expect by_week(partner().get("/projects/1/figures"), "actual_cost") == "2000.00 2000.00 1400.00"
    expect partner().post("/projects/1/hours/3/void", "").status() == 204
    expect by_week(partner().get("/projects/1/figures"), "actual_cost") == "2000.00 2000.00 1000.00"
  })
}

// ## Tokens

test "a token that an older build stored for the admin stops working, and no other does" {
  inserts: List<Sql> = [
    "update account set token_hash = sha256('stale') where id = 1",
    "insert into account (name, role, token_hash) values ('pat', 'partner', sha256('current'))",
  ]

  after_upgrade_from(:stricter_decisions, inserts, () => {
    expect with_token("thief", "stale").get("/accounts").status() == 401
    expect with_token("pat", "current").get("/accounts").status() == 200
    expect partner().get("/accounts").status() == 200
  })
}

test "a token from an older build has no issuer, and any later one has to name its own" {
  inserts: List<Sql> = [
    "insert into account (name, role, token_hash) values ('dee', 'developer', sha256('old'))",
  ]

  after_upgrade_from(:moving_hours, inserts, () => {
    expect partner().put("/accounts/2/rate", `{"hourly_rate":80}`).status() == 204
    expect not partner().get("/accounts").contains("token_issued_by")
    expect with_token("dee", "old").get("/projects").status() == 200

    rule = "token_names_its_issuer"
    expect_stopped_by(rule, "update account set token_hash = sha256('new') where id = 2")
    expect partner().post("/accounts/2/token", "").status() == 201
    expect_stopped_by(rule, "update account set token_issued_by = 2 where id = 2")
    expect_stopped_by(rule, "update account set token_hash = null where id = 2")
  })
}
