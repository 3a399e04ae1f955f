// Helpers for tests that run the real server beside an empty database, on a simulated network and
// clock. Each scene starts on Monday 2027-03-01.
import json
import keys { FakeKeys }
import sql
import time { Date }
import server/db { Schema }
import server/scenarios { Reply, TestClient, as_user, kill, start, wait }
import server/test_db
import ./database
import ./main
import ./samples { march }

const admin_token: Str = "the admin's token for tests"

// The test database accepts any client, so its password is empty.
pub fn test_keys() -> FakeKeys {
  FakeKeys.with_keys([("DATABASE_URL", "".bytes), ("ADMIN_TOKEN", admin_token.bytes)])
}

pub fn with_server(scene: fn()) { test_db.run(main.main, database.Migrations.steps, scene) }

pub fn with_token(name: Str, token: Str) -> TestClient {
  as_user(name).with_header("authorization", "Bearer {token}")
}

pub fn partner() -> TestClient { with_token("admin", admin_token) }

pub fn expect_conflict(reply: Reply, code: Str) {
  expect reply.status() == 409 and reply.text_at("code") == code
}

pub data Person { id: Int, api: TestClient }

pub fn add_person(name: Str, role: Str) -> Person {
  body = json.object().put("name", name).put("role", role).finish()
  sign_in(name, partner().post("/accounts", body).int_at("id"))
}

// Gives the account a new token.
pub fn sign_in(name: Str, id: Int) -> Person {
  Person { id, api: with_token(name, partner().post("/accounts/{id}/token", "").text_at("token")) }
}

pub fn give_rate(developer: Person, hourly_rate: Int) {
  body = json.object().put("hourly_rate", hourly_rate).finish()
  expect partner().put("/accounts/{developer.id}/rate", body).status() == 204
}

// A project, with people of its own.
pub data Job { path: Text, manager: Person, developer: Person, client: Person }

pub fn project_body(name: Str, manager: Person, client: Person) -> Text {
  json.object().put("name", name).put("manager_id", manager.id).put("client_id", client.id).finish()
}

// Its developer costs 50 an hour.
pub fn start_project(name: Str) -> Job {
  manager = add_person("{name} manager", "manager")
  developer = add_person("{name} developer", "developer")
  client = add_person("{name} client", "client")
  give_rate(developer, 50)

  id = partner().post("/projects", project_body(name, manager, client)).int_at("id")
  expect manager.api.put("/projects/{id}/developers/{developer.id}", "").status() == 204
  Job { path: "/projects/{id}", manager, developer, client }
}

pub fn Job.add_deliverable(self, name: Str) -> Int {
  @manager.api.post("{@path}/deliverables", json.object().put("name", name).finish()).int_at("id")
}

pub data SentLine is json.Json { deliverable_id: Int, budget: Int, starts_on: Date, due_on: Date }

pub fn line(deliverable_id: Int, budget: Int, starts: Int, due: Int) -> SentLine {
  SentLine { deliverable_id, budget, starts_on: march(starts), due_on: march(due) }
}

pub fn Job.propose(self, lines: [SentLine]) -> Reply {
  body = json.object().put("reason", "As agreed").put("lines", lines).finish()
  @manager.api.post("{@path}/changes", body)
}

pub fn Job.approve(self, change_id: Int) -> Reply {
  @client.api.post("{@path}/changes/{change_id}/approve", "")
}

pub fn Job.reject_change(self, change_id: Int) -> Reply {
  @client.api.post("{@path}/changes/{change_id}/reject", "")
}

pub fn Job.withdraw_change(self, change_id: Int) -> Reply {
  @manager.api.post("{@path}/changes/{change_id}/withdraw", "")
}

pub fn Job.agree(self, lines: [SentLine]) {
  expect @approve(@propose(lines).int_at("id")).status() == 204
}

// Adds a deliverable with approved terms, and returns its id.
pub fn Job.plan(self, budget: Int, starts: Int, due: Int) -> Int {
  id = @add_deliverable("Feature")
  @agree([line(id, budget, starts, due)])
  id
}

pub fn Job.submit(self, id: Int) -> Reply {
  @manager.api.post("{@path}/deliverables/{id}/submit", "")
}

pub fn Job.accept(self, id: Int) -> Reply {
  @client.api.post("{@path}/deliverables/{id}/accept", "")
}

pub fn Job.reject_work(self, id: Int, feedback: Str) -> Reply {
  body = json.object().put("feedback", feedback).finish()
  @client.api.post("{@path}/deliverables/{id}/reject", body)
}

pub fn Job.deliver(self, id: Int) {
  expect @submit(id).status() == 204 and @accept(id).status() == 204
}

pub fn entry_body(deliverable_id: Int, day: Int, hours: Int) -> Text {
  json.object()
    .put("deliverable_id", deliverable_id)
    .put("worked_on", march(day))
    .put("hours", hours)
    .finish()
}

pub fn Job.log(self, deliverable_id: Int, day: Int, hours: Int) -> Reply {
  @developer.api.post("{@path}/hours", entry_body(deliverable_id, day, hours))
}

pub fn Job.void(self, entry_id: Int) -> Reply {
  @developer.api.post("{@path}/hours/{entry_id}/void", "")
}

pub fn Job.move_as(self, api: TestClient, entry_id: Int, deliverable_id: Int) -> Reply {
  body = json.object().put("deliverable_id", deliverable_id).finish()
  api.post("{@path}/hours/{entry_id}/move", body)
}

pub fn Job.move(self, entry_id: Int, deliverable_id: Int) -> Reply {
  @move_as(@manager.api, entry_id, deliverable_id)
}

pub fn Job.figures(self) -> Reply { @manager.api.get("{@path}/figures") }

pub fn Job.costs(self) -> Reply { @manager.api.get("{@path}/costs") }

pub fn Job.costs_of_week(self, monday: Int) -> Reply {
  @manager.api.get("{@path}/weeks/{march(monday)}/costs")
}

// Returns each deliverable's name, followed by those fields.
pub fn listed(costs: Reply, fields: [Str]) -> List<Text> {
  List.filled_by(costs.int_at("deliverables.size"), at => {
    values = fields.map(field => costs.json_at("deliverables.{at}.{field}").replace(".00", ""))
    "{costs.text_at("deliverables.{at}.name")} {values.join(" ")}"
  })
}

// Returns one figure for each week.
pub fn by_week(report: Reply, figure: Str) -> Text {
  List
    .filled_by(report.int_at("weeks.size"), at => report.json_at("weeks.{at}.totals.{figure}"))
    .join(" ")
}

// Takes the report of the scene's only project.
pub fn expect_portfolio_agrees(figures: Reply) {
  list = if figures.json_at("current.forecast") == "null" { "too_early_to_judge" } else { "ranked" }
  expect partner().get("/portfolio").json_at("{list}.0.figures") == figures.json_at("current")
}

// Checks today's amounts, both in the project's figures and in the portfolio.
pub fn Job.expect_ranked_with(self, actual_cost: Int, final_cost: Int, loss: Int, overspent: Int) {
  shown = @figures()
  expect shown.json_at("current.actual_cost") == "{actual_cost}.00"
  expect shown.json_at("current.forecast.final_cost") == "{final_cost}.00"
  expect shown.json_at("current.forecast.loss") == "{loss}.00"
  expect shown.json_at("current.overspent") == "{overspent}.00"
  expect_portfolio_agrees(shown)
}

pub fn Job.estimate(self, id: Int, final_cost: Int) -> Reply {
  body = json.object().put("final_cost", final_cost).finish()
  @manager.api.put("{@path}/deliverables/{id}/estimate", body)
}

pub fn Job.withdraw_estimate(self, id: Int) -> Reply {
  @manager.api.delete("{@path}/deliverables/{id}/estimate")
}

// Time passes quickest while the server is off.
pub fn pass_days(days: Int) {
  kill()
  wait(24h * days)
  start([])
}

pub fn Job.close_week(self, monday: Int) -> Reply {
  @manager.api.post("{@path}/weeks/{march(monday)}/close", "")
}

// Sends a write that no route would.
pub fn send(statement: sql.Statement) {
  with db.Pool = db.new_pool(), db.Db = test_db.of_scene() {
    db.transaction(tx => tx.must_change(statement))
  }
}

pub fn expect_stopped_by(rule: Str, statement: sql.Statement) {
  send(statement) catch e {
    expect "{e}".contains(rule)
    return
  }

  panic("the database allowed the write")
}
