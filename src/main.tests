// Tests that find each route by themselves, including any that's added later.
import keys
import sql
import server/access_test { Customer }
import server/db { Schema }
import server/request_search
import server/scenarios { move_clock }
import server/test_db
import ./scenes { add_person, line, partner, project_body, start_project, test_keys, with_server }

with scenarios
with Keys, keys.KeyChecks = test_keys()

const client_decisions: List<Text> = [
  "/projects/:project/changes/:id/approve",
  "/projects/:project/changes/:id/reject",
  "/projects/:project/deliverables/:id/accept",
  "/projects/:project/deliverables/:id/reject",
]

// Makes a project with work in every state. Its first week is closed, and its second is over.
fn set_up_project(name: Str, leaves_change_pending: Bool) -> Customer {
  job = start_project(name)
  (manager, client) = (job.manager.api, job.client.api)
  work = [1, 2, 3, 4].map(number => job.add_deliverable("{name} feature {number}"))
  job.agree(work.map(id => line(id, 250, 1, 10)))
  _ = job.void(job.log(work[0], day: 1, hours: 2).int_at("id"))
  stray = job.log(work[0], day: 1, hours: 1).int_at("id")
  _ = partner().put(job.path, project_body(name, job.manager, job.client))
  job.deliver(work[0])
  for id in work[2..] { _ = job.estimate(id, 400) }
  _ = job.withdraw_estimate(work[2])
  for id in work[1..3] { _ = job.submit(id) }

  move_clock(24h * 14)
  first_week = manager.get(job.path).text_at("first_week")
  expect manager.post("{job.path}/weeks/{first_week}/close", "").status() == 204
  expect manager.get("{job.path}/weeks/{first_week}/costs").status() == 200
  _ = job.log(work[1], day: 1, hours: 1)
  expect job.move(stray, work[1]).status() == 204
  _ = job.reject_work(work[2], "Too slow")
  raise = [line(work[3], 900, 1, 12)]
  expect job.reject_change(job.propose(raise).int_at("id")).status() == 204
  expect job.withdraw_change(job.propose(raise).int_at("id")).status() == 204
  if leaves_change_pending { _ = job.propose([line(work[3], 300, 1, 12)]) }

  // So that these lists have a second page.
  _ = partner().post("/projects", project_body("{name} again", job.manager, job.client))
  tester = add_person("{name} tester", "developer")
  _ = manager.put("{job.path}/developers/{tester.id}", "")
  for list in ["/projects", "{job.path}/developers"] {
    next = manager.get("{list}?limit=1").text_at("next")
    expect manager.get("{list}?after={next}").status() == 200
  }

  agency = [manager, job.developer.api, partner()]
  Customer {
    people: [manager, job.developer.api, client],
    staff: [partner()],
    staff_only: ["/accounts/*", "/portfolio", "POST /projects", "PUT /projects/:project"],
    never_changes: [
      (agency, "select id from change_request where status = 'approved'"),
      (agency, "select id from deliverable where status = 'accepted'"),
    ],
    leavers: [
      (tester.api, partner().new_request("DELETE", "{job.path}/developers/{tester.id}", "")),
    ],
    refused: [
      (client, "/projects/:project/figures"),
      (client, "/projects/:project/costs"),
      (client, "/projects/:project/weeks/*"),
      (client, "/projects/:project/hours/*"),
      (client, "/projects/:project/developers/*"),
      (client, "POST PUT DELETE /projects/* except {client_decisions.join(" ")}"),
      (manager, "POST /projects/:project/hours"),
      (job.developer.api, "/projects/:project/figures"),
      (job.developer.api, "/projects/:project/costs"),
      (job.developer.api, "/projects/:project/weeks/*"),
      (job.developer.api, "POST PUT DELETE /projects/* except /projects/:project/hours/*"),
    ] + agency.flat_map(person => client_decisions.map(route => (person, route))),
  }
}

// The access test knows a row only by its id. If tables shared ids, it could take one project's own
// deliverable for another's entry, and report a leak.
fn with_distinct_ids(scene: fn()) {
  inserts: List<Sql> = [
    "alter sequence project_id_seq restart with 1001",
    "alter sequence deliverable_id_seq restart with 2001",
    "alter sequence change_request_id_seq restart with 3001",
    "alter sequence time_entry_id_seq restart with 4001",
  ]

  test_db.run(main, database.Migrations.steps, inserts: inserts, scene)
}

test "each route keeps projects apart, and refuses the wrong roles" {
  set_time_limit(10m)

  // A pending change would keep it from trying proposals. It makes its own to decide on.
  access_test.run(
    with_distinct_ids,
    name => set_up_project(name, leaves_change_pending: false),
    read_rows: test_db.rows,
    [
      // The agency has one pool of developers.
      :shared_input("PUT /projects/:project/developers/:id", "id"),
    ],
  )
}

// Each seed takes about 20 seconds.
type FewSeeds = request_search.Seed where it < 16

test "no request panics or breaks one of the database's rules" (seed: FewSeeds) {
  set_time_limit(10m)
  request_search.run(
    with_server,
    seed,
    name => set_up_project(name, leaves_change_pending: true),
    requests: 3000,
  )
}
