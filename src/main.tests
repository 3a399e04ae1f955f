// Tests that find each route by themselves, including any that's added later.
import keys
import server/access_test { Customer }
import server/request_search
import server/scenarios
import ./scenes { line, partner, project_body, start_project, test_keys, with_server }

with scenarios
with Keys, keys.KeyChecks = test_keys()

// Makes a project with work in every state.
fn set_up_project(name: Str) -> Customer {
  job = start_project(name)
  (manager, client) = (job.manager.api, job.client.api)
  work = [1, 2, 3, 4].map(number => job.add_deliverable("{name} feature {number}"))
  job.agree(work.map(id => line(id, 250, 1, 10)))
  _ = job.void(job.log(work[0], day: 1, hours: 2).int_at("id"))
  _ = job.log(work[0], day: 1, hours: 1)
  _ = job.propose([line(work[3], 300, 1, 12)])
  _ = partner().put(job.path, project_body(name, job.manager, job.client))
  job.deliver(work[0])
  for id in work[1..3] { _ = job.submit(id) }
  _ = client.post("{job.path}/deliverables/{work[2]}/reject", `{"feedback":"Too slow"}`)

  Customer {
    people: [manager, job.developer.api, client],
    staff: [partner()],
    staff_only: ["/accounts/*", "/portfolio", "POST /projects", "PUT /projects/:project"],
    refused: [
      (client, "/projects/:project/figures"),
      (client, "/projects/:project/hours/*"),
      (client, "/projects/:project/developers/*"),
      (job.developer.api, "/projects/:project/figures"),
      (job.developer.api, "POST PUT DELETE /projects/* except /projects/:project/hours/*"),
    ],
  }
}

test "each route keeps projects apart, and refuses the wrong roles" {
  set_time_limit(10m)
  access_test.run(with_server, set_up_project, [
    // The agency has one pool of developers.
    :shared_input("PUT /projects/:project/developers/:id", "id"),

    // It only works once a week has passed, so weeks.tests tries each kind of caller.
    :untested("/projects/:project/weeks/*"),
  ])
}

// Each seed takes over half a minute.
type FewSeeds = request_search.Seed where it < 8

test "no request panics or breaks one of the database's rules" (seed: FewSeeds) {
  set_time_limit(10m)
  request_search.run(with_server, seed, set_up_project)
}
