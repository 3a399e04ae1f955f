// Each scene here is played in two worlds that differ only in a secret. An outsider then tries
// every route, including any that's added later, and has to get the same bytes in both.
import keys
import server/scenarios { Reply }
import server/two_worlds
import ./scenes { Job, give_rate, line, partner, pass_days, start_project, test_keys, with_server }

with scenarios
with Keys, keys.KeyChecks = test_keys()

// Returns four deliverables, of which the first is accepted and the next two are with the client.
fn start_work(job: Job) -> List<Int> {
  work = [1, 2, 3, 4].map(number => job.add_deliverable("Feature {number}")).list()
  job.agree(work.map(id => line(id, 250, 1, 10)))
  job.deliver(work[0])
  for id in work[1..3] { expect job.submit(id).status() == 204 }
  work
}

// Takes every deliverable far over its budget, at a new rate and with corrections.
fn overspend(job: Job, work: [Int], rate: Int) -> Reply {
  give_rate(job.developer, rate)
  for id in work { expect job.log(id, day: 1, hours: 5).status() == 201 }
  expect job.move(job.log(work[0], day: 1, hours: 1).int_at("id"), work[3]).status() == 204
  job.void(job.log(work[0], day: 1, hours: 3).int_at("id"))
}

// The client goes on to end two of these, by an approval and by an acceptance.
fn estimate(job: Job, work: [Int]) {
  for id in work[1..] { expect job.estimate(id, 7777).status() == 204 }
  expect job.withdraw_estimate(work[2]).status() == 204
  expect job.estimate(work[2], 8888).status() == 204
}

test "no reply to a client depends on rates, hours, costs or estimates" {
  set_time_limit(10m)
  two_worlds.run(with_server, worlds => {
    shop = start_project("shop")
    work = start_work(shop)
    _ = worlds.secretly(owner: partner(), outsiders: [shop.client.api], () => {
      estimate(shop, work)
      overspend(shop, work, 900)
    })

    // The client decides in each way, and is left with more to decide.
    pass_days(7)
    expect shop.close_week(1).status() == 204
    shop.agree([line(work[3], 300, 1, 12)])
    declined = shop.propose([line(work[3], 900, 1, 12)]).int_at("id")
    expect shop.reject_change(declined).status() == 204
    expect shop.reject_work(work[1], "Too slow").status() == 204
    shop.deliver(work[1])
    expect shop.propose([line(work[3], 400, 1, 12)]).status() == 201
  })
}

test "no reply to a developer depends on rates, costs or estimates" {
  set_time_limit(10m)
  two_worlds.run(with_server, worlds => {
    shop = start_project("shop")
    work = start_work(shop)
    _ = worlds.secretly_either(
      owner: shop.manager.api,
      outsiders: [shop.developer.api],
      () => overspend(shop, work, 1),
      () => {
        estimate(shop, work)
        overspend(shop, work, 900)
      },
    )

    pass_days(7)
    expect shop.close_week(1).status() == 204
    expect shop.log(work[3], day: 1, hours: 1).status() == 201
  })
}
