// Copies of the server share a database, but not a clock. Moving the clock back stands for a request
// that reaches a copy whose clock is behind.
import keys
import server/scenarios { move_clock }
import ./scenes { line, start_project, test_keys, with_server }

with scenarios
with Keys, keys.KeyChecks = test_keys()

test "work that's accepted on a slow clock doesn't earn a budget that was already cut" {
  with_server(() => {
    shop = start_project("shop")
    login = shop.plan(1000, 1, 5)
    move_clock(24h * 7)
    shop.agree([line(login, 100, 1, 5)])

    move_clock(-10h)  // It's still Sunday here.
    shop.deliver(login)

    move_clock(10h)
    expect shop.figures().json_at("weeks.0.totals.earned_value") == "0.00"
    expect shop.figures().json_at("weeks.1.totals.earned_value") == "100.00"
  })
}

test "an entry can be voided on a clock that's behind the one that booked it" {
  with_server(() => {
    shop = start_project("shop")
    move_clock(24h)
    mistake = shop.log(shop.add_deliverable("Login"), day: 2, hours: 8).int_at("id")

    move_clock(-10h)
    expect shop.void(mistake).status() == 204
    expect shop.manager.api.get("{shop.path}/hours").text_at("items.0.reversed_on") == "2027-03-02"
  })
}

test "a clock that's still in a closed week dates its writes in the open one" {
  with_server(() => {
    shop = start_project("shop")
    login = shop.add_deliverable("Login")
    move_clock(24h * 7)
    expect shop.close_week(1).status() == 204
    closed = shop.figures().json_at("weeks.0")

    move_clock(-10h)
    expect shop.log(login, day: 7, hours: 2).status() == 201
    shop.agree([line(login, 250, 1, 5)])
    shop.deliver(login)

    move_clock(10h)
    shown = shop.figures()
    expect shown.json_at("weeks.0") == closed
    expect shown.json_at("current.earned_value") == "250.00"
    expect shown.json_at("current.actual_cost") == "100.00"
  })
}
