// The project that the tests of costs start from. Its developer costs 100 an hour.
import ./scenes { Job, give_rate, line, start_project }

// The deliverables' ids.
pub const login = 1
pub const cart = 2
pub const search = 3

// The entries' ids.
pub const cart_hours = 2
pub const stray = 3

// It has Login and Cart, with no budgets yet.
pub fn new_shop() -> Job {
  shop = start_project("shop")
  give_rate(shop.developer, 100)
  expect ["Login", "Cart"].map(name => shop.add_deliverable(name)) == [login, cart]
  shop
}

pub fn with_two_budgets_of_1000() -> Job {
  shop = new_shop()
  shop.agree([line(login, 1000, 1, 5), line(cart, 1000, 1, 5)])
  shop
}

// Login has cost its 1000 and is accepted. Cart has cost 2000 of 3000, and Search none of 2000.
pub fn on_budget() -> Job {
  shop = new_shop()
  expect shop.add_deliverable("Search") == search
  shop.agree([line(login, 1000, 1, 5), line(cart, 3000, 1, 20), line(search, 2000, 1, 20)])
  _ = shop.log(login, day: 1, hours: 10)
  expect shop.log(cart, day: 0, hours: 20).int_at("id") == cart_hours
  shop.deliver(login)
  shop
}

// The same, but five more hours of Cart's were logged on Login by mistake.
pub fn with_stray_hours() -> Job {
  shop = on_budget()
  expect shop.log(login, day: 1, hours: 5).int_at("id") == stray
  shop
}
