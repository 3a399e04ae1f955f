// Short ways to write plans in tests.
import time { Date }
import ./plan { Item, Plan, Terms }
import ./values { Budget }

// Counts from Monday 2027-03-01, which is day 1.
pub fn march(day: Int) -> Date {
  Date { year: 2027, month: 3, day: 1 }.plus_days(day - 1) else panic("the day is near 2027")
}

pub fn terms(budget: Budget, starts: Int, due: Int) -> Terms {
  Terms { budget, starts_on: march(starts), due_on: march(due) }
}

pub fn accepted(budget: Budget, starts: Int, due: Int) -> Item {
  Item { terms: terms(budget, starts, due), accepted_on: march(due) }
}

pub fn open(budget: Budget, starts: Int, due: Int) -> Item {
  Item { terms: terms(budget, starts, due), accepted_on: none }
}

pub fn on_day(day: Int, items: [Item]) -> Plan { Plan { day: march(day), items: copy items } }
