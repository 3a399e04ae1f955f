// Days are in UTC, and a week runs from Monday to Sunday.
import time { Date }

pub fn today() -> Date { time.date(Clock.now()) }
