// Days are in UTC, and a week runs from Monday to Sunday.
import time { Date }

pub fn today() -> Date { time.date(Clock.now()) }

pub fn days_after(day: Date, days: Int) -> Date {
  claim time.epoch_day(result) == time.epoch_day(day) + days

  day.plus_days(days) else panic("projects are far from the calendar's ends")
}

// Counts from `first`, which is a Monday.
pub fn mondays(first: Date, last: Date) -> List<Date> {
  claim every at, week in result { time.epoch_day(week) == time.epoch_day(first) + 7 * at }
  claim every week in result { time.epoch_day(week) <= time.epoch_day(last) }
  claim time.epoch_day(first) + 7 * result.size > time.epoch_day(last)

  count = max(time.days_between(first, last) + 7, 0) / 7
  List.filled_by(count, at => days_after(first, 7 * at))
}

// Returns the day on which a cost or a correction for `day` counts. If that day's week is closed it
// counts from the first open day, so that it's neither lost nor written into a closed week.
pub fn booking_day(day: Date, first_open_week: Date, today: Date) -> Date {
  proved require first_open_week <= today

  claim if day < first_open_week { result == first_open_week } else { result == min(day, today) }
  claim first_open_week <= result <= today

  // No open day is left without a cost or a correction that's for it, or for an earlier day.
  claim every open: Date {
    if open >= first_open_week and open >= day { result <= open }
  }

  min(max(day, first_open_week), today)
}
