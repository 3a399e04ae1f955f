// Which weeks a project's report lists, which of them are closed, and the day that each is as of.
import json { Json }
import time { Date }
import ./calendar
import ./methods { Method }

// A week is named by its Monday. Those before `first_open_week` are closed.
pub data Timeline {
  first_week: Date,
  methods: methods.FirstWeeks,
  first_open_week: Date,
  today: Date,
} where @methods.are_in_order(@first_open_week)

pub data Week<T> { week: Date, is_closed: Bool, totals: T }
pub Week<T: Json> is Json

pub data Report<T> { current: T, weeks: List<Week<T>> }
pub Report<T: Json> is Json

// A closed week is over, even if this server's clock is behind that of the one that closed it.
pub fn Timeline.as_of(self) -> Date {
  claim result == time.date_of_epoch_day(current_day(self))

  max(@today, calendar.days_after(@first_open_week, -1))
}

pub fn Timeline.method_on(self, day: Date) -> Method {
  claim result == @methods.method_on(day, @first_open_week)

  @methods.method_on(day, @first_open_week)
}

pub fn report<T: Owned>(timeline: Timeline, totals_on: fn(Date) -> T) -> Report<T> {
  claim lists_weeks(result.weeks, timeline)
  claim every at, week in result.weeks {
    identical(week.totals, totals_on(last_day_of(timeline, at)))
  }

  claim identical(result.current, totals_on(time.date_of_epoch_day(current_day(timeline))))

  today = timeline.as_of()
  weeks = calendar.mondays(timeline.first_week, today).map(week => {
    sunday = calendar.days_after(week, 6)
    Week {
      week,
      is_closed: sunday < timeline.first_open_week,
      totals: totals_on(min(sunday, today)),
    }
  })

  Report { current: totals_on(today), weeks }
}

// ## The same calendar, for claims
// Weeks are numbered from 0. Days are counted from the epoch, so no sum can leave the calendar.

pub spec fn sunday_of(timeline: Timeline, at: Int) -> Int {
  time.epoch_day(timeline.first_week) + 7 * at + 6
}

pub spec fn has_closed(timeline: Timeline, at: Int) -> Bool {
  sunday_of(timeline, at) < time.epoch_day(timeline.first_open_week)
}

pub spec fn current_day(timeline: Timeline) -> Int {
  max(time.epoch_day(timeline.today), time.epoch_day(timeline.first_open_week) - 1)
}

// The day that a week's totals are as of.
pub spec fn last_day_of(timeline: Timeline, at: Int) -> Date {
  time.date_of_epoch_day(min(sunday_of(timeline, at), current_day(timeline)))
}

// Every week that has begun is listed, in order.
pub spec fn lists_weeks<T: Any>(weeks: [Week<T>], timeline: Timeline) -> Bool {
  sunday_of(timeline, weeks.size - 1) >= current_day(timeline)
    and (every at, week in weeks {
      time.epoch_day(week.week) + 6 == sunday_of(timeline, at)
        and time.epoch_day(week.week) <= current_day(timeline)
        and week.is_closed == has_closed(timeline, at)
    })
}
