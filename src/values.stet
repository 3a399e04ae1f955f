// The values that requests carry, with their ranges.
import json { Json }
import sql { Row }
import time { Date }
import server/owned

pub const max_deliverables = 500  // for each project

// The reply to a request that adds a row.
pub data Added is Json, Row { id: Int }

// Reads a list's `after` and `limit` from the query string.
pub type Paging = owned.Wanted<100>

pub type Name = Text where not it.is_blank() and it.char_count() <= 100
pub type Remark = Text where not it.is_blank() and it.char_count() <= 2000

// The range catches a mistyped year, and keeps arithmetic on schedules far from overflow.
pub type Day = Date where 2000 <= it.year <= 2199, "must be in the years 2000 to 2199"

// An amount in the agency's one currency.
pub type Money = Decimal(2)

// What an hour of a developer's time costs the agency.
pub type HourlyRate = Money where 0 <= it <= 100_000

pub type Budget = Money where 0 <= it <= 1_000_000_000

pub type EstimatedCost = Money where 0 <= it <= 1_000_000_000
