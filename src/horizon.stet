// A family's clock, and the days that its records may be about. Balances are worked out from the
// first of those days, so bounding them keeps a mistyped year from making that a walk through
// centuries.
import json { Json }
import sql { Row }
import time { Date }
import tzdata
import zone { Zone }
import server/db { Tx }
import server/http
import server/row
import ./access { Families }
import ./checks { check_that }
import ./hours { Span }
import ./local_time { Stamp }

const years_back = 5
const years_ahead = 2

pub data Horizon { local: Zone, now: Moment, first_day: Date, last_day: Date }

data FamilyTimes is Row { time_zone: Text, created_at: Moment, now: Moment }

// The time is the database's, so that every copy of the server agrees with its rules.
pub fn Horizon.load(edit tx: Tx, own_family: sql.Rows<Families>) -> Horizon {
  family = row.required(tx.one<FamilyTimes>("select *, now() as now from {own_family}"))
  local = tzdata.load(family.time_zone) else panic("it was checked when the family was added")
  first_day = years_after(local, family.created_at, -years_back)
  last_day = years_after(local, family.now, years_ahead)
  Horizon { local, now: family.now, first_day, last_day }
}

fn years_after(local: Zone, moment: Moment, years: Int) -> Date {
  local.to_local(moment).date.plus_months(12 * years) else panic("the clock is near the present")
}

// Fails with a 400 that names `field`, unless `day` is within the horizon.
pub fn Horizon.check_day(self, field: Literal, day: Date) {
  check_that(day >= @first_day, field, "is over five years before the family joined")
  check_that(day <= @last_day, field, "is over two years ahead")
}

pub fn Horizon.first_minute(self) -> Int { local_time.start_of(@local, @first_day) }

pub fn Horizon.stamp(self, minute: Int) -> Stamp {
  local_time.stamp(@local, local_time.moment_of(minute))
}

pub fn Horizon.whole_day(self, field: Literal, day: Date) -> Span {
  @check_day(field, day)
  Span { start: local_time.start_of(@local, day), end: local_time.end_of(@local, day) }
}

const longest_stay = 24h * 14

// When a visit or a shift is.
pub data Times is Json { starts_at: Stamp, ends_at: Stamp }

// Fails with 400 unless a new visit or shift may have these times. Stored ones may be longer.
pub fn Horizon.check_times(self, times: Times) {
  claim if succeeds {
    0s < times.ends_at.moment - times.starts_at.moment <= 20_160m
  }

  check_that(times.starts_at.moment < times.ends_at.moment, "ends_at", "must be after starts_at")
  @check_day("starts_at", @local.to_local(times.starts_at.moment).date)
  check_that(
    times.ends_at.moment - times.starts_at.moment <= longest_stay,
    "ends_at",
    "must be at most 14 days (20,160 minutes) after starts_at",
  )

  // One that ends at midnight has no minute in the next day.
  @check_day("ends_at", @local.to_local(times.ends_at.moment - 1m).date)
}

// The days that a list is about, including both.
pub data Days is http.Query { from: Date? = none, to: Date? = none }

// Returns the minutes of those days. An end that's left out is the horizon's.
pub fn Horizon.window(self, days: Days) -> Span {
  start = @whole_day("from", days.from else @first_day).start
  end = @whole_day("to", days.to else @last_day).end
  check_that(start < end, "to", "is before from")
  Span { start, end }
}

// Adds the day before `window` and the day after it, if they're within the horizon.
pub fn Horizon.with_days_around(self, window: Span) -> Span {
  from = max(local_time.day_of(@local, window.start - 1), @first_day)
  to = min(local_time.day_of(@local, window.end), @last_day)
  @window(Days { from, to })
}
