// A family's clock, and the days that its records may be about. Balances are worked out from the
// first of those days, so the limits keep a mistyped year from making that a walk through
// centuries.
import sql { Row }
import time { Date }
import tzdata
import zone { Zone }
import server/db { Tx }
import server/row
import ./access { Sibling }
import ./refusals { check_that }

const years_back = 5
const years_ahead = 2

pub data Horizon { local: Zone, now: Moment, first_day: Date, last_day: Date }

data FamilyTimes is Row { time_zone: Text, created_at: Moment, now: Moment }

// The time is the database's, so that every copy of the server agrees with its rules.
pub fn load(me: Sibling, edit tx: Tx) -> Horizon {
  family = row.required(tx.one<FamilyTimes>("select *, now() as now from {me.own_family()}"))
  local = tzdata.load(family.time_zone) else panic("it was checked when the family was added")
  first_day = years_after(local, family.created_at, -years_back)
  last_day = years_after(local, family.now, years_ahead)
  Horizon { local, now: family.now, first_day, last_day }
}

fn years_after(local: Zone, moment: Moment, years: Int) -> Date {
  local.to_local(moment).date.plus_months(12 * years) else panic("the clock is near the present")
}

// Fails with a 400 that names `field`, unless `day` is within the horizon.
pub fn Horizon.check_day(self, field: Literal, day: Date) {
  check_that(day >= @first_day, field, "is over five years before the family joined")
  check_that(day <= @last_day, field, "is over two years ahead")
}
