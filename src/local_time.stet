// Converts between the minutes that the rules count in, and what a family's clocks show.
import time { Date, TimeOfDay }
import zone { LocalTime, Zone }

// Returns the minute that `moment` falls in.
pub fn minute_of(moment: Moment) -> Int { moment.seconds().floor_div(60) }

pub fn moment_of(minute: Int) -> Moment { Moment.from_seconds(minute * 60) }

pub fn day_of(local: Zone, minute: Int) -> Date { local.to_local(moment_of(minute)).date }

pub fn days_after(day: Date, count: Int) -> Date {
  day.plus_days(count) else panic("a family's days are all near the present")
}

// A time that the clocks show twice means the first, and one that they skip means the moment when
// they jump. So a later time is never an earlier minute, and periods that touch go on touching.
pub fn minute_at(local: Zone, date: Date, time_of_day: TimeOfDay) -> Int {
  minute_of(match local.to_moment(LocalTime { date, time: time_of_day }) {
    :unique(moment) | :ambiguous(moment, _) => moment
    :skipped(before, _) => local.next_change(before) else panic("the clocks jump after it")
  })
}
