// Converts between the minutes that the rules count in, and what a family's clocks show.
import error { Sentence }
import time { Date, TimeOfDay, Timestamp }
import zone { LocalTime, Zone }
import ./hours { Span }

// Returns the minute that `moment` falls in.
pub fn minute_of(moment: Moment) -> Int { moment.seconds().floor_div(60) }

pub fn moment_of(minute: Int) -> Moment { Moment.from_seconds(minute * 60) }

pub fn span_of(start: Moment, end: Moment) -> Span {
  Span { start: minute_of(start), end: minute_of(end) }
}

pub fn day_of(local: Zone, minute: Int) -> Date { local.to_local(moment_of(minute)).date }

pub fn days_after(day: Date, count: Int) -> Date {
  day.plus_days(count) else panic("a family's days are all near the present")
}

// A time that the clocks show twice means the first, and one that they skip means the moment when
// they jump. So a later time is never an earlier minute, and periods that touch go on touching.
pub fn minute_at(local: Zone, date: Date, time_of_day: TimeOfDay) -> Int {
  minute_of(match local.to_moment(LocalTime { date, time: time_of_day }) {
    :unique(moment) | :ambiguous(moment, _) => moment
    :skipped(before, _) => local.next_change(before) else panic("the clocks jump after it")
  })
}

pub fn start_of(local: Zone, day: Date) -> Int { minute_of(local.start_of_day(day)) }

pub fn end_of(local: Zone, day: Date) -> Int { start_of(local, days_after(day, 1)) }

// A whole minute as it's sent and received, such as 2027-04-05T09:00:00+01:00.
pub data Stamp { moment: Moment, offset: time.Offset }

pub Stamp is Shown {
  fn text(self) -> Text { Timestamp.of(@moment).format_with_offset(@offset) }
}

// The same as its text, for an error's message, which may have numbers but no text.
pub fn Stamp.sentence(self) -> Sentence {
  shown = @moment + 1m * @offset
  date = time.date(shown)
  day: Sentence = "{date.year}-{two_digits(date.month)}-{two_digits(date.day)}"
  sign: Literal = if @offset > 0 { "+" } else { "-" }
  offset: Sentence = if @offset == 0 { "Z" } else { "{sign}{clock_time(@offset.abs())}" }
  "{day}T{clock_time(minute_of(shown) % 1_440)}:00{offset}"
}

fn clock_time(minutes: Int) -> Sentence { "{two_digits(minutes / 60)}:{two_digits(minutes % 60)}" }
fn two_digits(number: Int) -> Sentence { "{number / 10}{number % 10}" }

pub Stamp is FromText {
  misfit = "must be a whole minute with its offset, such as 2027-04-05T09:00:00+01:00"

  fn read(text: Str) -> Stamp? {
    (timestamp, offset) = Timestamp.parse_zoned(text) catch _ { return none }
    (seconds, nanoseconds) = timestamp.to_parts()
    if seconds % 60 != 0 or nanoseconds != 0 { return none }
    Stamp { moment: timestamp.moment(), offset }
  }
}

// Returns `moment` as the family's clocks show it.
pub fn stamp(local: Zone, moment: Moment) -> Stamp {
  Stamp { moment, offset: local.offset_at(moment).seconds / 60 }
}
