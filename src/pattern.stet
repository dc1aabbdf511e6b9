// Hours that come round by the family's clocks, such as 09:00 to 15:00 each Monday and Thursday.
import json { Json }
import sql { Row }
import time { Date, TimeOfDay }
import zone { Zone }
import ./checks { check_that }
import ./hours { Hours, Span }
import ./local_time

pub table Weekday | number: Int {
  mon             | 1
  tue             | 2
  wed             | 3
  thu             | 4
  fri             | 5
  sat             | 6
  sun             | 7
}

pub Weekday is Json, Row

// The days are those on which a period starts. It ends on the next day unless `end_time` is later
// than `start_time`.
pub data Pattern is Json, Row {
  first_day: Date,
  last_day: Date? = none,
  weekdays: List<Weekday> = [:mon, :tue, :wed, :thu, :fri, :sat, :sun],
  skipped_days: List<Date> = [],
  start_time: TimeOfDay,
  end_time: TimeOfDay,
}

// Fails with 400 unless this pattern is worth saving.
pub fn Pattern.validate(self) {
  last_day = @last_day
  check_that(not (last_day is some(last) and last < @first_day), "last_day", "is before first_day")
  check_that(@start_time.ms_since_midnight() % 60_000 == 0, "start_time", "must be a whole minute")
  check_that(@end_time.ms_since_midnight() % 60_000 == 0, "end_time", "must be a whole minute")
  check_that(
    not @weekdays.is_empty() and Set.of(@weekdays).size == @weekdays.size,
    "weekdays",
    "must list at least one day, and none twice",
  )
  check_that(
    Set.of(@skipped_days).size == @skipped_days.size <= 1_000,
    "skipped_days",
    "must list at most 1,000 days, and none twice",
  )
  check_that(
    @skipped_days.all(day => @first_day <= day <= (last_day else day)),
    "skipped_days",
    "must be from first_day to last_day",
  )
}

// Adds the parts of this pattern's periods that are inside `window`.
pub fn Pattern.add_spans(self, edit spans: List<Span>, local: Zone, window: Span) {
  // The day before the window may have a period that runs into it.
  first_day = max(@first_day, local_time.days_after(local_time.day_of(local, window.start), -1))
  var last_day = local_time.day_of(local, window.end)
  if @last_day is some(day) { last_day = min(last_day, day) }

  skipped = Set.of(@skipped_days)
  for day in first_day.through(last_day) {
    if skipped.has(day) or not @weekdays.any(each => each.number == day.weekday()) { continue }

    end_day = if @start_time < @end_time { day } else { local_time.days_after(day, 1) }
    start = max(local_time.minute_at(local, day, @start_time), window.start)
    end = min(local_time.minute_at(local, end_day, @end_time), window.end)
    if start < end { spans.push(Span { start, end }) }
  }
}

// Returns this pattern's minutes in `window`. They're joined, so the same minutes always give the
// same hours.
pub fn Pattern.hours_in(self, local: Zone, window: Span) -> Hours {
  var spans = List<Span>()
  @add_spans(edit spans, local, window)
  Hours.of(spans)
}
