// Hours that come round by the family's clocks, such as 09:00 to 15:00 each Monday and Thursday.
import json { Json }
import sql { Row }
import time { Date, TimeOfDay }
import zone { Zone }
import ./hours { Span }
import ./local_time

pub table Weekday | number: Int {
  mon             | 1
  tue             | 2
  wed             | 3
  thu             | 4
  fri             | 5
  sat             | 6
  sun             | 7
}

pub Weekday is Json, Row

// The days are those on which a period starts. It ends on the next day unless `end_time` is later
// than `start_time`.
pub data Pattern is Json, Row {
  first_day: Date,
  last_day: Date?,
  weekdays: List<Weekday>,
  skipped_days: List<Date>,
  start_time: TimeOfDay,
  end_time: TimeOfDay,
}

// Adds the parts of this pattern's periods that are inside `window`.
pub fn Pattern.add_spans(self, edit spans: List<Span>, local: Zone, window: Span) {
  // The day before the window may have a period that runs into it.
  first_day = max(@first_day, local_time.days_after(local_time.day_of(local, window.start), -1))
  var last_day = local_time.day_of(local, window.end)
  if @last_day is some(day) { last_day = min(last_day, day) }

  skipped = Set.of(@skipped_days)
  for day in first_day.through(last_day) {
    if skipped.has(day) or not @weekdays.any(each => each.number == day.weekday()) { continue }

    end_day = if @start_time < @end_time { day } else { local_time.days_after(day, 1) }
    start = max(local_time.minute_at(local, day, @start_time), window.start)
    end = min(local_time.minute_at(local, end_day, @end_time), window.end)
    if start < end { spans.push(Span { start, end }) }
  }
}
