import tzdata

fn day(text: Str) -> Date { Date.parse(text) else panic("not a date") }
fn clock_time(text: Str) -> TimeOfDay { TimeOfDay.parse(text) else panic("not a time") }

fn utc(text: Str) -> Int {
  local_time.minute_of(time.parse("{text}:00Z") else panic("not a time"))
}

fn span(start: Str, end: Str) -> Span { Span { start: utc(start), end: utc(end) } }

fn daily(first_day: Str, last_day: Str, start_time: Str, end_time: Str) -> Pattern {
  Pattern {
    first_day: day(first_day),
    last_day: day(last_day),
    start_time: clock_time(start_time),
    end_time: clock_time(end_time),
  }
}

fn in_london(
  pattern: Pattern,
  from: Str = "2027-01-01T00:00",
  to: Str = "2028-01-01T00:00",
) -> List<Span> {
  var spans = List<Span>()
  pattern.add_spans(edit spans, tzdata.load("Europe/London") else panic("no zone"), span(from, to))
  spans
}

test "a pattern keeps to its weekdays, from its first day to its last, and skips days" {
  var pattern = daily("2027-03-01", "2027-03-11", "09:00", "15:00")
  pattern.weekdays = [:thu, :mon]
  pattern.skipped_days = [day("2027-03-04")]
  expect in_london(pattern) == [
    span("2027-03-01T09:00", "2027-03-01T15:00"),
    span("2027-03-08T09:00", "2027-03-08T15:00"),
    span("2027-03-11T09:00", "2027-03-11T15:00"),
  ]
}

test "nights are cut to the window, even one that began the day before" {
  nights = Pattern { ..daily("2027-03-01", "2027-03-01", "22:00", "06:00"), last_day: none }
  expect in_london(nights, "2027-03-05T00:00", "2027-03-06T00:00")
    == [span("2027-03-05T00:00", "2027-03-05T06:00"), span("2027-03-05T22:00", "2027-03-06T00:00")]
  expect in_london(nights, "2027-02-01T00:00", "2027-02-02T00:00").is_empty()
}

test "a whole day has 23 or 25 hours when the clocks change" {
  for (date, length) in [("2027-03-28", 23), ("2027-06-01", 24), ("2027-10-31", 25)] {
    expect in_london(daily(date, date, "00:00", "00:00")).map(each => each.minutes())
      == [length * 60]
  }
}

test "a time that's skipped means the jump, and one that's repeated means the first" {
  expect in_london(daily("2027-03-28", "2027-03-28", "01:30", "02:15"))
    == [span("2027-03-28T01:00", "2027-03-28T01:15")]
  expect in_london(daily("2027-03-28", "2027-03-28", "01:10", "01:50")).is_empty()
  expect in_london(daily("2027-10-31", "2027-10-31", "01:30", "02:00"))
    == [span("2027-10-31T00:30", "2027-10-31T02:00")]
}
