import error
import ./model_records { Clocks, Records, date, days_in_all }

// In minutes, from the start or the end of the family's days.
const steps_from_edge = [-1_500, -61, -60, -1, 0, 1, 60, 61, 1_500]

fn Horizon.accepts(self, start: Int, end: Int) -> Bool {
  times = Times { starts_at: @stamp(start), ends_at: @stamp(end) }
  @check_times(times) catch error.Error { status: 400, .. } { return false }
  true
}

// Otherwise there'd be a gap that nobody can take, or a visit that no report shows.
test "a visit or a shift may be in just the minutes that can be listed, however the clocks change" {
  records = Records(each(Clocks.all))
  first_day = records.first_day() + each(0..days_in_all)
  last_day = first_day + each(0..=2)
  horizon = Horizon {
    local: tzdata.load(records.clocks.time_zone) else panic("no zone"),
    now: local_time.moment_of(records.clocks_change),
    first_day: date(first_day),
    last_day: date(last_day),
  }

  listed = Span { start: records.minute_at(first_day), end: records.minute_at(last_day + 1) }
  expect horizon.window(Days {}) == listed

  minutes = [listed.start, listed.end].flat_map(edge => steps_from_edge.map(step => edge + step))
  for start in minutes {
    for end in minutes {
      expect horizon.accepts(start, end) == (listed.start <= start < end <= listed.end)
    }
  }
}

test "a visit or a shift may last 20,160 minutes and no more, however the clocks change" {
  records = Records(each(Clocks.all))
  horizon = Horizon {
    local: tzdata.load(records.clocks.time_zone) else panic("no zone"),
    now: local_time.moment_of(records.clocks_change),
    first_day: date(records.first_day()),
    last_day: date(records.first_day() + 30),
  }

  start = records.minute_at(records.first_day())
  for step in steps_from_edge {
    expect horizon.accepts(start, start + 20_160 + step) == (step <= 0)
  }
}
