// The stretches of time that a sibling accepts, declines or gives back.
import error
import json { Json }
import ./horizon { Horizon, Times }
import ./hours { Hours, Span }
import ./local_time { minute_of }

type Stretches = List<Times> where 1 <= it.size <= 200, "must list 1 to 200 stretches"

// The body of an acceptance or a decline.
pub data SentStretches is Json { times: Stretches }

// Returns what's still to come of the stretches once they're joined, earliest first. Fails with 400
// unless each could be a new visit, and then with 409 if one has passed.
pub fn SentStretches.joined(self, horizon: Horizon) -> List<Span> {
  for times in @times { horizon.check_times(times) }

  hours = Hours.of(@times.map(times => {
    local_time.span_of(times.starts_at.moment, times.ends_at.moment)
  }))

  for span in hours.spans {
    horizon.check_times(Times {
      starts_at: horizon.stamp(span.start),
      ends_at: horizon.stamp(span.end),
    })
  }

  hours.spans.map(span => still_to_come(span, horizon.now))
}

// Returns the minutes of `span` from the present one on, or fails with 409 if there are none.
pub fn still_to_come(span: Span, now: Moment) -> Span {
  claim fails == (span.end * 60 <= now.seconds())
  claim if succeeds {
    every minute: Int {
      (result.start <= minute < result.end)
        == (span.start <= minute < span.end and now.seconds() < (minute + 1) * 60)
    }
  }

  start = max(span.start, minute_of(now))
  if start >= span.end { fail error.conflict("that time has passed", code: "passed") }
  Span { start, end: span.end }
}
