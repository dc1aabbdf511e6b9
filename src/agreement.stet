// The shares that the siblings have agreed on, and how they change over time.
import ./hours { Span }
import ./tally { Weights }

pub data Change { start: Int, shares: Weights }

// The opening shares hold for all the time before the first change.
pub data Agreement { opening: Weights, changes: List<Change> }
  where every i in 0..changes.size {
    every j in i + 1..changes.size { changes[i].start < changes[j].start }
  }

// The shares at a minute are those of the latest change that has started by then.
pub spec fn Agreement.gives(self, minute: Int, shares: Weights) -> Bool {
  if every change in @changes { change.start > minute } { return shares == @opening }

  any latest in @changes {
    latest.start <= minute
      and latest.shares == shares
      and every other in @changes { other.start <= latest.start or other.start > minute }
  }
}

// Returns the shares in the first minute of `span`, and shortens it to end at the next change.
pub fn Agreement.trim(self, edit span: Span) -> Weights {
  claim span.start == old span.start and span.end <= old span.end
  claim every minute in span.start..span.end { @gives(minute, result) }

  started = @changes.partition_point(change => change.start <= span.start)
  if @changes.get(started) is some(next) { span.end = min(span.end, next.start) }
  if started == 0 { @opening } else { @changes[started - 1].shares }
}

// Returns the agreement without the changes that start at `end` or later.
pub fn Agreement.before(self, end: Int) -> Agreement {
  claim result.opening == @opening
    and result.changes == @changes.filter(change => change.start < end)

  Agreement { opening: @opening, changes: @changes.filter(change => change.start < end) }
}

// Returns the first minute of `day` that hasn't begun, which is when a change for that day starts.
pub fn start_of_change(day: Span, now: Moment) -> Int? {
  // No change reaches back, even by part of a minute.
  claim if result is some(start) {
    day.start <= start < day.end and start * 60_000_000 >= now.micros()
  }

  claim every minute in day.start..day.end {
    if minute * 60_000_000 >= now.micros() { result is some(start) and start <= minute }
  }

  start = max(day.start, now.micros().ceil_div(60_000_000))
  if start < day.end { start } else { none }
}
