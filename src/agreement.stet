// The shares that the siblings have agreed on, and how they change over time.
import ./hours { Span }
import ./tally { Weights }

pub data Change { start: Int, shares: Weights }

// The opening shares hold for all the time before the first change.
pub data Agreement { opening: Weights, changes: List<Change> }
  where every i in 0..changes.size {
    every j in i + 1..changes.size { changes[i].start < changes[j].start }
  }

// The shares at a minute are those of the latest change that has started by then.
pub spec fn Agreement.gives(self, minute: Int, shares: Weights) -> Bool {
  if every change in @changes { change.start > minute } { return shares == @opening }

  any latest in @changes {
    latest.start <= minute
      and latest.shares == shares
      and every other in @changes { other.start <= latest.start or other.start > minute }
  }
}

pub spec fn Agreement.shares_at(self, minute: Int) -> Weights {
  opaque

  claim @gives(minute, result)

  if @changes.find_last_where(change => change.start <= minute) is some(at) {
    @changes[at].shares
  } else {
    @opening
  }
}

pub spec fn Agreement.changes_at(self, minute: Int) -> Bool {
  any change in @changes { change.start == minute }
}

// Returns the shares in the first minute of `span`, and shortens it to end at the next change.
pub fn Agreement.trim(self, edit span: Span) -> Weights {
  claim span.start == old span.start and span.end <= old span.end
  claim every minute in span.start..span.end { @gives(minute, result) }
  claim every minute in span.start..span.end { result == @shares_at(minute) }
  claim span.end == old span.end or @changes_at(span.end)
  claim every minute in span.start + 1..span.end { not @changes_at(minute) }

  started = @changes.partition_point(change => change.start <= span.start)
  if @changes.get(started) is some(next) { span.end = min(span.end, next.start) }
  if started == 0 { @opening } else { @changes[started - 1].shares }
}

pub spec fn Agreement.is_same_before(self, other: Agreement, end: Int) -> Bool {
  @opening == other.opening
    and @changes.filter(change => change.start < end)
      == other.changes.filter(change => change.start < end)
}

pub proof fn earlier_shares_stay(before: Agreement, after: Agreement, end: Int, minute: Int) {
  require before.is_same_before(after, end), minute < end

  claim before.shares_at(minute) == after.shares_at(minute)
  claim before.changes_at(minute) == after.changes_at(minute)
}

// Returns the agreement without the changes that start at `end` or later.
pub fn Agreement.before(self, end: Int) -> Agreement {
  claim result.opening == @opening
    and result.changes == @changes.filter(change => change.start < end)

  Agreement { opening: @opening, changes: @changes.filter(change => change.start < end) }
}

// Returns the first minute of `day` that hasn't begun, which is when a change for that day starts.
pub fn start_of_change(day: Span, now: Moment) -> Int? {
  // No change reaches back, even by part of a minute.
  claim if result is some(start) {
    day.start <= start < day.end and start * 60_000_000 >= now.micros()
  }

  claim every minute in day.start..day.end {
    if minute * 60_000_000 >= now.micros() { result is some(start) and start <= minute }
  }

  start = max(day.start, now.micros().ceil_div(60_000_000))
  if start < day.end { start } else { none }
}
