// Sets of minutes, such as those in which Dad needs company. A minute is counted from 1970 in UTC.

// The minutes from `start` up to `end`, which is left out.
pub data Span { start: Int, end: Int } where start < end

pub fn Span.minutes(self) -> Int { @end - @start }

pub spec fn includes(spans: [Span], minute: Int) -> Bool {
  any span in spans { span.start <= minute < span.end }
}

pub type Hours { pub readonly spans: List<Span> }
  claim every i in 0..@spans.size {
    every j in i + 1..@spans.size { @spans[i].end <= @spans[j].start }
  }

pub spec fn Hours.has(self, minute: Int) -> Bool { includes(@spans, minute) }

// Whether a span starts or ends just as `minute` starts.
spec fn is_edge(spans: [Span], minute: Int) -> Bool {
  any span in spans { span.start == minute or span.end == minute }
}

pub spec fn Hours.has_edge(self, minute: Int) -> Bool { is_edge(@spans, minute) }

// Whether one span has both this minute and the one before it.
spec fn runs_into(spans: [Span], minute: Int) -> Bool {
  any span in spans { span.start < minute < span.end }
}

// Whether no two spans touch, so that every edge is one between a minute that's in and one that's
// out.
pub spec fn Hours.is_joined(self) -> Bool {
  every minute: Int { @has_edge(minute) == (@has(minute - 1) != @has(minute)) }
}

// Joins the spans that overlap or touch. They may be in any order.
pub fn Hours.of(spans: [Span]) -> Hours {
  claim every minute: Int { result.has(minute) == includes(spans, minute) }
  claim every minute: Int {
    runs_into(result.spans, minute) == (includes(spans, minute - 1) and includes(spans, minute))
  }

  claim result.is_joined()

  var sorted = copy spans
  sorted.sort_by_int(span => span.start)

  var merged = List<Span>()
  for at, span in sorted {
    invariant every done in merged {
      every i in at..sorted.size { done.start <= sorted[i].start }
    }

    invariant every minute: Int { includes(merged, minute) == includes(sorted[..at], minute) }
    invariant every i in 0..merged.size {
      every j in i + 1..merged.size { merged[i].end < merged[j].start }
    }

    if merged.last() is some(last) and span.start <= last.end {
      merged[merged.size - 1] = Span { start: last.start, end: max(last.end, span.end) }
    } else {
      merged.push(span)
    }
  }

  Hours { spans: merged }
}

spec fn Span.is_inside_longer(self, periods: [Span]) -> Bool {
  any other in periods {
    other.start <= @start and @end <= other.end and other.end - other.start > @end - @start
  }
}

// A period makes an edge at its end, unless it's wholly inside a longer one. It makes one at its
// start only if no period has the minute before.
spec fn Span.makes_edge(self, periods: [Span], minute: Int) -> Bool {
  (minute == @end and not @is_inside_longer(periods))
    or (minute == @start and not includes(periods, minute - 1))
}

// Like `Hours.of`, but keeps an edge where a period ends, even if another carries on.
pub fn Hours.cut_at_ends(periods: [Span]) -> Hours {
  claim every minute: Int { result.has(minute) == includes(periods, minute) }
  claim every minute: Int {
    result.has_edge(minute) == any period in periods { period.makes_edge(periods, minute) }
  }

  sorted = outer_first(periods)
  var parts = List<Span>()
  for at, period in sorted {
    invariant every minute: Int { includes(parts, minute) == includes(sorted[..at], minute) }
    invariant every minute: Int {
      is_edge(parts, minute) == any done in sorted[..at] { done.makes_edge(periods, minute) }
    }

    // The last part ends with the period that reaches furthest, which is inside no longer one.
    invariant if parts.last() is some(last) {
      (every done in sorted[..at] { done.end <= last.end })
        and any done in sorted[..at] { done.end == last.end and not done.is_inside_longer(periods) }
    } else {
      at == 0
    }

    start = if parts.last() is some(last) { max(period.start, last.end) } else { period.start }
    if start < period.end { parts.push(Span { start, end: period.end }) }
  }

  Hours { spans: parts }
}

// Sorts periods by their start, so that each comes after any longer one that it's inside.
fn outer_first(periods: [Span]) -> List<Span> {
  claim every period: Span { result.has(period) == periods.has(period) }
  claim every i in 0..result.size {
    every j in i + 1..result.size {
      result[i].start < result[j].start
        or (result[i].start == result[j].start and result[i].end >= result[j].end)
    }
  }

  var sorted = copy periods
  sorted.sort_by_int(period => -period.end)
  sorted.sort_by_int(period => period.start)
  sorted
}

// Returns whether these hours have the first minute of `span`, and shortens it to the part for
// which that stays the answer.
pub fn Hours.trim(self, edit span: Span) -> Bool {
  claim span.start == old span.start and span.end <= old span.end
  claim every minute in span.start..span.end { @has(minute) == result }
  claim span.end == old span.end or @has_edge(span.end)
  claim every minute in span.start + 1..span.end { not @has_edge(minute) }

  next = @spans.get(@spans.partition_point(each => each.end <= span.start)) else return false
  is_inside = next.start <= span.start
  span.end = min(span.end, if is_inside { next.end } else { next.start })
  is_inside
}

pub fn Hours.contains(self, minute: Int) -> Bool {
  claim result == @has(minute)

  var span = Span { start: minute, end: minute + 1 }
  @trim(edit span)
}

// Counts the minutes of `span` that these hours have.
pub fn Hours.minutes_in(self, span: Span) -> Int {
  claim result == range_list(span.start, span.end).count(minute => @has(minute))

  var minutes = 0, at = span.start
  while at < span.end {
    invariant minutes == range_list(span.start, at).count(minute => @has(minute))

    var part = Span { start: at, end: span.end }
    if @trim(edit part) { minutes += part.minutes() }
    at = part.end
  }

  minutes
}

// Returns the first minute of `span` that these hours don't have.
pub fn Hours.first_missing(self, span: Span) -> Int? {
  claim if result is some(first) { span.start <= first < span.end and not @has(first) }
  claim every minute in span.start..(result else span.end) { @has(minute) }

  var at = span.start
  while at < span.end {
    var part = Span { start: at, end: span.end }
    if not @trim(edit part) { return at }
    at = part.end
  }

  none
}

// Like `Hours.trim`, for several sets of hours at once.
pub fn trim_by_each(sets: [Hours], edit span: Span) -> List<Bool> {
  claim span.start == old span.start and span.end <= old span.end and result.size == sets.size
  claim every minute in span.start..span.end {
    every i in 0..sets.size { sets[i].has(minute) == result[i] }
  }

  claim span.end == old span.end or any set in sets { set.has_edge(span.end) }
  claim every minute in span.start + 1..span.end {
    every set in sets { not set.has_edge(minute) }
  }

  var answers = List<Bool>()
  for set in sets { answers.push(set.trim(edit span)) }

  answers
}
