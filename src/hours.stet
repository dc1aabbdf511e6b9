// Sets of minutes, such as those in which Dad needs company. A minute is counted from 1970 in UTC.

// The minutes from `start` up to `end`, which is left out.
pub data Span { start: Int, end: Int } where start < end

pub fn Span.minutes(self) -> Int { @end - @start }

pub spec fn includes(spans: [Span], minute: Int) -> Bool {
  any span in spans { span.start <= minute < span.end }
}

// What becomes of two spans when one starts just as the other ends.
pub type Touching = joined | kept_apart

pub type Hours { spans: List<Span> }
  claim every i in 0..@spans.size {
    every j in i + 1..@spans.size { @spans[i].end <= @spans[j].start }
  }

pub spec fn Hours.has(self, minute: Int) -> Bool { includes(@spans, minute) }

// Whether a span starts or ends just as `minute` starts.
pub spec fn Hours.has_edge(self, minute: Int) -> Bool {
  any span in @spans { span.start == minute or span.end == minute }
}

// Whether one span has both this minute and the one before it.
spec fn runs_into(spans: [Span], minute: Int) -> Bool {
  any span in spans { span.start < minute < span.end }
}

spec fn is_unbroken(spans: [Span], touching: Touching, minute: Int) -> Bool {
  match touching {
    :joined => includes(spans, minute - 1) and includes(spans, minute)
    :kept_apart => runs_into(spans, minute)
  }
}

// The spans may overlap, and be in any order.
pub fn Hours.of(spans: [Span], touching: Touching = :joined) -> Hours {
  claim every minute: Int { result.has(minute) == includes(spans, minute) }
  claim every minute: Int {
    runs_into(result.spans, minute) == is_unbroken(spans, touching, minute)
  }

  var sorted = copy spans
  sorted.sort_by_int(span => span.start)

  var merged = List<Span>()
  for at, span in sorted {
    invariant every done in merged {
      every i in at..sorted.size { done.start <= sorted[i].start }
    }

    invariant every minute: Int { includes(merged, minute) == includes(sorted[..at], minute) }
    invariant if touching == :kept_apart {
      every minute: Int { runs_into(merged, minute) == runs_into(sorted[..at], minute) }
    }

    invariant if touching == :joined {
      every i in 0..merged.size {
        every j in i + 1..merged.size { merged[i].end < merged[j].start }
      }
    }

    if merged.last() is some(last) and continues(last, span, touching) {
      merged[merged.size - 1] = Span { start: last.start, end: max(last.end, span.end) }
    } else {
      merged.push(span)
    }
  }

  Hours { spans: merged }
}

fn continues(earlier: Span, later: Span, touching: Touching) -> Bool {
  later.start < earlier.end or (later.start == earlier.end and touching == :joined)
}

// Returns whether these hours have the first minute of `span`, and shortens it to the part for
// which that stays the answer.
pub fn Hours.trim(self, edit span: Span) -> Bool {
  claim span.start == old span.start and span.end <= old span.end
  claim every minute in span.start..span.end { @has(minute) == result }
  claim span.end == old span.end or @has_edge(span.end)
  claim every minute in span.start + 1..span.end { not @has_edge(minute) }

  next = @spans.get(@spans.partition_point(each => each.end <= span.start)) else return false
  is_inside = next.start <= span.start
  span.end = min(span.end, if is_inside { next.end } else { next.start })
  is_inside
}

// Like `Hours.trim`, for several sets of hours at once.
pub fn trim_by_each(sets: [Hours], edit span: Span) -> List<Bool> {
  claim span.start == old span.start and span.end <= old span.end and result.size == sets.size
  claim every minute in span.start..span.end {
    every i in 0..sets.size { sets[i].has(minute) == result[i] }
  }

  claim span.end == old span.end or any set in sets { set.has_edge(span.end) }
  claim every minute in span.start + 1..span.end {
    every set in sets { not set.has_edge(minute) }
  }

  var answers = List<Bool>()
  for set in sets { answers.push(set.trim(edit span)) }

  answers
}
