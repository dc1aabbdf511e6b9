// The rules for gaps, stated a minute at a time. Only proofs use this: `gaps.find` is proved to
// follow it.
import ./agreement { Agreement }
import ./calendar { Calendar }
import ./hours { Hours, Span }
import ./ledger { count_grows }

// All that a gap depends on, which doesn't include the days that are asked for. The family's
// history begins at `start`.
pub spec data Facts {
  calendar: Calendar,
  available: List<Hours>,
  agreement: Agreement,
  start: Int,
  now: Int,
}

// ## Where gaps are cut

// Whether a gap can't run on from the minute before into this one.
pub spec fn Facts.is_cut(self, minute: Int) -> Bool {
  minute == @start
    or minute == @now
    or @calendar.has_edge(minute)
    or @agreement.changes_at(minute)
    or (minute > @now and any hours in @available { hours.has_edge(minute) })
}

spec fn Facts.starts_gap(self, window_start: Int, minute: Int) -> Bool {
  @calendar.is_gap(minute) and (minute == window_start or @is_cut(minute))
}

pub spec fn Facts.gap_count(self, start: Int, end: Int) -> Int {
  opaque

  claim if end <= start { result == 0 }

  range_list(start, end).count(minute => @starts_gap(start, minute))
}

pub proof fn gap_counts_once(facts: Facts, window: Span, span: Span) {
  require span.end <= window.end, facts.is_cut(span.start)
  require every minute in span.start..span.end { facts.calendar.is_gap(minute) }
  require every minute in span.start + 1..span.end { not facts.is_cut(minute) }

  claim facts.gap_count(window.start, span.end)
    == facts.gap_count(window.start, span.start) + Int(span.end > window.start)
  claim facts.gap_count(window.start, span.end) <= facts.gap_count(window.start, window.end)

  if span.end > window.start {
    first = max(span.start, window.start)
    count_grows(
      window.start,
      first,
      first + 1,
      minute => facts.starts_gap(window.start, minute),
      true,
    )
    count_grows(
      window.start,
      first + 1,
      span.end,
      minute => facts.starts_gap(window.start, minute),
      false,
    )
    range_list_join(window.start, span.end, window.end)
  }
}

pub proof fn no_gap_counts_nothing(facts: Facts, window: Span, span: Span) {
  require every minute in span.start..span.end { not facts.calendar.is_gap(minute) }

  claim facts.gap_count(window.start, span.end) == facts.gap_count(window.start, span.start)

  if span.end > window.start {
    count_grows(
      window.start,
      max(span.start, window.start),
      span.end,
      minute => facts.starts_gap(window.start, minute),
      false,
    )
  }
}
