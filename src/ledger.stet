// What each sibling has done, and what their shares ask of them.
import ./agreement { Agreement }
import ./calendar { Calendar, Cover }
import ./hours { Span }
import ./tally { Tally, Weights }

// The last four fields divide up the needed minutes, by who covered them.
pub data Ledger {
  credited: Tally,
  owed: Tally,
  at_day_center: Int = 0,
  by_siblings: Int = 0,
  by_helpers: Int = 0,
  uncovered: Int = 0,
}

pub fn Ledger.new(siblings: Size) -> Ledger {
  Ledger { credited: Tally(siblings), owed: Tally(siblings) }
}

// It's negative for a sibling who is behind.
pub fn Ledger.balance(self, sibling: Int) -> Int {
  @credited.minutes[sibling] - @owed.minutes[sibling]
}

// Siblings owe whatever the day center and the helpers leave to them, even if none of them comes.
pub fn Ledger.record(edit self, minutes: Int, cover: Cover, shares: Weights) {
  match cover {
    :not_needed => {}
    :day_center => @at_day_center += minutes
    :helper => @by_helpers += minutes
    :siblings(present) => {
      @by_siblings += minutes
      @credited.add(minutes, present)
      @owed.add(minutes, shares)
    }
    :nobody => {
      @uncovered += minutes
      @owed.add(minutes, shares)
    }
  }
}

// Returns the ledger for the minutes of `period`. The walk is never shown the changes of shares
// that come after it, so they can't affect it.
pub fn add_up(calendar: Calendar, agreement: Agreement, period: Span) -> Ledger {
  walk(calendar, agreement.before(period.end), period)
}

// Changing the shares never alters what was owed before the change, or anything else in the ledger.
pub proof fn later_changes_alter_nothing(
  calendar: Calendar,
  before: Agreement,
  after: Agreement,
  period: Span,
) {
  require before.opening == after.opening
  require before.changes.filter(change => change.start < period.end)
    == after.changes.filter(change => change.start < period.end)

  claim if add_up(calendar, before, period) returns was {
    if add_up(calendar, after, period) returns became { identical(was, became) }
  }
}

spec fn covered_minutes(calendar: Calendar, start: Int, end: Int) -> Int {
  decreases end - start

  if end <= start { return 0 }
  covered_minutes(calendar, start, end - 1) + Int(calendar.is_covered_by_siblings(end - 1))
}

spec fn gap_minutes(calendar: Calendar, start: Int, end: Int) -> Int {
  decreases end - start

  if end <= start { return 0 }
  gap_minutes(calendar, start, end - 1) + Int(calendar.is_gap(end - 1))
}

fn walk(calendar: Calendar, agreement: Agreement, period: Span) -> Ledger {
  // The siblings' credited minutes equal the needed minutes that they covered.
  claim result.credited.minutes.sum() == covered_minutes(calendar, period.start, period.end)

  // Between them they owe those minutes and the gaps.
  claim result.owed.minutes.sum()
    == covered_minutes(calendar, period.start, period.end)
      + gap_minutes(calendar, period.start, period.end)

  // A sibling who covered nothing is credited with nothing.
  claim result.credited.minutes.size == calendar.visits.size
  claim every i, visits in calendar.visits {
    if every minute in period.start..period.end {
      not (visits.has(minute) and calendar.is_needed_at_home(minute))
    } {
      result.credited.minutes[i] == 0
    }
  }

  var ledger = Ledger(calendar.visits.size), at = period.start
  while at < period.end {
    // The ledger is right for the minutes before `at`.
    invariant ledger.credited.minutes.sum() == covered_minutes(calendar, period.start, at)
    invariant ledger.owed.minutes.sum()
      == covered_minutes(calendar, period.start, at) + gap_minutes(calendar, period.start, at)

    var span = Span { start: at, end: period.end }
    shares = agreement.trim(edit span)
    cover = calendar.trim(edit span)
    ledger.record(span.minutes(), cover, shares)
    proof counts_grow(calendar, period.start, at, span.end, cover is :siblings(_), cover is :nobody)
    at = span.end
  }

  ledger
}

// Minutes that are all alike are all counted, or none is.
proof fn counts_grow(
  calendar: Calendar,
  start: Int,
  from: Int,
  to: Int,
  is_covered: Bool,
  is_gap: Bool,
) {
  decreases to - from
  require start <= from <= to
  require every minute in from..to {
    calendar.is_covered_by_siblings(minute) == is_covered and calendar.is_gap(minute) == is_gap
  }

  claim covered_minutes(calendar, start, to)
    == covered_minutes(calendar, start, from) + if is_covered { to - from } else { 0 }
  claim gap_minutes(calendar, start, to)
    == gap_minutes(calendar, start, from) + if is_gap { to - from } else { 0 }

  if from < to {
    counts_grow(calendar, start, from, to - 1, is_covered, is_gap)
  }
}
