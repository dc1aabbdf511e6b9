// What each sibling has done, and what their shares ask of them.
import ./agreement { Agreement }
import ./calendar { Calendar, Cover }
import ./hours { Span }
import ./tally { Tally, Weights }

// The last four fields divide up the needed minutes, by who covered them.
pub data Ledger {
  credited: Tally,
  owed: Tally,
  at_day_center: Int = 0,
  by_siblings: Int = 0,
  by_helpers: Int = 0,
  uncovered: Int = 0,
}

pub fn Ledger.new(siblings: Size) -> Ledger {
  Ledger { credited: Tally(siblings), owed: Tally(siblings) }
}

pub fn Ledger.needed(self) -> Int { @at_day_center + @by_siblings + @by_helpers + @uncovered }

// It's negative for a sibling who is behind.
pub fn Ledger.balance(self, sibling: Int) -> Int {
  @credited.minutes[sibling] - @owed.minutes[sibling]
}

// Siblings owe whatever the day center and the helpers leave to them, even if none of them comes.
pub fn Ledger.record(edit self, minutes: Int, cover: Cover, shares: Weights) {
  match cover {
    :not_needed => {}
    :day_center => @at_day_center += minutes
    :helper => @by_helpers += minutes
    :siblings(present) => {
      @by_siblings += minutes
      @credited.add(minutes, present)
      @owed.add(minutes, shares)
    }
    :nobody => {
      @uncovered += minutes
      @owed.add(minutes, shares)
    }
  }
}

// Returns the ledger for the minutes of `period`. The walk is never shown the changes of shares
// that come after it, so they can't affect it.
pub fn add_up(calendar: Calendar, agreement: Agreement, period: Span) -> Ledger {
  walk(calendar, agreement.before(period.end), period)
}

// Changing the shares never alters what was owed before the change, or anything else in the ledger.
pub proof fn later_changes_alter_nothing(
  calendar: Calendar,
  before: Agreement,
  after: Agreement,
  period: Span,
) {
  require before.opening == after.opening
  require before.changes.filter(change => change.start < period.end)
    == after.changes.filter(change => change.start < period.end)

  claim if add_up(calendar, before, period) returns was {
    if add_up(calendar, after, period) returns became { identical(was, became) }
  }
}

// Each of the family's totals counts the right minutes from `start` up to `end`.
spec fn Ledger.has_totals(self, calendar: Calendar, start: Int, end: Int) -> Bool {
  minutes = range_list(start, end)
  @at_day_center == minutes.count(minute => calendar.is_covered_by_day_center(minute))
    and @by_siblings == minutes.count(minute => calendar.is_covered_by_siblings(minute))
    and @by_helpers == minutes.count(minute => calendar.is_covered_by_helper(minute))
    and @uncovered == minutes.count(minute => calendar.is_gap(minute))
    and @at_day_center + @by_siblings + @by_helpers + @uncovered
      == minutes.count(minute => calendar.need.has(minute))
}

fn walk(calendar: Calendar, agreement: Agreement, period: Span) -> Ledger {
  claim result.has_totals(calendar, period.start, period.end)

  // The siblings' credited minutes equal the needed minutes that they covered.
  claim result.credited.minutes.sum() == result.by_siblings

  // Between them they owe those minutes and the gaps.
  claim result.owed.minutes.sum() == result.by_siblings + result.uncovered

  // A sibling who covered nothing is credited with nothing.
  claim result.credited.minutes.size == calendar.visits.size
  claim every i, visits in calendar.visits {
    if every minute in period.start..period.end {
      not (visits.has(minute) and calendar.is_needed_at_home(minute))
    } {
      result.credited.minutes[i] == 0
    }
  }

  var ledger = Ledger(calendar.visits.size), at = period.start
  while at < period.end {
    // The ledger is right for the minutes before `at`.
    invariant ledger.has_totals(calendar, period.start, at)
    invariant ledger.credited.minutes.sum() == ledger.by_siblings
    invariant ledger.owed.minutes.sum() == ledger.by_siblings + ledger.uncovered

    var span = Span { start: at, end: period.end }
    shares = agreement.trim(edit span)
    cover = calendar.trim(edit span)
    ledger.record(span.minutes(), cover, shares)
    proof count_grows(
      period.start,
      at,
      span.end,
      minute => calendar.is_covered_by_day_center(minute),
      cover is :day_center,
    )
    proof count_grows(
      period.start,
      at,
      span.end,
      minute => calendar.is_covered_by_siblings(minute),
      cover is :siblings(_),
    )
    proof count_grows(
      period.start,
      at,
      span.end,
      minute => calendar.is_covered_by_helper(minute),
      cover is :helper,
    )
    proof count_grows(
      period.start,
      at,
      span.end,
      minute => calendar.is_gap(minute),
      cover is :nobody,
    )
    proof count_grows(
      period.start,
      at,
      span.end,
      minute => calendar.need.has(minute),
      cover is not :not_needed,
    )
    at = span.end
  }

  ledger
}

// Minutes that are all alike are all counted, or none is.
proof fn count_grows(start: Int, from: Int, to: Int, counts: fn(Int) -> Bool, is_counted: Bool) {
  decreases to - from
  require start <= from <= to
  require every minute in from..to { counts(minute) == is_counted }

  claim range_list(start, to).count(counts)
    == range_list(start, from).count(counts) + if is_counted { to - from } else { 0 }

  if from < to { count_grows(start, from, to - 1, counts, is_counted) }
}
