// What each sibling has done, and what their shares ask of them.
part lemmas/ledger

import ./agreement { Agreement }
import ./calendar { Calendar, Cover }
import ./hours { Span }
import ./tally { Tally, Weights, repeated, total_of }

// The last four fields divide up the needed minutes, by who covered them.
pub data Ledger {
  credited: Tally,
  owed: Tally,
  at_day_center: Int = 0,
  by_siblings: Int = 0,
  by_helpers: Int = 0,
  uncovered: Int = 0,
}

pub fn Ledger.new(siblings: Size) -> Ledger {
  Ledger { credited: Tally(siblings), owed: Tally(siblings) }
}

pub fn Ledger.needed(self) -> Int { @at_day_center + @by_siblings + @by_helpers + @uncovered }

// It's negative for a sibling who is behind.
pub fn Ledger.balance(self, sibling: Int) -> Int {
  @credited.minutes[sibling] - @owed.minutes[sibling]
}

// The balance before it's rounded to minutes, which is what decides whose turn it is.
pub fn Ledger.balance_in_ticks(self, sibling: Int) -> Int {
  @credited.ticks[sibling] - @owed.ticks[sibling]
}

// Siblings owe shares of only the time that they covered, so nobody owes a gap.
pub fn Ledger.record(edit self, minutes: Int, cover: Cover, shares: Weights) {
  match cover {
    :not_needed => {}
    :day_center => @at_day_center += minutes
    :helper => @by_helpers += minutes
    :siblings(present) => {
      @by_siblings += minutes
      @credited.add(minutes, present)
      @owed.add(minutes, shares)
    }
    :nobody => @uncovered += minutes
  }
}

// Returns the ledger for the minutes of `period`. The walk is never shown the changes of shares
// that come after it, so they can't affect it.
pub fn add_up(calendar: Calendar, agreement: Agreement, period: Span) -> Ledger {
  claim result.has_totals(calendar, period.start, period.end)
  claim result.credited.minutes.sum() == result.by_siblings
  claim result.owed.minutes.sum() == result.by_siblings

  // Each sibling is credited by who was there in each minute, and owes by that minute's shares.
  claim result.credited.minutes.size == result.owed.minutes.size == calendar.visits.size
  claim every sibling, minutes in result.credited.minutes {
    minutes == total_of(credit_history(calendar, period.start, period.end), sibling, :minutes)
  }

  claim every sibling, minutes in result.owed.minutes {
    minutes
      == total_of(owed_history(calendar, agreement, period.start, period.end), sibling, :minutes)
  }

  so_far = agreement.before(period.end)
  proof owed_history_stays(calendar, agreement, so_far, period.end, period.start, period.end)
  walk(calendar, so_far, period)
}

// Changing the shares never alters what was owed before the change, or anything else in the ledger.
pub proof fn later_changes_alter_nothing(
  calendar: Calendar,
  before: Agreement,
  after: Agreement,
  period: Span,
) {
  require before.is_same_before(after, period.end)

  claim if add_up(calendar, before, period) returns was {
    if add_up(calendar, after, period) returns became { identical(was, became) }
  }
}

// Each of the family's totals counts the right minutes from `start` up to `end`.
spec fn Ledger.has_totals(self, calendar: Calendar, start: Int, end: Int) -> Bool {
  minutes = range_list(start, end)
  @at_day_center == minutes.count(minute => calendar.is_covered_by_day_center(minute))
    and @by_siblings == minutes.count(minute => calendar.is_covered_by_siblings(minute))
    and @by_helpers == minutes.count(minute => calendar.is_covered_by_helper(minute))
    and @uncovered == minutes.count(minute => calendar.is_gap(minute))
    and @at_day_center + @by_siblings + @by_helpers + @uncovered
      == minutes.count(minute => calendar.need.has(minute))
}

// The visitors in each needed minute that siblings covered.
pub spec fn credit_history(calendar: Calendar, start: Int, end: Int) -> List<Weights> {
  decreases end - start

  if end <= start { return [] }
  (earlier, minute) = (credit_history(calendar, start, end - 1), end - 1)
  if calendar.is_covered_by_siblings(minute) {
    earlier + [calendar.visitors(minute)]
  } else {
    earlier
  }
}

// The shares in each needed minute that siblings covered.
pub spec fn owed_history(
  calendar: Calendar,
  agreement: Agreement,
  start: Int,
  end: Int,
) -> List<Weights> {
  decreases end - start

  if end <= start { return [] }
  (earlier, minute) = (owed_history(calendar, agreement, start, end - 1), end - 1)
  if calendar.is_covered_by_siblings(minute) {
    earlier + [agreement.shares_at(minute)]
  } else {
    earlier
  }
}

fn walk(calendar: Calendar, agreement: Agreement, period: Span) -> Ledger {
  claim result.has_totals(calendar, period.start, period.end)

  // The siblings' credited minutes equal the needed minutes that they covered.
  claim result.credited.minutes.sum() == result.by_siblings

  // Between them they owe just those minutes.
  claim result.owed.minutes.sum() == result.by_siblings

  claim result.credited.minutes.size == result.owed.minutes.size == calendar.visits.size
  claim result.credited.history == credit_history(calendar, period.start, period.end)
  claim result.owed.history == owed_history(calendar, agreement, period.start, period.end)

  // A sibling who covered nothing is credited with nothing.
  claim every i, visits in calendar.visits {
    if every minute in period.start..period.end {
      not (visits.has(minute) and calendar.is_needed_at_home(minute))
    } {
      result.credited.minutes[i] == 0
    }
  }

  var ledger = Ledger(calendar.visits.size), at = period.start
  while at < period.end {
    // The ledger is right for the minutes before `at`.
    invariant ledger.has_totals(calendar, period.start, at)
    invariant ledger.credited.history == credit_history(calendar, period.start, at)
    invariant ledger.owed.history == owed_history(calendar, agreement, period.start, at)
    invariant ledger.credited.minutes.sum() == ledger.by_siblings
    invariant ledger.owed.minutes.sum() == ledger.by_siblings

    var span = Span { start: at, end: period.end }
    shares = agreement.trim(edit span)
    cover = calendar.trim(edit span)
    spec before = ledger
    ledger.record(span.minutes(), cover, shares)
    proof totals_grow(calendar, period.start, span, cover, before, ledger)
    proof credit_grows(calendar, period.start, at, span.end, cover)
    proof owed_grows(calendar, agreement, period.start, at, span.end, cover, shares)
    at = span.end
  }

  ledger
}
