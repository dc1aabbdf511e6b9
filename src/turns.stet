// The rules for gaps, stated a minute at a time. Only proofs use this: `gaps.find` is proved to
// follow it.
import ./agreement { Agreement }
import ./calendar { Calendar, Cover }
import ./hours { Hours, Span }
import ./ledger { count_grows, owed_history }
import ./tally { Weight, Weights, repeated, total_of }

// All that a gap depends on, which doesn't include the days that are asked for. The family's
// history begins at `start`.
pub data Facts {
  calendar: Calendar,
  available: List<Hours>,
  agreement: Agreement,
  start: Int,
  now: Int,
}

// ## Where gaps are cut

// Whether a gap can't run on from the minute before into this one.
pub spec fn Facts.is_cut(self, minute: Int) -> Bool {
  minute == @start
    or minute == @now
    or @calendar.has_edge(minute)
    or @agreement.changes_at(minute)
    or (minute > @now and any hours in @available { hours.has_edge(minute) })
}

spec fn Facts.starts_gap(self, window_start: Int, minute: Int) -> Bool {
  @calendar.is_gap(minute) and (minute == window_start or @is_cut(minute))
}

pub spec fn Facts.gap_count(self, start: Int, end: Int) -> Int {
  opaque

  claim if end <= start { result == 0 }

  range_list(start, end).count(minute => @starts_gap(start, minute))
}

pub proof fn gap_counts_once(facts: Facts, window: Span, span: Span) {
  require span.end <= window.end, facts.is_cut(span.start)
  require every minute in span.start..span.end { facts.calendar.is_gap(minute) }
  require every minute in span.start + 1..span.end { not facts.is_cut(minute) }

  claim facts.gap_count(window.start, span.end)
    == facts.gap_count(window.start, span.start) + Int(span.end > window.start)
  claim facts.gap_count(window.start, span.end) <= facts.gap_count(window.start, window.end)

  if span.end > window.start {
    first = max(span.start, window.start)
    count_grows(
      window.start,
      first,
      first + 1,
      minute => facts.starts_gap(window.start, minute),
      true,
    )
    count_grows(
      window.start,
      first + 1,
      span.end,
      minute => facts.starts_gap(window.start, minute),
      false,
    )
    range_list_join(window.start, span.end, window.end)
  }
}

pub proof fn no_gap_counts_nothing(facts: Facts, window: Span, span: Span) {
  require every minute in span.start..span.end { not facts.calendar.is_gap(minute) }

  claim facts.gap_count(window.start, span.end) == facts.gap_count(window.start, span.start)

  if span.end > window.start {
    count_grows(
      window.start,
      max(span.start, window.start),
      span.end,
      minute => facts.starts_gap(window.start, minute),
      false,
    )
  }
}

// ## Whose turn it is

// How things stand as a minute starts. `credit` and `owed` are the histories of the minutes before.
pub spec data Turn {
  is_free: List<Bool>,
  shares: Weights,
  credit: List<Weights>,
  owed: List<Weights>,
}

pub spec fn Turn.balance(self, sibling: Int) -> Int {
  total_of(@credit, sibling) - total_of(@owed, sibling)
}

// A tie goes to the larger share, and then to the sibling who is first in the family's list.
pub spec fn wins_tie(shares: Weights, first: Int, second: Int) -> Bool {
  (first_share, second_share) = (shares.get(first) else 0, shares.get(second) else 0)
  if first_share != second_share { first_share > second_share } else { first < second }
}

pub spec fn Turn.asks_before(self, first: Int, second: Int) -> Bool {
  @balance(first) < @balance(second)
    or (@balance(first) == @balance(second) and wins_tie(@shares, first, second))
}

pub spec fn Turn.asks_first(self, sibling: Int) -> Bool {
  @is_free.get(sibling) == true and every other, is_free in @is_free {
    if is_free and other != sibling { @asks_before(sibling, other) }
  }
}

pub spec fn Turn.proposal(self) -> Int? {
  opaque

  claim if result is some(sibling) { 0 <= sibling < @is_free.size and @asks_first(sibling) }
  claim every sibling in 0..@is_free.size {
    if @asks_first(sibling) { result == sibling }
  }

  range_list(0, @is_free.size).find_where(sibling => @asks_first(sibling))
}

pub spec fn Facts.latest_cut(self, minute: Int) -> Int {
  decreases minute - @start
  claim min(@start, minute) <= result <= minute

  if minute <= @start or @is_cut(minute) { minute } else { @latest_cut(minute - 1) }
}

pub spec fn Facts.turn(self, minute: Int, credit: List<Weights>) -> Turn {
  Turn {
    is_free: @available.map(hours => minute >= @now and hours.has(minute)),
    shares: @agreement.shares_at(minute),
    credit,
    owed: owed_history(@calendar, @agreement, @start, minute),
  }
}

pub spec fn alone(sibling: Int, siblings: Int) -> Weights {
  require 0 <= sibling < siblings <= Size.max_items()

  range_list(0, siblings).map(at => Weight(Int(at == sibling)))
}

// Like `ledger.credit_history`, but supposes that each gap is taken by the sibling who's proposed.
pub spec fn Facts.planned_credit(self, end: Int) -> List<Weights> {
  decreases end - @start

  if end <= @start { return [] }
  (earlier, minute) = (@planned_credit(end - 1), end - 1)
  if @calendar.is_covered_by_siblings(minute) { return earlier + [@calendar.visitors(minute)] }
  if not @calendar.is_gap(minute) { return earlier }

  gap_start = @latest_cut(minute)
  sibling = @turn(gap_start, @planned_credit(gap_start)).proposal() else return earlier
  earlier + [alone(sibling, @available.size)]
}

// How things stood at the start of the gap that has this minute.
pub spec fn Facts.turn_for(self, minute: Int) -> Turn {
  @turn(@latest_cut(minute), @planned_credit(@latest_cut(minute)))
}

pub proof fn cut_stays_latest(facts: Facts, cut: Int, minute: Int) {
  decreases minute - cut
  require facts.start <= cut <= minute, facts.is_cut(cut)
  require every later in cut + 1..=minute { not facts.is_cut(later) }

  claim facts.latest_cut(minute) == cut

  if cut < minute { cut_stays_latest(facts, cut, minute - 1) }
}

pub proof fn credit_grows_in_gap(facts: Facts, from: Int, to: Int) {
  decreases to - from
  require facts.start <= from <= to, facts.is_cut(from)
  require every minute in from..to { facts.calendar.is_gap(minute) }
  require every minute in from + 1..to { not facts.is_cut(minute) }

  spec earlier = facts.planned_credit(from)
  claim facts.planned_credit(to)
    == if facts.turn(from, earlier).proposal() is some(sibling) {
      earlier + repeated(alone(sibling, facts.available.size), to - from)
    } else {
      earlier
    }

  if from < to {
    credit_grows_in_gap(facts, from, to - 1)
    cut_stays_latest(facts, from, to - 1)
  }
}

pub proof fn credit_grows_outside_gaps(facts: Facts, from: Int, to: Int, cover: Cover) {
  decreases to - from
  require facts.start <= from <= to, cover is not :nobody
  require every minute in from..to { facts.calendar.has_cover(minute, cover) }

  spec earlier = facts.planned_credit(from)
  claim facts.planned_credit(to)
    == if cover is :siblings(present) { earlier + repeated(present, to - from) } else { earlier }

  if from < to { credit_grows_outside_gaps(facts, from, to - 1, cover) }
}

// ## Later changes of shares

pub proof fn earlier_turns_stay(facts: Facts, changed: Agreement, first_change: Int, minute: Int) {
  require facts.agreement.is_same_before(changed, first_change), minute < first_change

  claim identical(facts.turn_for(minute), Facts { ..facts, agreement: changed }.turn_for(minute))

  cut = facts.latest_cut(minute)
  latest_cut_stays(facts, changed, first_change, minute)
  planned_credit_stays(facts, changed, first_change, cut)
  turn_stays(facts, changed, first_change, cut, facts.planned_credit(cut))
}

proof fn latest_cut_stays(facts: Facts, changed: Agreement, first_change: Int, minute: Int) {
  decreases minute - facts.start
  require facts.agreement.is_same_before(changed, first_change), minute < first_change

  claim facts.latest_cut(minute) == Facts { ..facts, agreement: changed }.latest_cut(minute)

  agreement.earlier_shares_stay(facts.agreement, changed, first_change, minute)
  if minute > facts.start { latest_cut_stays(facts, changed, first_change, minute - 1) }
}

proof fn turn_stays(
  facts: Facts,
  changed: Agreement,
  first_change: Int,
  minute: Int,
  credit: List<Weights>,
) {
  require facts.agreement.is_same_before(changed, first_change), minute < first_change

  claim identical(
    facts.turn(minute, credit),
    Facts { ..facts, agreement: changed }.turn(minute, credit),
  )

  agreement.earlier_shares_stay(facts.agreement, changed, first_change, minute)
  ledger.owed_history_stays(
    facts.calendar, facts.agreement, changed, first_change, facts.start, minute,
  )
}

proof fn planned_credit_stays(facts: Facts, changed: Agreement, first_change: Int, end: Int) {
  decreases end - facts.start
  require facts.agreement.is_same_before(changed, first_change), end <= first_change

  claim facts.planned_credit(end) == Facts { ..facts, agreement: changed }.planned_credit(end)

  if end > facts.start {
    cut = facts.latest_cut(end - 1)
    latest_cut_stays(facts, changed, first_change, end - 1)
    planned_credit_stays(facts, changed, first_change, end - 1)
    planned_credit_stays(facts, changed, first_change, cut)
    turn_stays(facts, changed, first_change, cut, facts.planned_credit(cut))
  }
}
