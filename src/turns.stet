// The rules for gaps, stated a minute at a time. Only proofs use this: `gaps.find` is proved to
// follow it.
part lemmas/turns

import ./agreement { Agreement }
import ./availability { Availability }
import ./calendar { Calendar, Cover }
import ./hours { Span }
import ./ledger { count_grows, credit_history, owed_history }
import ./tally { Unit, Weight, Weights, exact_total, repeated, shared_sets, total_of }

// All that a gap depends on, which doesn't include the days that are asked for. The family's
// history begins at `start`.
pub data Facts {
  calendar: Calendar,
  available: List<Availability>,
  agreement: Agreement,
  start: Int,
  now: Int,
}

// ## Where gaps are cut

// Whether a gap can't run on from the minute before into this one.
pub spec fn Facts.is_cut(self, minute: Int) -> Bool {
  minute == @start
    or minute == @now
    or @calendar.has_edge(minute)
    or @agreement.changes_at(minute)
    or (minute > @now and any hours in @available { hours.changes_at(minute) })
}

spec fn Facts.starts_gap(self, window_start: Int, minute: Int) -> Bool {
  @calendar.is_gap(minute) and (minute == window_start or @is_cut(minute))
}

pub spec fn Facts.gap_count(self, start: Int, end: Int) -> Int {
  opaque

  claim if end <= start { result == 0 }

  range_list(start, end).count(minute => @starts_gap(start, minute))
}

// ## Whose turn it is

// The visitors and the shares in each minute that siblings covered, or are proposed for.
pub spec data Plan { credit: List<Weights>, owed: List<Weights> }

spec fn Plan.with_visit(self, visitors: Weights, shares: Weights, minutes: Int) -> Plan {
  Plan { credit: @credit + repeated(visitors, minutes), owed: @owed + repeated(shares, minutes) }
}

// How things stand as a minute starts. `plan` has the minutes before.
pub spec data Turn { is_free: List<Bool>, shares: Weights, plan: Plan }

pub spec fn Turn.balance(self, sibling: Int, unit: Unit) -> Int {
  total_of(@plan.credit, sibling, unit) - total_of(@plan.owed, sibling, unit)
}

// A tie goes to the larger share, and then to the sibling who is first in the family's list.
pub spec fn wins_tie(shares: Weights, first: Int, second: Int) -> Bool {
  (first_share, second_share) = (shares.get(first) else 0, shares.get(second) else 0)
  if first_share != second_share { first_share > second_share } else { first < second }
}

pub spec fn Turn.asks_before(self, first: Int, second: Int) -> Bool {
  @balance(first, :ticks) < @balance(second, :ticks)
    or (@balance(first, :ticks) == @balance(second, :ticks) and wins_tie(@shares, first, second))
}

pub spec fn Turn.asks_first(self, sibling: Int) -> Bool {
  @is_free.get(sibling) == true and every other, is_free in @is_free {
    if is_free and other != sibling { @asks_before(sibling, other) }
  }
}

pub spec fn Turn.proposal(self) -> Int? {
  opaque

  claim if result is some(sibling) { 0 <= sibling < @is_free.size and @asks_first(sibling) }
  claim every sibling in 0..@is_free.size {
    if @asks_first(sibling) { result == sibling }
  }

  range_list(0, @is_free.size).find_where(sibling => @asks_first(sibling))
}

pub spec fn Facts.latest_cut(self, minute: Int) -> Int {
  decreases minute - @start
  claim min(@start, minute) <= result <= minute

  if minute <= @start or @is_cut(minute) { minute } else { @latest_cut(minute - 1) }
}

pub spec fn Facts.turn(self, minute: Int, plan: Plan) -> Turn {
  Turn {
    is_free: @available.map(hours => minute >= @now and hours.has(minute)),
    shares: @agreement.shares_at(minute),
    plan,
  }
}

pub spec fn alone(sibling: Int, siblings: Int) -> Weights {
  require 0 <= sibling < siblings <= Size.max_items()

  range_list(0, siblings).map(at => Weight(Int(at == sibling)))
}

// Like the ledger's histories, but supposes that each gap is taken by the sibling who's proposed.
pub spec fn Facts.plan(self, end: Int) -> Plan {
  decreases end - @start

  if end <= @start { return Plan { credit: [], owed: [] } }
  (earlier, minute) = (@plan(end - 1), end - 1)
  shares = @agreement.shares_at(minute)
  if @calendar.is_covered_by_siblings(minute) {
    return earlier.with_visit(@calendar.visitors(minute), shares, 1)
  }

  if not @calendar.is_gap(minute) { return earlier }

  gap_start = @latest_cut(minute)
  sibling = @turn(gap_start, @plan(gap_start)).proposal() else return earlier
  earlier.with_visit(alone(sibling, @available.size), shares, 1)
}

// How things stood at the start of the gap that has this minute.
pub spec fn Facts.turn_for(self, minute: Int) -> Turn {
  @turn(@latest_cut(minute), @plan(@latest_cut(minute)))
}

// ## Rounding never decides whose turn it is

// Siblings who have had the same part in every minute are tied, wherever they are in the list.
pub proof fn same_records_are_tied(turn: Turn, first: Int, second: Int) {
  require every visitors in turn.plan.credit { visitors.get(first) == visitors.get(second) }
  require every shares in turn.plan.owed { shares.get(first) == shares.get(second) }

  claim turn.asks_before(first, second) == wins_tie(turn.shares, first, second)

  tally.same_weights_get_same_ticks(turn.plan.credit, first, second)
  tally.same_weights_get_same_ticks(turn.plan.owed, first, second)
}

spec fn Plan.exact_balance(self, sibling: Int, denominator: Int) -> Int {
  exact_total(@credit, sibling, denominator) - exact_total(@owed, sibling, denominator)
}

spec fn Plan.sets_shared_by(self, sibling: Int) -> Int {
  shared_sets(@credit, sibling) + shared_sets(@owed, sibling)
}

// Of two siblings, the one who is really further behind is asked first, unless that's by no more
// than a millionth of a minute for each group of visitors or set of shares that each has split. Any
// `denominator` will do that's a multiple of the sum of each of those.
pub proof fn further_behind_is_asked_first(turn: Turn, first: Int, second: Int, denominator: Int) {
  spec plan = turn.plan

  require denominator > 0, every visitors in plan.credit { denominator % visitors.sum() == 0 }
  require every shares in plan.owed { denominator % shares.sum() == 0 }

  spec behind_by = plan.exact_balance(second, denominator) - plan.exact_balance(first, denominator)
  spec sets = plan.sets_shared_by(first) + plan.sets_shared_by(second)
  claim if behind_by * 1_000_000 > sets * denominator { turn.asks_before(first, second) }

  tally.rounding_is_bounded(plan.credit, first, :ticks, denominator)
  tally.rounding_is_bounded(plan.owed, first, :ticks, denominator)
  tally.rounding_is_bounded(plan.credit, second, :ticks, denominator)
  tally.rounding_is_bounded(plan.owed, second, :ticks, denominator)
  if behind_by * 1_000_000 > sets * denominator {
    prove turn.balance(first, :ticks) * denominator < turn.balance(second, :ticks) * denominator
  }
}
