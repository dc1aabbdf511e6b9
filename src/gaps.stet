// Finds the time in which Dad needs company and has none, and proposes someone for it.
part lemmas/gaps

import ./agreement { Agreement }
import ./availability { Availability, Status }
import ./calendar { Calendar, Cover }
import ./hours { Span }
import ./ledger { Ledger }
import ./tally { Weight, Weights }
import ./turns { Facts, Turn, alone, wins_tie }

// `balance` is rounded to minutes, so a gap's offers may look out of order.
pub data Offer { sibling: Int, balance: Int }

// The first offer is the proposal. There are none if nobody is available, or the gap has passed.
// `declined_by` has those who would be offered it but for a decline, in the family's order.
pub data Gap { span: Span, offers: List<Offer>, declined_by: List<Int> }

// The ledger is kept from `history_start`, and the gaps that are inside `window` are listed.
pub data Search { history_start: Int, now: Int, window: Span, most: Int }
  where history_start <= window.start

pub data TooMany {}

// ## Terms for the claims

spec fn is_offered(offers: [Offer], sibling: Int) -> Bool {
  any offer in offers { offer.sibling == sibling }
}

spec fn Offer.is_from(self, ledger: Ledger) -> Bool {
  ledger.credited.minutes.get(@sibling) is some(credited)
    and ledger.owed.minutes.get(@sibling) is some(owed)
    and @balance == credited - owed
}

spec fn ticks_ahead(ledger: Ledger, sibling: Int) -> Int {
  (ledger.credited.ticks.get(sibling) else 0) - (ledger.owed.ticks.get(sibling) else 0)
}

// A gap that's to come is offered to just those who are available, and they are for all of it.
spec fn Gap.is_offered_to_available(self, available: [Availability], now: Int) -> Bool {
  every minute in @span.start..@span.end {
    every sibling, hours in available {
      is_offered(@offers, sibling) == (minute >= now and hours.has(minute))
    }
  }
}

// `declined_by` has just those who would be offered the gap but for a decline, once and in order.
spec fn Gap.shows_declines(self, available: [Availability], now: Int) -> Bool {
  (every i in 1..@declined_by.size { @declined_by[i - 1] < @declined_by[i] })
    and (every sibling in @declined_by { 0 <= sibling < available.size })
    and every minute in @span.start..@span.end {
      every sibling, hours in available {
        @declined_by.has(sibling) == (minute >= now and hours.status(minute) == :declined)
      }
    }
}

// Everyone who is free is asked, in their turn, and is shown with their real balance.
pub spec fn are_in_turn_order(offers: [Offer], turn: Turn) -> Bool {
  opaque

  (every sibling, is_free in turn.is_free { is_offered(offers, sibling) == is_free })
    and (every offer in offers {
      0 <= offer.sibling < turn.is_free.size
        and offer.balance == turn.balance(offer.sibling, :minutes)
    })
    and every i in 0..offers.size {
      every j in i + 1..offers.size { turn.asks_before(offers[i].sibling, offers[j].sibling) }
    }
}

pub spec fn Gap.has(self, minute: Int) -> Bool { @span.start <= minute < @span.end }

pub spec fn is_listed(gaps: [Gap], minute: Int) -> Bool {
  any gap in gaps { gap.has(minute) }
}

pub spec fn is_proposed(gaps: [Gap], sibling: Int, minute: Int) -> Bool {
  any gap in gaps { gap.has(minute) and gap.offers.first()?.sibling == sibling }
}

spec fn is_in_order(gaps: [Gap]) -> Bool {
  every i in 0..gaps.size {
    every j in i + 1..gaps.size { gaps[i].span.end <= gaps[j].span.start }
  }
}

pub spec fn Gap.is_rightly_cut(self, facts: Facts, window: Span) -> Bool {
  window.start <= @span.start
    and @span.end <= window.end
    and (@span.start == window.start or facts.is_cut(@span.start))
    and (@span.end == window.end or facts.is_cut(@span.end))
    and every minute in @span.start + 1..@span.end { not facts.is_cut(minute) }
}

// ## The search

// Each proposal is counted as taken when the later gaps are offered, so the siblings take turns.
// The walk always starts from the same place, so no proposal depends on the window. It fails if
// there are more than `search.most` gaps.
pub fn find(
  calendar: Calendar,
  available: [Availability],
  agreement: Agreement,
  search: Search,
) -> List<Gap> {
  // Every uncovered minute of the window is listed, and no other.
  claim if succeeds {
    every minute: Int {
      is_listed(result, minute)
        == (search.window.start <= minute < search.window.end and calendar.is_gap(minute))
    }
  }

  claim if succeeds {
    every gap in result { gap.is_offered_to_available(available, search.now) }
  }

  claim if succeeds {
    every gap in result { gap.shows_declines(available, search.now) }
  }

  // They're in order, and no minute is listed twice.
  claim if succeeds { is_in_order(result) }

  // They're cut where the rules say, and are refused only if that makes too many.
  spec facts = Facts {
    calendar,
    available,
    agreement,
    start: search.history_start,
    now: search.now,
  }

  claim if succeeds {
    every gap in result { gap.is_rightly_cut(facts, search.window) }
  }

  claim if succeeds {
    result.size == facts.gap_count(search.window.start, search.window.end)
  }

  claim fails == (facts.gap_count(search.window.start, search.window.end) > max(search.most, 0))

  // An offer's balance counts the visits and the proposals before its gap, even outside the window.
  claim if succeeds {
    every gap in result {
      are_in_turn_order(gap.offers, facts.turn_for(gap.span.start))
    }
  }

  Search { history_start, now, window, most } = search
  var gaps = List<Gap>(), ledger = Ledger(available.size), at = history_start
  while at < window.end {
    // The list is complete for the minutes before `at`.
    invariant every minute: Int {
      is_listed(gaps, minute) == (window.start <= minute < at and calendar.is_gap(minute))
    }

    // Each step starts at a cut, so it adds a whole gap or none.
    invariant at == window.end or facts.is_cut(at)
    invariant gaps.size == facts.gap_count(window.start, at) and gaps.size <= max(most, 0)

    // A new gap starts after all the others have ended.
    invariant is_in_order(gaps) and every gap in gaps { gap.span.end <= at }

    // The ledger has every minute before `at`, with each proposal counted as taken.
    invariant ledger.credited.history == facts.plan(at).credit
    invariant ledger.owed.history == facts.plan(at).owed

    var span = Span { start: at, end: if at < now { min(now, window.end) } else { window.end } }
    shares = agreement.trim(edit span)
    var cover = calendar.trim(edit span)
    if cover is :nobody {
      // Nobody is asked about a gap that has passed.
      statuses = if at < now {
        List<Status>()
      } else {
        availability.trim_by_each(available, edit span)
      }

      offers = rank(statuses, ledger, shares)

      proof turns.gap_counts_once(facts, window, span)
      spec turn = facts.turn(at, facts.plan(at))
      proof first_offer_is_proposal(offers, turn)
      proof turns.plan_grows_in_gap(facts, at, span.end, shares)
      if offers.first() is some(proposal) { cover = only(proposal.sibling, available.size) }
      if span.end > window.start {
        if gaps.size >= most { fail TooMany {} }
        proof turns.cut_stays_latest(facts, at, max(at, window.start))
        listed = Span { start: max(at, window.start), end: span.end }
        gaps.push(Gap { span: listed, offers, declined_by: who_declined(statuses) })
      }
    } else {
      proof turns.no_gap_counts_nothing(facts, window, span)
      proof turns.plan_grows_outside_gaps(facts, at, span.end, cover, shares)
    }

    ledger.record(span.minutes(), cover, shares)
    at = span.end
  }

  gaps
}

// Returns an offer for each sibling who is free, starting with the one who is furthest behind.
fn rank(statuses: [Status], ledger: Ledger, shares: Weights) -> List<Offer> {
  require statuses.is_empty() or statuses.size == shares.size

  claim every sibling in 0..statuses.size {
    is_offered(result, sibling) == (statuses[sibling] == :free)
  }

  claim every offer in result { offer.is_from(ledger) }
  claim every offer in result { 0 <= offer.sibling < statuses.size }
  claim every i in 0..result.size {
    every j in i + 1..result.size {
      ticks_ahead(ledger, result[i].sibling) < ticks_ahead(ledger, result[j].sibling)
        or (ticks_ahead(ledger, result[i].sibling) == ticks_ahead(ledger, result[j].sibling)
          and wins_tie(shares, result[i].sibling, result[j].sibling))
    }
  }

  var offers = List<Offer>()
  for sibling, status in statuses {
    invariant every offer in offers { 0 <= offer.sibling < sibling }
    invariant every i in 0..offers.size {
      every j in i + 1..offers.size { offers[i].sibling < offers[j].sibling }
    }

    if status == :free {
      offers.push(Offer { sibling, balance: ledger.balance(sibling) })
    }
  }

  // A tie goes to the larger share. The sort is stable, so after that the family's order decides.
  offers.sort_by(offer => (ledger.balance_in_ticks(offer.sibling), -shares[offer.sibling]))
  offers
}

fn who_declined(statuses: [Status]) -> List<Int> {
  claim every sibling, status in statuses { result.has(sibling) == (status == :declined) }
  claim every sibling in result { 0 <= sibling < statuses.size }
  claim every i in 1..result.size { result[i - 1] < result[i] }

  var siblings = List<Int>()
  for sibling, status in statuses {
    if status == :declined { siblings.push(sibling) }
  }

  siblings
}

fn only(sibling: Int, siblings: Size) -> Cover {
  require 0 <= sibling < siblings

  claim result is :siblings(present) and present == alone(sibling, siblings)

  :siblings(List.filled_by(siblings, at => Weight(Int(at == sibling))))
}

// ## What follows from the search's claims

// A minute's offers, with their order and their balances, aren't altered by changes of shares that
// start after it. Nor do they depend on the window, which may reach past those changes.
pub proof fn later_changes_alter_no_offer(
  calendar: Calendar,
  available: [Availability],
  before: Agreement,
  after: Agreement,
  first: Search,
  second: Search,
  minute: Int,
) {
  require before.is_same_before(after, minute + 1)
  require first.history_start == second.history_start, first.now == second.now

  claim if find(calendar, available, before, first) returns was {
    if find(calendar, available, after, second) returns became {
      every old_gap in was {
        every new_gap in became {
          if old_gap.has(minute) and new_gap.has(minute) { old_gap.offers == new_gap.offers }
        }
      }
    }
  }

  facts = Facts {
    calendar,
    available,
    agreement: before,
    start: first.history_start,
    now: first.now,
  }

  changed = Facts { ..facts, agreement: after }
  turns.earlier_turns_stay(facts, after, minute + 1, minute)
  if find(calendar, available, before, first) returns was {
    if find(calendar, available, after, second) returns became {
      prove every gap in was {
        if gap.has(minute) { are_in_turn_order(gap.offers, facts.turn_for(minute)) }
      } by {
        // In both lists, the gap's turn is also that of `minute`, wherever the window has cut it.
        one_turn_per_gap(facts, first.window, gap, minute)
      }

      prove every gap in became {
        if gap.has(minute) { are_in_turn_order(gap.offers, changed.turn_for(minute)) }
      } by {
        one_turn_per_gap(changed, second.window, gap, minute)
      }

      prove every old_gap in was {
        every new_gap in became {
          if old_gap.has(minute) and new_gap.has(minute) { old_gap.offers == new_gap.offers }
        }
      } by {
        turn_decides_offers(old_gap.offers, new_gap.offers, facts.turn_for(minute))
      }
    }
  }
}

// Whether `taken` is `calendar` with each proposal before `end` recorded as a visit.
spec fn records_proposals(taken: Calendar, calendar: Calendar, gaps: [Gap], end: Int) -> Bool {
  taken.need == calendar.need
    and taken.day_center == calendar.day_center
    and taken.visits.size == calendar.visits.size
    and every sibling, visits in calendar.visits {
      every minute: Int {
        if minute < end {
          taken.visits[sibling].has(minute)
            == (visits.has(minute) or is_proposed(gaps, sibling, minute))
        }
      }
    }
}

// An offer shows the balance that the ledger would give its sibling at the start of the gap, if
// every earlier proposal were recorded as a visit. The window here lists all of those, and no other
// window has different offers.
pub proof fn offer_foretells_balance(
  calendar: Calendar,
  available: [Availability],
  agreement: Agreement,
  search: Search,
  taken: Calendar,
  period: Span,
) {
  require search.window.start == search.history_start, period.start == search.history_start
  require available.size == calendar.visits.size

  claim if find(calendar, available, agreement, search) returns gaps {
    if ledger.add_up(taken, agreement, period) returns totals {
      every gap in gaps {
        if gap.span.start == period.end and records_proposals(taken, calendar, gaps, period.end) {
          every offer in gap.offers { offer.is_from(totals) }
        }
      }
    }
  }

  facts = Facts { calendar, available, agreement, start: search.history_start, now: search.now }
  if find(calendar, available, agreement, search) returns gaps {
    if period.end <= search.window.end and records_proposals(taken, calendar, gaps, period.end) {
      prove every minute in period.start..period.end { facts.is_taken_in(taken, minute) } by {
        listed_proposal_is_planned(facts, search.window, gaps, minute)
      }

      turns.plan_is_history(facts, taken, period.end)
    }
  }
}
