// Whether a sibling may accept some stretches of time.
part lemmas/acceptance_rule

import ./calendar { Calendar }
import ./gaps { Gap, Search, is_listed, is_proposed }
import ./hours { Hours, Span, includes }
import ./turns { Facts }

// A minute that isn't proposed to her. If it's in a gap, that's somebody else's turn, or nobody's.
pub data Refusal { minute: Int, is_gap: Bool }

// Returns the earliest minute of `stretches` that none of `listed` proposes to `sibling`.
pub fn refusal(listed: [Gap], sibling: Int, stretches: [Span]) -> Refusal? {
  claim every minute: Int {
    if includes(stretches, minute) and not is_proposed(listed, sibling, minute) {
      result is some(refused) and refused.minute <= minute
    }
  }

  claim if result is some(refused) {
    includes(stretches, refused.minute)
      and not is_proposed(listed, sibling, refused.minute)
      and refused.is_gap == is_listed(listed, refused.minute)
  }

  proposed = Hours.of(listed.filter_map(gap => {
    if gap.offers.first()?.sibling == sibling { some(gap.span) } else { none }
  }))

  minute = try stretches.filter_map(stretch => proposed.first_missing(stretch)).min()
  Refusal { minute, is_gap: listed.any(gap => gap.span.start <= minute < gap.span.end) }
}

// Nobody accepts a minute in which Dad needs no company or already has some, or one that has passed
// or that she isn't available for.
pub proof fn accepted_minute_was_open(
  facts: Facts,
  search: Search,
  sibling: Int,
  stretches: [Span],
  minute: Int,
) {
  require includes(stretches, minute), 0 <= sibling < facts.available.size

  claim if gaps.find(facts.calendar, facts.available, facts.agreement, search) returns listed {
    if refusal(listed, sibling, stretches) returns none {
      facts.calendar.is_gap(minute)
        and minute >= search.now
        and facts.available[sibling].has(minute)
    }
  }

  if gaps.find(facts.calendar, facts.available, facts.agreement, search) returns listed {
    if refusal(listed, sibling, stretches) returns none {
      prove is_proposed(listed, sibling, minute)
      prove is_listed(listed, minute)
    }
  }
}

// A gap isn't whole if the edge of the days that were asked for has cut it short.
spec fn is_whole(gap: Gap, facts: Facts) -> Bool {
  facts.is_cut(gap.span.start) and facts.is_cut(gap.span.end)
}

// Whether `after` is `before` with the proposal for each of `taken` recorded as a visit.
spec fn records_as_visits(after: Calendar, before: Calendar, taken: [Gap]) -> Bool {
  after == Calendar { ..before, visits: after.visits }
    and after.visits.size == before.visits.size
    and every sibling, visits in before.visits {
      visits.is_joined() and after.visits[sibling].is_joined() and every minute: Int {
        after.visits[sibling].has(minute)
          == (visits.has(minute) or is_proposed(taken, sibling, minute))
      }
    }
}

// Accepting whole gaps from one search changes the times and the offers of no gap in another.
pub proof fn whole_gaps_alter_no_other(
  facts: Facts,
  first: Search,
  taken: [Gap],
  after: Calendar,
  second: Search,
  minute: Int,
) {
  require first.history_start == second.history_start == facts.start
  require first.now == second.now == facts.now, facts.available.size == facts.calendar.visits.size
  require records_as_visits(after, facts.calendar, taken)
  require gaps.find(facts.calendar, facts.available, facts.agreement, first) returns listed
    and every gap in taken { listed.has(gap) and is_whole(gap, facts) }

  claim if gaps.find(facts.calendar, facts.available, facts.agreement, second) returns was {
    if gaps.find(after, facts.available, facts.agreement, second) returns became {
      is_listed(became, minute) == (is_listed(was, minute) and not after.has_visitor(minute))
        and every old_gap in was {
          every new_gap in became {
            if old_gap.has(minute) and new_gap.has(minute) {
              old_gap.span == new_gap.span and old_gap.offers == new_gap.offers
            }
          }
        }
    }
  }

  prove every at in facts.start..=second.window.end { is_kept(facts, after, at) } by {
    whole_gaps_keep_minute(facts, first.window, taken, after, at)
  }

  if gaps.find(facts.calendar, facts.available, facts.agreement, second) returns was {
    if gaps.find(after, facts.available, facts.agreement, second) returns became {
      prove every old_gap in was {
        every new_gap in became {
          if old_gap.has(minute) and new_gap.has(minute) {
            old_gap.span == new_gap.span and old_gap.offers == new_gap.offers
          }
        }
      } by {
        times_are_kept(facts, after, second.window, old_gap, new_gap, minute)
        turn_is_kept(facts, after, new_gap.span.start)
        gaps.turn_decides_offers(old_gap.offers, new_gap.offers, facts.turn_for(new_gap.span.start))
      }
    }
  }
}
