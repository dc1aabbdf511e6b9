// Why recording whole gaps as visits leaves the other gaps' cuts and turns as they were.
part of acceptance_rule

// In `after`, the minute is as it was or has its proposal as a visit. It's no new cut, and it stays
// a cut if it's still in a gap.
spec fn is_kept(facts: Facts, after: Calendar, minute: Int) -> Bool {
  before = facts.calendar
  after.is_needed_at_home(minute) == before.is_needed_at_home(minute)
    and after.shifts.has(minute) == before.shifts.has(minute)
    and after.visits.size == before.visits.size == facts.available.size
    and (facts.is_taken_in(after, minute) or every sibling, visits in before.visits {
      after.visits[sibling].has(minute) == visits.has(minute)
    })
    and (not after.has_edge(minute) or facts.is_cut(minute))
    and (after.has_edge(minute) or not after.is_gap(minute) or not before.has_edge(minute))
}

proof fn whole_gaps_keep_minute(
  facts: Facts,
  window: Span,
  taken: [Gap],
  after: Calendar,
  minute: Int,
) {
  require records_as_visits(after, facts.calendar, taken)
  require facts.available.size == facts.calendar.visits.size
  require Int.min_value() <= facts.start <= minute <= Int.max_value()
  require every gap in taken {
    facts.start <= gap.span.start
      and is_whole(gap, facts)
      and gap.is_rightly_cut(facts, window)
      and gaps.are_in_turn_order(gap.offers, facts.turn_for(gap.span.start))
  }

  require if is_listed(taken, minute) { facts.calendar.is_gap(minute) }

  claim is_kept(facts, after, minute)

  gaps.listed_proposal_is_planned(facts, window, taken, minute)
  if is_listed(taken, minute) { prove facts.is_taken_in(after, minute) }

  // The gaps are whole, so their visits start and end only where there was a cut already.
  prove facts.is_cut(minute) or every gap in taken { gap.has(minute - 1) == gap.has(minute) }
}

proof fn latest_cut_is_kept(facts: Facts, after: Calendar, minute: Int) {
  decreases minute - facts.start
  require after.is_gap(minute), every at in facts.start..=minute { is_kept(facts, after, at) }

  claim Facts { ..facts, calendar: after }.latest_cut(minute) == facts.latest_cut(minute)

  if minute > facts.start and not facts.is_cut(minute) {
    latest_cut_is_kept(facts, after, minute - 1)
  }
}

proof fn plan_is_kept(facts: Facts, after: Calendar, end: Int) {
  decreases end - facts.start
  require every minute in facts.start..end { is_kept(facts, after, minute) }

  claim Facts { ..facts, calendar: after }.plan(end) == facts.plan(end)

  if end > facts.start {
    (changed, minute) = (Facts { ..facts, calendar: after }, end - 1)
    prove is_kept(facts, after, minute)
    plan_is_kept(facts, after, minute)
    if facts.calendar.is_covered_by_siblings(minute) {
      prove after.is_covered_by_siblings(minute)
      prove after.visitors(minute) == facts.calendar.visitors(minute)
    } else if after.is_covered_by_siblings(minute) {
      prove facts.is_taken_in(after, minute) and facts.calendar.is_gap(minute)
      prove facts.turn_for(minute).proposal() is not none
      if facts.turn_for(minute).proposal() is some(sibling) {
        prove after.visitors(minute) == turns.alone(sibling, facts.available.size)
      }
    } else if after.is_gap(minute) {
      prove facts.calendar.is_gap(minute)
      latest_cut_is_kept(facts, after, minute)
      plan_is_kept(facts, after, facts.latest_cut(minute))
      prove identical(changed.turn_for(minute), facts.turn_for(minute))
    } else {
      prove not facts.calendar.is_gap(minute)
    }
  }
}

proof fn times_are_kept(
  facts: Facts,
  after: Calendar,
  window: Span,
  was: Gap,
  became: Gap,
  minute: Int,
) {
  require was.has(minute), became.has(minute)
  require facts.start <= window.start,
    every at in facts.start..=window.end { is_kept(facts, after, at) }
  require was.is_rightly_cut(facts, window),
    became.is_rightly_cut(Facts { ..facts, calendar: after }, window)
  require every at in became.span.start..became.span.end { after.is_gap(at) }

  claim was.span == became.span
}

proof fn turn_is_kept(facts: Facts, after: Calendar, minute: Int) {
  require after.is_gap(minute), every at in facts.start..=minute { is_kept(facts, after, at) }

  claim identical(Facts { ..facts, calendar: after }.turn_for(minute), facts.turn_for(minute))

  latest_cut_is_kept(facts, after, minute)
  plan_is_kept(facts, after, facts.latest_cut(minute))
}
