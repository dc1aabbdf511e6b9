part of turns

// ## Counting gaps

pub proof fn gap_counts_once(facts: Facts, window: Span, span: Span) {
  require span.end <= window.end, facts.is_cut(span.start)
  require every minute in span.start..span.end { facts.calendar.is_gap(minute) }
  require every minute in span.start + 1..span.end { not facts.is_cut(minute) }

  claim facts.gap_count(window.start, span.end)
    == facts.gap_count(window.start, span.start) + Int(span.end > window.start)
  claim facts.gap_count(window.start, span.end) <= facts.gap_count(window.start, window.end)

  if span.end > window.start {
    first = max(span.start, window.start)
    count_grows(
      window.start,
      first + 1,
      span.end,
      minute => facts.starts_gap(window.start, minute),
      false,
    )
  }
}

pub proof fn no_gap_counts_nothing(facts: Facts, window: Span, span: Span) {
  require every minute in span.start..span.end { not facts.calendar.is_gap(minute) }

  claim facts.gap_count(window.start, span.end) == facts.gap_count(window.start, span.start)
}

// ## How the plan grows over minutes that are all alike

pub proof fn cut_stays_latest(facts: Facts, cut: Int, minute: Int) {
  decreases minute - cut
  require facts.start <= cut <= minute, facts.is_cut(cut)
  require every later in cut + 1..=minute { not facts.is_cut(later) }

  claim facts.latest_cut(minute) == cut

  if cut < minute { cut_stays_latest(facts, cut, minute - 1) }
}

pub proof fn plan_grows_in_gap(facts: Facts, from: Int, to: Int, shares: Weights) {
  decreases to - from
  require facts.start <= from <= to, facts.is_cut(from)
  require every minute in from..to {
    facts.calendar.is_gap(minute) and facts.agreement.shares_at(minute) == shares
  }

  require every minute in from + 1..to { not facts.is_cut(minute) }

  spec earlier = facts.plan(from)
  claim facts.plan(to)
    == if facts.turn(from, earlier).proposal() is some(sibling) {
      earlier.with_visit(alone(sibling, facts.available.size), shares, to - from)
    } else {
      earlier
    }

  if from < to {
    plan_grows_in_gap(facts, from, to - 1, shares)
    cut_stays_latest(facts, from, to - 1)
  }
}

pub proof fn plan_grows_outside_gaps(
  facts: Facts,
  from: Int,
  to: Int,
  cover: Cover,
  shares: Weights,
) {
  decreases to - from
  require facts.start <= from <= to, cover is not :nobody
  require every minute in from..to {
    facts.calendar.has_cover(minute, cover) and facts.agreement.shares_at(minute) == shares
  }

  spec earlier = facts.plan(from)
  claim facts.plan(to)
    == if cover is :siblings(present) {
      earlier.with_visit(present, shares, to - from)
    } else {
      earlier
    }

  if from < to { plan_grows_outside_gaps(facts, from, to - 1, cover, shares) }
}

// ## Proposals that are recorded as visits

// Whether `taken` has this minute as it would be if any proposal for it were a visit.
pub spec fn Facts.is_taken_in(self, taken: Calendar, minute: Int) -> Bool {
  taken.is_needed_at_home(minute) == @calendar.is_needed_at_home(minute)
    and taken.visits.size == @calendar.visits.size
    and every sibling, visits in @calendar.visits {
      taken.visits[sibling].has(minute)
        == (visits.has(minute)
          or (@calendar.is_gap(minute) and @turn_for(minute).proposal() == sibling))
    }
}

pub proof fn plan_is_history(facts: Facts, taken: Calendar, end: Int) {
  decreases end - facts.start
  require facts.available.size == facts.calendar.visits.size
  require every minute in facts.start..end { facts.is_taken_in(taken, minute) }

  claim facts.plan(end).credit == credit_history(taken, facts.start, end)
  claim facts.plan(end).owed == owed_history(taken, facts.agreement, facts.start, end)

  if end > facts.start {
    minute = end - 1
    plan_is_history(facts, taken, minute)
    if facts.calendar.is_covered_by_siblings(minute) {
      prove taken.is_covered_by_siblings(minute)
      prove taken.visitors(minute) == facts.calendar.visitors(minute)
    } else if facts.calendar.is_gap(minute) and facts.turn_for(minute).proposal() is some(sibling) {
      prove taken.visits[sibling].has(minute)
      prove taken.visitors(minute) == alone(sibling, facts.available.size)
    } else {
      prove not taken.is_covered_by_siblings(minute)
    }
  }
}

// ## Later changes of shares

pub proof fn earlier_turns_stay(facts: Facts, changed: Agreement, first_change: Int, minute: Int) {
  require facts.agreement.is_same_before(changed, first_change), minute < first_change

  claim identical(facts.turn_for(minute), Facts { ..facts, agreement: changed }.turn_for(minute))

  cut = facts.latest_cut(minute)
  latest_cut_stays(facts, changed, first_change, minute)
  plan_stays(facts, changed, first_change, cut)
  turn_stays(facts, changed, first_change, cut, facts.plan(cut))
}

proof fn latest_cut_stays(facts: Facts, changed: Agreement, first_change: Int, minute: Int) {
  decreases minute - facts.start
  require facts.agreement.is_same_before(changed, first_change), minute < first_change

  claim facts.latest_cut(minute) == Facts { ..facts, agreement: changed }.latest_cut(minute)

  agreement.earlier_shares_stay(facts.agreement, changed, first_change, minute)
  if minute > facts.start { latest_cut_stays(facts, changed, first_change, minute - 1) }
}

proof fn turn_stays(facts: Facts, changed: Agreement, first_change: Int, minute: Int, plan: Plan) {
  require facts.agreement.is_same_before(changed, first_change), minute < first_change

  claim identical(
    facts.turn(minute, plan),
    Facts { ..facts, agreement: changed }.turn(minute, plan),
  )
}

proof fn plan_stays(facts: Facts, changed: Agreement, first_change: Int, end: Int) {
  decreases end - facts.start
  require facts.agreement.is_same_before(changed, first_change), end <= first_change

  claim facts.plan(end) == Facts { ..facts, agreement: changed }.plan(end)

  if end > facts.start {
    cut = facts.latest_cut(end - 1)
    agreement.earlier_shares_stay(facts.agreement, changed, first_change, end - 1)
    latest_cut_stays(facts, changed, first_change, end - 1)
    plan_stays(facts, changed, first_change, end - 1)
    plan_stays(facts, changed, first_change, cut)
    turn_stays(facts, changed, first_change, cut, facts.plan(cut))
  }
}
