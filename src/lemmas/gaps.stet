// Why a gap's turn settles its offers.
part of gaps

proof fn first_offer_is_proposal(offers: [Offer], turn: Turn) {
  require are_in_turn_order(offers, turn)

  claim turn.proposal() == offers.first()?.sibling

  if offers.first() is some(first) { prove turn.asks_first(first.sibling) }
}

proof fn one_turn_per_gap(facts: Facts, window: Span, gap: Gap, minute: Int) {
  decreases minute - gap.span.start
  require facts.start <= gap.span.start, gap.is_rightly_cut(facts, window), gap.has(minute)

  claim facts.latest_cut(minute) == facts.latest_cut(gap.span.start)

  if minute > gap.span.start { one_turn_per_gap(facts, window, gap, minute - 1) }
}

pub proof fn listed_proposal_is_planned(facts: Facts, window: Span, gaps: [Gap], minute: Int) {
  require every gap in gaps {
    facts.start <= gap.span.start
      and gap.is_rightly_cut(facts, window)
      and are_in_turn_order(gap.offers, facts.turn_for(gap.span.start))
  }

  claim every sibling: Int {
    is_proposed(gaps, sibling, minute)
      == (is_listed(gaps, minute) and facts.turn_for(minute).proposal() == sibling)
  }

  prove every gap in gaps {
    if gap.has(minute) {
      facts.turn_for(minute).proposal() == gap.offers.first()?.sibling
    }
  } by {
    one_turn_per_gap(facts, window, gap, minute)
    first_offer_is_proposal(gap.offers, facts.turn_for(minute))
  }
}

pub proof fn turn_decides_offers(first: [Offer], second: [Offer], turn: Turn) {
  require are_in_turn_order(first, turn), are_in_turn_order(second, turn)

  claim first == second

  prove every offer in first {
    is_offered(first, offer.sibling) and turn.is_free[offer.sibling] and second.has(offer)
  }

  prove every offer in second {
    is_offered(second, offer.sibling) and turn.is_free[offer.sibling] and first.has(offer)
  }

  same_members_sorted(first, second, (a, b) => turn.asks_before(a.sibling, b.sibling))
}
