// How the ledger's totals and histories grow over minutes that are all alike.
part of ledger

// Minutes that are all alike are all counted, or none is.
pub proof fn count_grows(
  start: Int,
  from: Int,
  to: Int,
  counts: fn(Int) -> Bool,
  is_counted: Bool,
) {
  decreases to - from
  require start <= from <= to
  require every minute in from..to { counts(minute) == is_counted }

  claim range_list(start, to).count(counts)
    == range_list(start, from).count(counts) + if is_counted { to - from } else { 0 }

  if from < to { count_grows(start, from, to - 1, counts, is_counted) }
}

proof fn totals_grow(
  calendar: Calendar,
  start: Int,
  span: Span,
  cover: Cover,
  before: Ledger,
  after: Ledger,
) {
  require start <= span.start, before.has_totals(calendar, start, span.start)
  require every minute in span.start..span.end { calendar.has_cover(minute, cover) }

  spec minutes = span.end - span.start

  require after.at_day_center
    == before.at_day_center + if cover is :day_center { minutes } else { 0 }
  require after.by_siblings == before.by_siblings + if cover is :siblings(_) { minutes } else { 0 }
  require after.by_helpers == before.by_helpers + if cover is :helper { minutes } else { 0 }
  require after.uncovered == before.uncovered + if cover is :nobody { minutes } else { 0 }

  claim after.has_totals(calendar, start, span.end)

  (from, to) = (span.start, span.end)
  count_grows(start, from, to, at => calendar.is_covered_by_day_center(at), cover is :day_center)
  count_grows(start, from, to, at => calendar.is_covered_by_siblings(at), cover is :siblings(_))
  count_grows(start, from, to, at => calendar.is_covered_by_helper(at), cover is :helper)
  count_grows(start, from, to, at => calendar.is_gap(at), cover is :nobody)
  count_grows(start, from, to, at => calendar.need.has(at), cover is not :not_needed)
}

proof fn credit_grows(calendar: Calendar, start: Int, from: Int, to: Int, cover: Cover) {
  decreases to - from
  require start <= from <= to
  require every minute in from..to { calendar.has_cover(minute, cover) }

  spec earlier = credit_history(calendar, start, from)
  claim credit_history(calendar, start, to)
    == if cover is :siblings(present) { earlier + repeated(present, to - from) } else { earlier }

  if from < to { credit_grows(calendar, start, from, to - 1, cover) }
}

proof fn owed_grows(
  calendar: Calendar,
  agreement: Agreement,
  start: Int,
  from: Int,
  to: Int,
  cover: Cover,
  shares: Weights,
) {
  decreases to - from
  require start <= from <= to
  require every minute in from..to {
    calendar.has_cover(minute, cover) and agreement.shares_at(minute) == shares
  }

  spec earlier = owed_history(calendar, agreement, start, from)
  claim owed_history(calendar, agreement, start, to)
    == if cover is :siblings(_) { earlier + repeated(shares, to - from) } else { earlier }

  if from < to {
    owed_grows(calendar, agreement, start, from, to - 1, cover, shares)
  }
}

proof fn owed_history_stays(
  calendar: Calendar,
  before: Agreement,
  after: Agreement,
  first_change: Int,
  start: Int,
  end: Int,
) {
  decreases end - start
  require before.is_same_before(after, first_change), end <= first_change

  claim owed_history(calendar, before, start, end) == owed_history(calendar, after, start, end)

  if start < end {
    owed_history_stays(calendar, before, after, first_change, start, end - 1)
    agreement.earlier_shares_stay(before, after, first_change, end - 1)
  }
}
