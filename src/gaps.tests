import ./agreement { Change }
import ./hours { Hours }

fn spans(ends: [(Int, Int)]) -> List<Span> { ends.map(((start, end)) => Span { start, end }) }
fn during(ends: [(Int, Int)]) -> Hours { Hours.of(spans(ends)) }

const equal_shares = Agreement { opening: [1, 1, 1], changes: [] }

fn needing(need: [(Int, Int)], first_siblings_visits: [(Int, Int)] = []) -> Calendar {
  Calendar {
    need: Hours.cut_at_ends(spans(need)),
    day_center: during([]),
    shifts: during([]),
    visits: [during(first_siblings_visits), during([]), during([])],
  }
}

fn free_during(ends: [(Int, Int)]) -> Availability { Availability.of(spans(ends), []) }
fn always_available() -> List<Availability> { List.filled(3, free_during([(0, 1_000)])) }

fn between(start: Int, end: Int, now: Int = 0) -> Search {
  Search { history_start: 0, now, window: Span { start, end }, most: 10 }
}

fn proposals(gaps: [Gap]) -> List<Int?> { gaps.map(gap => gap.offers.first()?.sibling) }

test "siblings take turns in proportion to their shares, as those change" {
  calendar = needing(List.filled_by(7, at => (at * 60, at * 60 + 60)))
  agreement = Agreement { opening: [1, 1, 1], changes: [Change { start: 180, shares: [0, 1, 3] }] }
  expect proposals(find(calendar, always_available(), agreement, between(0, 1_000)))
    == [0, 1, 2, 2, 1, 2, 2]
}

test "a gap is cut where someone's availability changes, and goes to the one furthest behind" {
  calendar = needing([(0, 90), (100, 200)], [(0, 90)])
  available = [free_during([(0, 180)]), free_during([(130, 160)]), free_during([])]
  gaps = find(calendar, available, equal_shares, between(0, 1_000))
  expect gaps.map(gap => gap.span) == spans([(100, 130), (130, 160), (160, 180), (180, 200)])
  expect proposals(gaps) == [0, 1, 0, none]
  expect gaps[1].offers == [Offer { sibling: 1, balance: -40 }, Offer { sibling: 0, balance: 80 }]
}

test "the part of a gap that has passed is offered to nobody" {
  gaps = find(needing([(0, 90)]), always_available(), equal_shares, between(0, 1_000, now: 30))
  expect gaps.map(gap => gap.span) == spans([(0, 30), (30, 90)]) and proposals(gaps) == [none, 0]
}

test "a window cuts a gap without changing who gets it" {
  gaps = find(needing([(0, 60), (60, 120)]), always_available(), equal_shares, between(90, 100))
  expect gaps.map(gap => gap.span) == spans([(90, 100)]) and proposals(gaps) == [1]
}

test "too many gaps are refused, and not cut short" {
  calendar = needing(List.filled_by(11, at => (at, at + 1)))
  expect find(calendar, always_available(), equal_shares, between(0, 10)).size == 10
  expect find(calendar, always_available(), equal_shares, between(0, 11)) fails TooMany {}
}
