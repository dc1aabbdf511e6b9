// Compares the ledger and the gaps with the model, on random calendars.
import random { Rng }
import ./agreement { Agreement, Change }
import ./availability { Availability }
import ./calendar { Calendar }
import ./gaps { Search }
import ./hours { Hours, Span }
import ./ledger
import ./model { Slot }
import ./tally { Weight, Weights }

const slots_in_all = 16

// With `whole_hours`, three siblings' shares add up to at most 6, so nothing is rounded and ties
// are common. With `odd_minutes`, nearly everything is rounded.
type Grain = whole_hours | odd_minutes

type Kind = need | day_center | shift | visit(Int) | available(Int) | decline(Int)

// These two count in slots.
data Entry { kind: Kind, start: Int, end: Int }
data NewShares { start: Int, shares: List<Int> }

data World {
  siblings: Size,
  slot_minutes: Int,
  entries: List<Entry> = [],
  changes: List<NewShares> = [],
}

// Generated lists are too short to make ties and overlaps common, so these are drawn from a seed.
fn random_world(edit rng: Rng, grain: Grain) -> World {
  var world = match grain {
    :whole_hours => World { siblings: 3, slot_minutes: 60 }
    :odd_minutes => World { siblings: 1 + rng.below(5), slot_minutes: 1 + rng.below(7) }
  }

  for _ in 0..rng.below(30) {
    who = rng.below(world.siblings)
    kind: Kind = match rng.below(12) {
      0 => :day_center
      1 => :shift
      2..=4 => :visit(who)
      5..=7 => :need
      else => :available(who)
    }

    start = rng.below(12)
    world.entries.push(Entry { kind, start, end: start + 1 + rng.below(5) })
  }

  for _ in 0..rng.below(if grain == :whole_hours { 4 } else { 8 }) {
    largest = if grain == :whole_hours or rng.below(2) == 0 { 2 } else { 1_000 }
    var shares = List<Int>()
    for _ in 0..world.siblings { shares.push(rng.below(largest + 1)) }
    shares[rng.below(world.siblings)] = 1 + rng.below(largest)
    world.changes.push(NewShares { start: rng.below(12), shares })
  }

  for _ in 0..rng.below(8) {
    (who, start) = (rng.below(world.siblings), rng.below(12))
    world.entries.push(Entry { kind: :decline(who), start, end: start + 1 + rng.below(5) })
  }

  world.changes.sort_by(change => change.start)
  world.changes.dedup_by(change => change.start)
  world
}

// ## The world, as the model takes it

fn World.has(self, kind: Kind, slot: Int) -> Bool {
  @entries.any(entry => entry.kind == kind and entry.start <= slot < entry.end)
}

fn World.slots(self) -> List<Slot> {
  need = @entries.filter(entry => entry.kind == :need)
  need_ends = model.cutting_ends(need.map(entry => (entry.start, entry.end)))
  List.filled_by(slots_in_all, at => Slot {
    start: at * @slot_minutes,
    end: (at + 1) * @slot_minutes,
    is_needed: @has(:need, at),
    is_after_need_ends: need_ends.has(at),
    is_at_day_center: @has(:day_center, at),
    has_helper: @has(:shift, at),
    is_booked: false,
    is_visiting: List.filled_by(@siblings, who => @has(:visit(who), at)),
    is_available: List.filled_by(@siblings, who => @has(:available(who), at)),
    has_declined: List.filled_by(@siblings, who => @has(:decline(who), at)),
    shares: @changes.last_where(change => change.start <= at)?.shares
      else List.filled(@siblings, 1),
    has_new_shares: @changes.any(change => change.start == at),
  })
}

// ## The same world, as the rules take it

fn World.span(self, start: Int, end: Int) -> Span {
  Span { start: start * @slot_minutes, end: end * @slot_minutes }
}

fn World.spans_of(self, kind: Kind) -> List<Span> {
  @entries.filter(entry => entry.kind == kind).map(entry => @span(entry.start, entry.end))
}

fn World.hours_of(self, kind: Kind) -> Hours {
  if kind == :need { Hours.cut_at_ends(@spans_of(kind)) } else { Hours.of(@spans_of(kind)) }
}

fn World.as_availability(self) -> List<Availability> {
  List.filled_by(@siblings, who => {
    Availability.of(@spans_of(:available(who)), @spans_of(:decline(who)))
  })
}

fn World.as_calendar(self) -> Calendar {
  Calendar {
    need: @hours_of(:need),
    day_center: @hours_of(:day_center),
    shifts: @hours_of(:shift),
    visits: List.filled_by(@siblings, who => @hours_of(:visit(who))),
  }
}

fn weights(shares: [Int]) -> Weights { shares.map(share => Weight(share)) }

fn World.as_agreement(self) -> Agreement {
  Agreement {
    opening: weights(List.filled(@siblings, 1)),
    changes: @changes.map(each => Change {
      start: each.start * @slot_minutes,
      shares: weights(each.shares),
    }),
  }
}

// ## The comparison

test "the ledger agrees with the model, and is near to exact" {
  grain = each(Grain.all)
  var rng = random.new(u64(each(0..2_000)))
  world = random_world(edit rng, grain)
  period = world.span(0, slots_in_all)
  totals = ledger.add_up(world.as_calendar(), world.as_agreement(), period)
  expected = model.outcome(world.slots(), period.end)

  expect totals.needed() == expected.needed and totals.at_day_center == expected.at_day_center
  expect totals.by_siblings == expected.by_siblings and totals.by_helpers == expected.by_helpers
  expect totals.uncovered == expected.uncovered
  expect List.filled_by(world.siblings, who => totals.balance(who)).sum() == 0

  for (tally, pools) in [(totals.credited, expected.credited), (totals.owed, expected.owed)] {
    expect tally.minutes == List.filled_by(world.siblings, who => pools.rounded(who))
    for who, minutes in tally.minutes {
      error = (F64(minutes) - pools.exact(who)).abs()
      expect error == 0.0 or (grain == :odd_minutes and error < F64(pools.shared_sets(who)))
    }
  }
}

test "the gaps and their offers agree with the model, in any window" {
  grain = each(Grain.all)
  var rng = random.new(u64(each(0..2_000)))
  world = random_world(edit rng, grain)
  available = world.as_availability()
  now = rng.below(8) * world.slot_minutes
  start = rng.below(12)
  part = world.span(start, start + 1 + rng.below(5))

  for window in [world.span(0, slots_in_all), part] {
    expected = model.gaps_between(world.slots(), now, window.start, window.end)
    search = Search { history_start: 0, now, window, most: expected.size }
    found = gaps.find(world.as_calendar(), available, world.as_agreement(), search).map(gap => {
      offers = gap.offers.map(offer => (offer.sibling, offer.balance))
      model.Gap { start: gap.span.start, end: gap.span.end, offers, declined_by: gap.declined_by }
    })

    expect found == expected
  }
}
