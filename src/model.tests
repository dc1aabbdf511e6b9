// Compares the rules with a plain model, which looks at one hour at a time. Shares add up to at
// most 6, so an hour always divides exactly, and the two have to agree to the minute.
import random
import ./agreement { Agreement, Change }
import ./calendar { Calendar }
import ./gaps { Gap, Offer, Search }
import ./hours { Hours, Span }
import ./ledger
import ./tally { Weights }

const hours_in_all = 16

type Hour = Int where 0 <= it < 12
type Length = Int where 1 <= it <= 5
type Who = Int where 0 <= it < 3
type SmallShare = Int where 0 <= it <= 2

type Kind = need | day_center | shift | visit(Who) | available(Who)
data Entry { kind: Kind, start: Hour, length: Length }

// The shares of `who` and the two after them, which are never all 0.
data NewShares { start: Hour, who: Who, is_double: Bool, next: SmallShare, last: SmallShare }

data World { entries: List<Entry>, changes: List<NewShares> }

fn NewShares.weights(self) -> Weights {
  shares: [SmallShare; 3] = [if @is_double { 2 } else { 1 }, @next, @last]
  List.filled_by(3, who => tally.Weight(shares[(who + 3 - @who) % 3]))
}

// ## The model

fn World.has(self, kind: Kind, hour: Int) -> Bool {
  @entries.any(entry => entry.kind == kind and entry.start <= hour < entry.start + entry.length)
}

fn World.shares(self, hour: Int) -> Weights {
  latest = @changes.filter(change => change.start <= hour).max_by(change => change.start)?.start
  change = @changes.first_where(each => some(each.start) == latest) else return [1, 1, 1]
  change.weights()
}

fn World.visitors(self, hour: Int) -> List<Int> { [0, 1, 2].filter(who => @has(:visit(who), hour)) }
fn World.free(self, hour: Int) -> List<Int> { [0, 1, 2].filter(who => @has(:available(who), hour)) }

fn World.falls_to_siblings(self, hour: Int) -> Bool {
  @has(:need, hour)
    and not @has(:day_center, hour)
    and not (@has(:shift, hour) and @visitors(hour).is_empty())
}

fn World.is_gap(self, hour: Int) -> Bool { @falls_to_siblings(hour) and @visitors(hour).is_empty() }

fn World.continues_gap(self, hour: Int, now: Int) -> Bool {
  @is_gap(hour - 1)
    and @entries.any(
      entry => entry.kind == :need and entry.start < hour < entry.start + entry.length
    )
    and not @changes.any(change => change.start == hour)
    and (hour < now or (hour > now and @free(hour) == @free(hour - 1)))
}

data Outcome { credited: List<Int> = [0, 0, 0], owed: List<Int> = [0, 0, 0], gaps: List<Gap> = [] }

fn World.outcome(self, now: Int) -> Outcome {
  var outcome = Outcome {}
  for hour in 0..hours_in_all {
    if not @falls_to_siblings(hour) { continue }

    (shares, end) = (@shares(hour), hour * 60 + 60)
    var present = @visitors(hour)
    if @is_gap(hour) {
      if not @continues_gap(hour, now) {
        offers = @free(hour)
          .filter(_ => hour >= now)
          .map(who => Offer { sibling: who, balance: outcome.credited[who] - outcome.owed[who] })
          .sorted_by(offer => (offer.balance, -shares[offer.sibling], offer.sibling))
        outcome.gaps.push(Gap { span: Span { start: hour * 60, end }, offers })
      }

      edit gap = outcome.gaps[outcome.gaps.size - 1]
      gap.span.end = end
      if gap.offers.first() is some(proposal) { present.push(proposal.sibling) }
    }

    for who in present { outcome.credited[who] += 60 / present.size }
    for who in 0..3 { outcome.owed[who] += 60 * shares[who] / shares.sum() }
  }

  outcome
}

// ## The same world, as the rules take it

fn World.hours_of(self, kind: Kind) -> Hours {
  spans = @entries
    .filter(entry => entry.kind == kind)
    .map(entry => Span { start: entry.start * 60, end: (entry.start + entry.length) * 60 })

  Hours.of(spans, if kind == :need { :kept_apart } else { :joined })
}

fn World.as_calendar(self) -> Calendar {
  Calendar {
    need: @hours_of(:need),
    day_center: @hours_of(:day_center),
    shifts: @hours_of(:shift),
    visits: [0, 1, 2].map(who => @hours_of(:visit(who))),
  }
}

fn World.as_agreement(self) -> Agreement {
  var changes =
    @changes.map(change => Change { start: change.start * 60, shares: change.weights() })
  changes.sort_by(change => change.start)
  changes.dedup_by(change => change.start)
  Agreement { opening: [1, 1, 1], changes }
}

// ## The comparison

// Generated lists are too short to make ties and overlaps common, so these are drawn from a seed.
fn random_world(seed: Int) -> World {
  var rng = random.new(u64(seed)), world = World { entries: [], changes: [] }
  for _ in 0..rng.below(30) {
    who = Who(rng.below(3))
    kind: Kind = match rng.below(12) {
      0 => :day_center
      1 => :shift
      2..=4 => :visit(who)
      5..=7 => :need
      else => :available(who)
    }

    world.entries.push(Entry { kind, start: rng.below(12), length: 1 + rng.below(5) })
  }

  for _ in 0..rng.below(4) {
    (start, who, is_double) = (rng.below(12), rng.below(3), rng.below(2) == 0)
    world.changes.push(NewShares { start, who, is_double, next: rng.below(3), last: rng.below(3) })
  }

  world
}

const all_hours = Span { start: 0, end: hours_in_all * 60 }

test "the ledger agrees with the model" {
  world = random_world(each(0..2_000))
  totals = ledger.add_up(world.as_calendar(), world.as_agreement(), all_hours)
  expected = world.outcome(now: hours_in_all)
  expect totals.credited.minutes == expected.credited and totals.owed.minutes == expected.owed
  expect totals.uncovered == expected.gaps.sum(gap => gap.span.end - gap.span.start)

  needed = List.filled_by(hours_in_all, hour => hour).filter(hour => world.has(:need, hour))
  at_home = needed.filter(hour => not world.has(:day_center, hour))
  expect totals.needed() == 60 * needed.size
  expect totals.at_day_center == 60 * (needed.size - at_home.size)
  expect totals.by_helpers == 60 * at_home.count(hour => not world.falls_to_siblings(hour))
}

test "the gaps and their offers agree with the model" {
  seed = each(0..2_000)
  (world, now) = (random_world(seed), seed % 8)
  available = [0, 1, 2].map(who => world.hours_of(:available(who)))
  search = Search { history_start: 0, now: now * 60, window: all_hours, most: hours_in_all }
  expect gaps.find(world.as_calendar(), available, world.as_agreement(), search)
    == world.outcome(now).gaps
}
