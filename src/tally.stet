// Divides whole minutes among siblings, so that none is lost or made up. Here and in the other
// rules, a sibling is a position in the family's list.
part lemmas/tally

pub type Weight = Int where 0 <= it <= 1_000
pub type Weights = List<Weight> where it.sum() > 0

// Totals are shown in whole minutes, and compared in ticks. A minute's ticks divide exactly among
// any group of visitors, and by shares that add up to 16 or less, or to 100 or 1,000.
pub table Unit | per_minute: Int {
  minutes      | 1
  ticks        | 36_036_000
}

// What the first `count` siblings get between them, to the nearest minute.
spec fn running_total(minutes: Int, weights: Weights, count: Int) -> Int {
  require 0 <= count <= weights.size

  (minutes * weights[..count].sum() + weights.sum() / 2) / weights.sum()
}

// A sibling's part of `minutes`. Parts in minutes have to add up, so each goes by the running
// total. One in ticks is rounded down on its own, so that a sibling's position makes no difference
// to it.
spec fn part_of(minutes: Int, weights: Weights, sibling: Int, unit: Unit) -> Int {
  opaque

  if not 0 <= sibling < weights.size { return 0 }
  match unit {
    :minutes =>
      running_total(minutes, weights, sibling + 1) - running_total(minutes, weights, sibling)
    :ticks => minutes * Unit.ticks.per_minute * weights[sibling] / weights.sum()
  }
}

// A history lists the weights of each minute that's to be divided. A sibling's total has one part
// for each different set of weights, which is of all the minutes that have that set.
pub spec fn total_of(history: [Weights], sibling: Int, unit: Unit) -> Int {
  decreases history.size

  weights = history.first() else return 0
  part_of(history.count(each => each == weights), weights, sibling, unit)
    + total_of(history[1..].filter(each => each != weights), sibling, unit)
}

pub spec fn repeated(weights: Weights, minutes: Int) -> List<Weights> {
  if minutes <= 0 { [] } else { repeated(weights, minutes - 1) + [weights] }
}

// Rounds each running total to the nearest minute, so the errors never add up.
pub fn split(minutes: Int, weights: Weights) -> List<Int> {
  require minutes >= 0

  claim result.size == weights.size and result.sum() == minutes
  claim every i in 0..weights.size { result[i] == part_of(minutes, weights, i, :minutes) }

  // Each part is less than a minute from its exact share.
  claim every i in 0..weights.size {
    (result[i] * weights.sum() - minutes * weights[i]).abs() < weights.sum()
  }

  claim every i in 0..weights.size { result[i] >= 0 and (weights[i] > 0 or result[i] == 0) }

  whole: Int = weights.sum()
  var parts = List<Int>(), carry = whole / 2
  for at, weight in weights {
    invariant parts.size == at and 0 <= carry < whole
    invariant parts.sum() * whole + carry == minutes * weights[..at].sum() + whole / 2

    prove parts.sum() == running_total(minutes, weights, at)
    due = minutes * weight + carry
    parts.push(due / whole)
    carry = due % whole
    prove parts.sum() * whole + carry == minutes * weights[..at + 1].sum() + whole / 2
    prove parts.sum() == running_total(minutes, weights, at + 1)
    prove parts[at] == part_of(minutes, weights, at, :minutes)
  }

  parts
}

fn ticks_for(minutes: Int, weight: Weight, whole: Int) -> Int {
  minutes * Unit.ticks.per_minute * weight / whole
}

// Each sibling's total, in both units. All the minutes that have the same weights are pooled and
// split as one. So the odd minutes don't keep going to one sibling, and it doesn't matter how time
// is cut up.
pub type Tally {
  pub readonly minutes: List<Int>,
  pub readonly ticks: List<Int>,
  pools: Map<Weights, Int>,
  pub readonly history: ProofOnly<List<Weights>> = proof_only([]),
}
  claim every i in 0..@minutes.size { @minutes[i] == total_of(@history, i, :minutes) }
  claim @ticks.size == @minutes.size
  claim every i in 0..@ticks.size { @ticks[i] == total_of(@history, i, :ticks) }
  claim every weights: Weights {
    (@pools.get(weights) else 0) == @history.count(each => each == weights)
  }

pub fn Tally.new(siblings: Size) -> Tally {
  claim result.minutes.size == siblings and result.minutes.sum() == 0
  claim every each in result.minutes { each == 0 }
  claim result.history.size == 0

  Tally { minutes: List.filled(siblings, 0), ticks: List.filled(siblings, 0), pools: Map() }
}

pub fn Tally.add(edit self, added: Int, weights: Weights) {
  require added >= 0 and weights.size == @minutes.size

  claim @history == old @history + repeated(weights, added)
  claim @minutes.size == (old @minutes).size and @minutes.sum() == (old @minutes).sum() + added
  claim every i in 0..weights.size {
    if weights[i] == 0 { @minutes[i] == (old @minutes)[i] }
  }

  edit pool = @pools.get_or_insert(weights, 0)
  (before, after) = (split(pool, weights), split(pool + added, weights))
  for at in 0..weights.size { @minutes[at] += after[at] - before[at] }

  whole: Int = weights.sum()
  for at, weight in weights {
    if weight == 0 { continue }
    @ticks[at] += ticks_for(pool + added, weight, whole) - ticks_for(pool, weight, whole)
  }

  pool += added

  prove every i in 0..weights.size {
    @minutes[i] == total_of(@history + repeated(weights, added), i, :minutes)
  } by {
    total_grows(@history, weights, added, i, :minutes)
  }

  prove every i in 0..weights.size {
    @ticks[i] == total_of(@history + repeated(weights, added), i, :ticks)
  } by {
    total_grows(@history, weights, added, i, :ticks)
  }

  prove every other: Weights {
    (@history + repeated(weights, added)).count(each => each == other)
      == @history.count(each => each == other) + if other == weights { added } else { 0 }
  } by {
    pool_grows(@history, weights, added, other)
  }

  @history = proof_only(@history + repeated(weights, added))
}

// ## How far rounding can move a total

// A sibling's minutes with no rounding are a fraction. This is its numerator, over `denominator`.
pub spec fn exact_total(history: [Weights], sibling: Int, denominator: Int) -> Int {
  history.sum(weights => (weights.get(sibling) else 0) * (denominator / weights.sum()))
}

// Counts the different sets of weights by which a sibling splits minutes with somebody else.
pub spec fn shared_sets(history: [Weights], sibling: Int) -> Int {
  decreases history.size
  claim result >= 0

  weights = history.first() else return 0
  Int(0 < (weights.get(sibling) else 0) < weights.sum())
    + shared_sets(history[1..].filter(each => each != weights), sibling)
}

// A total is less than one `unit` from exact for each of those sets, however long the history is.
// Any `denominator` will do that's a multiple of every set's sum.
pub proof fn rounding_is_bounded(history: [Weights], sibling: Int, unit: Unit, denominator: Int) {
  decreases history.size
  require denominator > 0, every weights in history { denominator % weights.sum() == 0 }

  spec exact = exact_total(history, sibling, denominator) * unit.per_minute
  claim (total_of(history, sibling, unit) * denominator - exact).abs()
    <= shared_sets(history, sibling) * (denominator - 1)

  if history.first() is some(first) {
    others = history[1..].filter(each => each != first)
    rounding_is_bounded(others, sibling, unit, denominator)
    exact_total_by_pool(history, first, sibling, denominator)
    part_is_near(history.count(each => each == first), first, sibling, unit, denominator)
  }
}

pub proof fn same_weights_get_same_ticks(history: [Weights], one: Int, another: Int) {
  decreases history.size
  require every weights in history { weights.get(one) == weights.get(another) }

  claim total_of(history, one, :ticks) == total_of(history, another, :ticks)

  if history.first() is some(first) {
    same_weights_get_same_ticks(history[1..].filter(each => each != first), one, another)
  }
}
