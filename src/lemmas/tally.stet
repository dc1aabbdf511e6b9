// How a history's total follows from its pools.
part of tally

proof fn pool_grows(history: [Weights], weights: Weights, added: Int, other: Weights) {
  decreases added
  require added >= 0

  claim (history + repeated(weights, added)).count(each => each == other)
    == history.count(each => each == other) + if other == weights { added } else { 0 }

  if added > 0 { pool_grows(history, weights, added - 1, other) }
}

// More minutes with the same weights change only that pool's part of a total.
proof fn total_grows(history: [Weights], weights: Weights, added: Int, sibling: Int, unit: Unit) {
  decreases added
  require added >= 0

  spec pool = history.count(each => each == weights)
  claim total_of(history + repeated(weights, added), sibling, unit)
      - total_of(history, sibling, unit)
    == part_of(pool + added, weights, sibling, unit) - part_of(pool, weights, sibling, unit)

  if added > 0 {
    total_grows(history, weights, added - 1, sibling, unit)
    pool_grows(history, weights, added - 1, weights)
    total_grows_by_a_minute(history + repeated(weights, added - 1), weights, sibling, unit)
  }
}

proof fn total_grows_by_a_minute(history: [Weights], weights: Weights, sibling: Int, unit: Unit) {
  decreases history.size

  spec pool = history.count(each => each == weights)
  claim total_of(history + [weights], sibling, unit) - total_of(history, sibling, unit)
    == part_of(pool + 1, weights, sibling, unit) - part_of(pool, weights, sibling, unit)

  if history.first() is some(first) {
    others = history[1..].filter(each => each != first)
    total_grows_by_a_minute(others, weights, sibling, unit)
    prove (history + [weights])[1..] == history[1..] + [weights]
    prove if weights != first { others.count(each => each == weights) == pool } by {
      pool_is_kept(history[1..], first, weights)
    }

    prove (history + [weights]).count(each => each == first)
      == history.count(each => each == first) + Int(weights == first)
  }
}

proof fn pool_is_kept(history: [Weights], removed: Weights, kept: Weights) {
  require kept != removed

  claim history.filter(each => each != removed).count(each => each == kept)
    == history.count(each => each == kept)
}

proof fn exact_total_by_pool(history: [Weights], weights: Weights, sibling: Int, denominator: Int) {
  decreases history.size

  spec rate = (weights.get(sibling) else 0) * (denominator / weights.sum())
  claim exact_total(history, sibling, denominator)
    == history.count(each => each == weights) * rate
      + exact_total(history.filter(each => each != weights), sibling, denominator)

  if history.last() is some(last) {
    earlier = history[..history.size - 1]
    exact_total_by_pool(earlier, weights, sibling, denominator)
    prove history == earlier + [last]
  }
}

proof fn part_is_near(minutes: Int, weights: Weights, sibling: Int, unit: Unit, denominator: Int) {
  require minutes >= 0, denominator > 0, denominator % weights.sum() == 0

  spec weight = weights.get(sibling) else 0
  spec exact = minutes * (weight * (denominator / weights.sum())) * unit.per_minute
  claim (part_of(minutes, weights, sibling, unit) * denominator - exact).abs()
    <= if 0 < weight < weights.sum() { denominator - 1 } else { 0 }

  if 0 <= sibling < weights.size {
    (whole, part) = (weights.sum(), part_of(minutes, weights, sibling, unit))
    error = part * whole - minutes * unit.per_minute * weight
    prove error.abs() < whole
    prove if weight == 0 or weight >= whole { error == 0 }
  }
}
