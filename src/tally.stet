// Divides whole minutes among siblings, so that none is lost or made up. Here and in the other
// rules, a sibling is a position in the family's list.

pub type Weight = Int where 0 <= it <= 1_000
pub type Weights = List<Weight> where it.sum() > 0

// Rounds each running total to the nearest minute, so the errors never add up.
pub fn split(minutes: Int, weights: Weights) -> List<Int> {
  require minutes >= 0

  claim result.size == weights.size and result.sum() == minutes

  // Each part is less than a minute from its exact share.
  claim every i in 0..weights.size {
    (result[i] * weights.sum() - minutes * weights[i]).abs() < weights.sum()
  }

  claim every i in 0..weights.size { result[i] >= 0 and (weights[i] > 0 or result[i] == 0) }

  whole: Int = weights.sum()
  var parts = List<Int>(), carry = whole / 2
  for at, weight in weights {
    invariant parts.size == at and 0 <= carry < whole
    invariant parts.sum() * whole + carry == minutes * weights[..at].sum() + whole / 2
    invariant every i in 0..at { parts[i] >= 0 and (weights[i] > 0 or parts[i] == 0) }

    due = minutes * weight + carry
    parts.push(due / whole)
    carry = due % whole
  }

  parts
}

// Minutes for each sibling. All the minutes that have the same weights are pooled and split as one.
// So the odd minutes don't keep going to one sibling, and it doesn't matter how time is cut up.
pub type Tally { pub readonly minutes: List<Int>, pools: Map<Weights, Int> }

pub fn Tally.new(siblings: Size) -> Tally {
  claim result.minutes.size == siblings and result.minutes.sum() == 0
  claim every each in result.minutes { each == 0 }

  Tally { minutes: List.filled(siblings, 0), pools: Map() }
}

pub fn Tally.add(edit self, added: Int, weights: Weights) {
  require added >= 0 and weights.size == @minutes.size

  claim @minutes.size == (old @minutes).size and @minutes.sum() == (old @minutes).sum() + added
  claim every i in 0..weights.size {
    if weights[i] == 0 { @minutes[i] == (old @minutes)[i] }
  }

  edit pool = @pools.get_or_insert(weights, 0)
  (before, after) = (split(pool, weights), split(pool + added, weights))
  pool += added

  for at in 0..weights.size { @minutes[at] += after[at] - before[at] }
}
