// A plain model of NOTES.md, which uses none of the program's code. model_rules.tests compares the
// calculation with it, and model_server.tests the whole server.

// A stretch of time in which nothing changes. The lists have an item for each sibling.
pub data Slot {
  start: Int,
  end: Int,
  is_needed: Bool,
  is_after_need_ends: Bool,  // It starts at one of the `cutting_ends` of the periods of need.
  is_at_day_center: Bool,
  has_helper: Bool,
  is_booked: Bool,  // A helper who hasn't been removed has an unconfirmed shift.
  is_visiting: List<Bool>,
  is_available: List<Bool>,  // This goes by their schedules alone.
  has_declined: List<Bool>,
  shares: List<Int>,
  has_new_shares: Bool,
}

fn Slot.is_gap(self) -> Bool {
  @is_needed and not @is_at_day_center and not @is_visiting.has(true) and not @has_helper
}

// Returns those who would be offered the slot if nobody had declined it.
fn Slot.candidates(self, now: Int) -> List<Int> {
  List.filled_by(@shares.size, who => Int(who)).filter(who => @start >= now and @is_available[who])
}

fn Slot.offered_to(self, now: Int) -> List<Int> {
  @candidates(now).filter(who => not @has_declined[who])
}

fn Slot.declined_by(self, now: Int) -> List<Int> {
  @candidates(now).filter(who => @has_declined[who])
}

fn Slot.continues_gap(self, previous: Slot, now: Int) -> Bool {
  previous.is_gap()
    and not @is_after_need_ends
    and not @has_new_shares
    and @start != now
    and @offered_to(now) == previous.offered_to(now)
    and @declined_by(now) == previous.declined_by(now)
}

// Takes each period's start and end. Returns the ends of those that aren't inside a longer one.
pub fn cutting_ends(periods: [(Int, Int)]) -> List<Int> {
  periods
    .filter(((start, end)) => {
      not periods.any(((from, to)) => from <= start and end <= to and to - from > end - start)
    })
    .map(((_, end)) => end)
}

// The minutes that are to be divided by each set of weights.
pub type Pools { minutes: Map<List<Int>, Int> = Map() }

fn Pools.add(edit self, slot: Slot, weights: List<Int>) {
  @minutes.get_or_insert(weights, 0) += slot.end - slot.start
}

pub fn Pools.rounded(self, who: Int) -> Int {
  var total = 0
  for weights, minutes in @minutes {
    total += nearest(minutes * weights[..who + 1].sum(), weights.sum())
    total -= nearest(minutes * weights[..who].sum(), weights.sum())
  }

  total
}

fn nearest(numerator: Int, denominator: Int) -> Int {
  numerator / denominator + Int(2 * (numerator % denominator) >= denominator)
}

pub fn Pools.exact(self, who: Int) -> F64 {
  var total = 0.0
  for weights, minutes in @minutes { total += F64(minutes * weights[who]) / F64(weights.sum()) }

  total
}

// Returns a sibling's exact minutes, as a fraction over `denominator`.
fn Pools.numerator(self, who: Int, denominator: i128) -> i128 {
  var total: i128 = 0
  for weights, minutes in @minutes {
    total += denominator / weights.sum() * minutes * weights[who]
  }

  total
}

pub fn Pools.shared_sets(self, who: Int) -> Int {
  @minutes.count((weights, _) => 0 < weights[who] < weights.sum())
}

// Each offer is a sibling and their balance.
pub data Gap {
  start: Int,
  end: Int,
  offers: List<(Int, Int)>,
  declined_by: List<Int>,
  booked: Int = 0,
}

pub data Outcome {
  needed: Int = 0,
  at_day_center: Int = 0,
  by_siblings: Int = 0,
  by_helpers: Int = 0,
  uncovered: Int = 0,
  credited: Pools = Pools {},
  owed: Pools = Pools {},
}

fn Outcome.add(edit self, slot: Slot) {
  if not slot.is_needed { return }

  minutes = slot.end - slot.start
  @needed += minutes
  if slot.is_at_day_center {
    @at_day_center += minutes
  } else if slot.is_visiting.has(true) {
    @by_siblings += minutes
    @credited.add(slot, slot.is_visiting.map(is_there => Int(is_there)))
    @owed.add(slot, slot.shares)
  } else if slot.has_helper {
    @by_helpers += minutes
  } else {
    @uncovered += minutes
  }
}

pub fn Outcome.balance(self, who: Int) -> Int { @credited.rounded(who) - @owed.rounded(who) }

// Returns a sibling's balance with no rounding, over a denominator that's the same for all of them.
fn Outcome.exact_balance(self, who: Int) -> i128 {
  var denominator: i128 = 1
  for weights in @credited.minutes.keys() + @owed.minutes.keys() {
    if denominator % weights.sum() != 0 { denominator *= weights.sum() }
  }

  @credited.numerator(who, denominator) - @owed.numerator(who, denominator)
}

pub fn outcome(slots: [Slot], end: Int) -> Outcome {
  var so_far = Outcome {}
  for slot in slots {
    if slot.start < end { so_far.add(slot) }
  }

  so_far
}

// Finds the gaps in all of the slots, and only then cuts them to the window.
pub fn gaps_between(slots: [Slot], now: Int, start: Int, end: Int) -> List<Gap> {
  var so_far = Outcome {}, gaps = List<Gap>()
  for at, slot in slots {
    var planned = copy slot
    if slot.is_gap() {
      if at == 0 or not slot.continues_gap(slots[at - 1], now) {
        offers = slot.offered_to(now)
          .sorted_by(who => (so_far.exact_balance(who), -slot.shares[who], who))
          .map(who => (who, so_far.balance(who)))
        gaps.push(Gap {
          start: slot.start,
          end: slot.end,
          offers,
          declined_by: slot.declined_by(now),
        })
      }

      edit gap = gaps[gaps.size - 1]
      gap.end = slot.end
      if slot.is_booked and start <= slot.start < end { gap.booked += slot.end - slot.start }
      if gap.offers.first() is some((who, _)) { planned.is_visiting[who] = true }
    }

    so_far.add(planned)
  }

  gaps
    .map(gap => Gap { ..gap, start: max(gap.start, start), end: min(gap.end, end) })
    .filter(gap => gap.start < gap.end)
}
