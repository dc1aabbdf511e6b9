// Whether a sibling may accept some stretches of time.
import ./gaps { Gap }
import ./hours { Hours, Span }

// A minute that isn't proposed to her. If it's in a gap, that's somebody else's turn, or nobody's.
pub data Refusal { minute: Int, is_gap: Bool }

// Returns the earliest minute of `stretches` that none of `listed` proposes to `sibling`.
pub fn refusal(listed: [Gap], sibling: Int, stretches: [Span]) -> Refusal? {
  proposed = Hours.of(listed.filter_map(gap => {
    if gap.offers.first()?.sibling == sibling { some(gap.span) } else { none }
  }))

  minute = try stretches.filter_map(stretch => proposed.first_missing(stretch)).min()
  Refusal { minute, is_gap: listed.any(gap => gap.span.start <= minute < gap.span.end) }
}
