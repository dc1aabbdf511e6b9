test "shares hold from their change until the next" {
  agreement = Agreement {
    opening: [1, 1],
    changes: [Change { start: 10, shares: [0, 1] }, Change { start: 20, shares: [2, 1] }],
  }

  for (start, first_share, end) in [(0, 1, 10), (9, 1, 10), (10, 0, 20), (20, 2, 99)] {
    var span = Span { start, end: 99 }
    expect agreement.trim(edit span)[0] == first_share
    expect span.end == end
  }
}

const day = Span { start: 1_440, end: 2_880 }

expect start_of_change(day, Moment.epoch()) == 1_440
expect start_of_change(day, Moment.epoch() + 25h + 1s) == 1_501
expect start_of_change(day, Moment.epoch() + 48h - 1s) is none
