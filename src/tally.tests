expect split(90, [1, 1, 1]) == [30, 30, 30]
expect split(45, [1, 0, 1]) == [23, 0, 22]
expect split(100, [2, 1, 1]) == [50, 25, 25]
expect split(1, [99, 1]) == [1, 0]

test "odd minutes even out" {
  var tally = Tally(3)
  for _ in 0..10 { tally.add(45, [1, 1, 0]) }
  expect tally.minutes == [225, 225, 0]
}

test "it doesn't matter how the minutes are cut up" (pieces: List<u8>, a: Weight, b: Weight) {
  var tally = Tally(3), total = 0
  for piece in pieces {
    tally.add(piece, [a, b, 1])
    total += piece
  }

  expect tally.minutes == split(total, [a, b, 1])
}

// The second sibling's exact part of each of these minutes is about a half, and each rounds to
// nothing.
test "each different set of weights can move a total further from exact" {
  var tally = Tally(2)
  for share in 991..=1_000 { tally.add(1, [share, share - 1]) }
  expect tally.minutes == [10, 0]
}
