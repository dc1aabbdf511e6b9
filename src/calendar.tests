fn between(start: Int, end: Int) -> Hours { Hours.of([Span { start, end }]) }

test "the day center comes first, then siblings, and then a helper" {
  calendar = Calendar {
    need: between(10, 90),
    day_center: between(0, 20),
    shifts: between(50, 70),
    visits: [between(15, 40), between(30, 60)],
  }

  expected: List<(Int, Cover)> = [
    (10, :not_needed),
    (20, :day_center),
    (30, :siblings([1, 0])),
    (40, :siblings([1, 1])),
    (60, :siblings([0, 1])),
    (70, :helper),
    (90, :nobody),
    (99, :not_needed),
  ]

  var start = 0
  for (end, cover) in expected {
    var span = Span { start, end: 99 }
    expect calendar.trim(edit span) == cover
    expect span.end == end
    start = end
  }
}
