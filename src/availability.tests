fn span(start: Int, end: Int) -> Span { Span { start, end } }

test "declines that touch or overlap act as one, and one outside her schedules cuts nothing" {
  declined = [span(0, 5), span(25, 30), span(20, 25), span(28, 35), span(45, 60), span(70, 80)]
  available = Availability.of([span(10, 50)], declined)
  expected: List<(Int, Status)> = [
    (10, :away),
    (20, :free),
    (35, :declined),
    (45, :free),
    (50, :declined),
    (99, :away),
  ]

  var start = 0
  for (end, status) in expected {
    var trimmed = span(start, 99)
    expect available.trim(edit trimmed) == status
    expect trimmed.end == end
    start = end
  }
}
