fn span(start: Int, end: Int) -> Span { Span { start, end } }

test "spans that overlap are merged, in any order" {
  hours = Hours.of([span(50, 60), span(10, 30), span(12, 15), span(20, 40)])
  expect hours.spans == [span(10, 40), span(50, 60)]
}

test "spans that touch are joined, unless they're to be kept apart" {
  touching = [span(10, 20), span(20, 30)]
  expect Hours.of(touching).spans == [span(10, 30)]
  expect Hours.of(touching, :kept_apart).spans == touching
}

test "a span is trimmed at the next edge, and no sooner" {
  hours = Hours.of([span(10, 20)])
  for (start, is_inside, end) in [(0, false, 10), (10, true, 20), (19, true, 20), (20, false, 99)] {
    var trimmed = span(start, 99)
    expect hours.trim(edit trimmed) == is_inside
    expect trimmed == span(start, end)
  }
}
