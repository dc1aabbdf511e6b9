fn span(start: Int, end: Int) -> Span { Span { start, end } }

test "spans that overlap are merged, in any order" {
  hours = Hours.of([span(50, 60), span(10, 30), span(12, 15), span(20, 40)])
  expect hours.spans == [span(10, 40), span(50, 60)]
}

test "spans that touch are joined, unless they're cut at their ends" {
  touching = [span(10, 20), span(20, 30)]
  expect Hours.of(touching).spans == [span(10, 30)]
  expect Hours.cut_at_ends(touching).spans == touching
}

test "periods that overlap are cut at each end, and at no start" {
  // The third is inside the other two together, but not inside either.
  hours = Hours.cut_at_ends([span(30, 60), span(10, 40), span(20, 50)])
  expect hours.spans == [span(10, 40), span(40, 50), span(50, 60)]
}

test "a period that's inside a longer one cuts nothing, and one that's there twice cuts once" {
  inner = each(span(10, 20), span(20, 30), span(30, 40), span(10, 40))
  var periods: List<Span> = [span(10, 40), span(35, 50)]
  periods.insert(each(0..=2), inner)
  expect Hours.cut_at_ends(periods).spans == [span(10, 40), span(40, 50)]
}

test "a span is trimmed at the next edge, and no sooner" {
  hours = Hours.of([span(10, 20)])
  for (start, is_inside, end) in [(0, false, 10), (10, true, 20), (19, true, 20), (20, false, 99)] {
    var trimmed = span(start, 99)
    expect hours.trim(edit trimmed) == is_inside
    expect trimmed == span(start, end)
  }
}
