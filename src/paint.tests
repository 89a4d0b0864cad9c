fn span(start: Position, end: Position) -> Span { Span { start, end } }

fn mark(start: Position, end: Position, repeated: Int) -> Mark {
  Mark { span: span(start, end), repeated }
}

test "a span is the same from either end" {
  expect Span.between(9, -4) == span(-4, 9)
  expect Span.between(-4, 9) == span(-4, 9)
  expect Span.between(7, 7) is none
}

test "spans that only touch have no overlap" {
  expect span(0, 10).overlap(span(4, 20)) == span(4, 10)
  expect span(0, 10).overlap(span(10, 20)) is none
}

test "sprays that overlap or touch make one mark" {
  expect merge([]).is_empty()
  expect merge([span(5, 20), span(0, 10)]) == [mark(0, 20, 5)]
  expect merge([span(0, 10), span(10, 20)]) == [mark(0, 20, 0)]
  expect merge([span(0, 10), span(11, 20)]) == [mark(0, 10, 0), mark(11, 20, 0)]
}

test "a third layer is repeated again" {
  expect merge([span(0, 100), span(20, 30), span(20, 30)]) == [mark(0, 100, 20)]
}

type Spot = Int where 0 <= it < 40

test "the marks agree with a count of each millimeter's layers" (ends: List<(Spot, Spot)>) {
  var layers = [0; 40]
  for (one, other) in ends {
    for at in min(one, other)..max(one, other) { layers[at] += 1 }
  }

  marks = merge(ends.filter_map(((one, other)) => Span.between(one, other)))
  for at, count in layers {
    expect marks.count(found => found.span.start <= at < found.span.end) == min(count, 1)
  }

  for found in marks {
    expect found.repeated == layers[found.span.start..found.span.end].sum(count => count - 1)
  }
}
