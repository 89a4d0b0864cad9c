import ./paint { Span }
import ./wheel { Leg }

type Line = u8 where it <= 1
type Start = Int where -10 <= it <= 20
type Length = Int where 1 <= it <= 15

fn sprays_of(laid: [(Line, Start, Length)]) -> List<Spray> {
  laid.map(((line, start, length)) => Spray {
    line,
    span: Span { start, end: start + length },
    leg: Leg {},
  })
}

test "a spray counts only where no earlier one of its line landed" {
  expect lengths([]) == []
  expect lengths(sprays_of([(0, 0, 5), (0, 0, 5), (1, 0, 5), (0, 5, 2)])) == [5, 0, 5, 2]
  expect lengths(sprays_of([(0, 8, 2), (0, 2, 3), (0, -1, 15), (0, 4, 6)])) == [2, 3, 10, 0]
}

test "the lengths are those found by painting each millimeter in turn" (
  laid: List<(Line, Start, Length)>,
) {
  var painted = Set<(Line, Int)>(), expected = List<Int>()
  for (line, start, length) in laid {
    before = painted.size
    for millimeter in start..start + length { painted.add((line, millimeter)) }
    expected.push(painted.size - before)
  }

  expect lengths(sprays_of(laid)) == expected
}
