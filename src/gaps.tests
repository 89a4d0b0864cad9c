import ./recognizing { recognize }
import ./test_helpers/drawing { coat_of, draw }

// Each row is a coat, but for the last, which shows each gap as `g`, and each break as `b`.
fn finds(rows: Str) {
  var pictures = rows.lines()
  expected = pictures.pop() else panic("there are rows")
  found = recognize(pictures.map(coat_of), drawing.known)
  var spans = found.flat_map(stretch => gaps_in(stretch)).map(gap => (gap.span, u8('g')))
  for span in breaks_in(found, drawing.known) { spans.push((span, 'b')) }

  expect draw(pictures[0], spans) == expected
}

test "a hole in a solid line is a gap, unless it's within the tolerance or ends the stretch" {
  finds("""
    ########.########..##...########..........########...........########
    .................gg..ggg........gggggggggg........bbbbbbbbbbb........
    """)
}

test "good dashes have no gaps, even at the edge of the tolerance" {
  finds("""
    ###.........###.........#####.......#####.........###
    .....................................................
    """)
}

test "missing dashes in a row are one gap" {
  finds("""
    ####........####....................####................................####
    ........................gggg....................gggggggggggggggg............
    """)
}

test "the bare part of a short or broken dash is a gap" {
  finds("""
    ####........####........##..........#..#........####........####
    ..........................gg.........gg.........................
    """)
}

test "a space that has no room for a dash isn't a gap, but is a break if it's over half too long" {
  finds("""
    ####........####............####........####.............####........####
    ............................................bbbbbbbbbbbbb................
    """)
}

test "a change of pattern is a break only if it's longer than the spaces beside it" {
  finds("""
    ########.........####........####..........########..##
    .................................bbbbbbbbbb........bb..
    """)
}

test "a hole beside a dashed stretch of one mark is a break, unless the other side allows it" {
  finds("""
    ####........####........####
    ###########.......##########
    ................bb..........
    """)
}

test "a hole between specks has to be longer than the shortest solid mark too" {
  known = [drawing.close, drawing.solid]
  found = recognize([coat_of("#........#.........#")], known)
  expect breaks_in(found, known) == [Span { start: 10, end: 19 }]
}

test "a dash that every coat missed is in step with the upper end of the mark below" {
  finds("""
    ####........####....................####........####...
    ...####........####....................####........####
    ...........................gggg........................
    """)
}

test "a dash that every coat missed is a gap, however little space the coats leave" {
  finds("""
    ####........####....................####........####.....
    .....####........####....................####........####
    .............................gggg........................
    """)
}

test "a long space isn't a gap unless the coats on both sides missed a dash there" {
  // Both coats restart out of step.
  finds("""
    ####........####.............####........####..
    ..####........####.............####........####
    ...............................................
    """)

  // One restarts out of step, where the other has missed two.
  finds("""
    ####........####.............####........####.....................
    .####........####................................####........####.
    ..................................................................
    """)
}

test "coats that each missed a different dash leave no gap" {
  finds("""
    ..####........####....................####........####........####
    ####........####........####....................####........####..
    ..................................................................
    """)
}

type Small = Int where 0 <= it <= 60

test "the missing dashes are those that a walk along the pattern finds" (
  lead: Small,
  extra: Small,
  trail: Small,
) {
  pattern = each(drawing.wide, drawing.close)
  hole = Span { start: lead, end: lead + pattern.tolerance + 1 + extra }
  after = Span { start: hole.end + trail, end: hole.end + trail + pattern.paint }

  var bare_parts = List<Span>(), dash_start = Int(pattern.space)
  while dash_start + pattern.paint + pattern.space / 2 <= after.start {
    start = max(dash_start, hole.start)
    end = min(dash_start + pattern.paint, hole.end)
    if end - start > pattern.tolerance { bare_parts.push(Span { start, end }) }
    dash_start += pattern.paint + pattern.space
  }

  expected = bare_parts.last().map(last => Gap {
    span: Span { start: bare_parts[0].start, end: last.end },
    missing: bare_parts.sum(part => part.length()),
    lacks: :dashes(0),
  })

  expect missing_dashes(pattern, hole, Opening { start: 0, room: after.start }) == expected
}
