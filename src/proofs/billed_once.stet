// Why the first paint on a road is exactly as long as its marks. Both count each painted millimeter
// once, so they're compared a millimeter at a time.
part of first_paint

// What the first `size` sprays laid on one line's bare road, below `end`.
spec fn first_below(sprays: [Spray], size: Int, line: Int, end: Int) -> Int {
  if size <= 0 or size > sprays.size { return 0 }
  first_below(sprays, size - 1, line, end)
    + if sprays[size - 1].line == line { count(sprays, size - 1, end) } else { 0 }
}

spec fn marked_below(marks: [Mark], end: Int) -> Int {
  marks.sum(mark => min(mark.span.end, end) - min(mark.span.start, end))
}

proof fn one_spray_counts(sprays: [Spray], size: Int, line: Int, end: Int) {
  require 0 <= size <= sprays.size
  claim first_below(sprays, size, line, end)
    == if end <= -farthest {
      0
    } else {
      first_below(sprays, size, line, end - 1)
        + if (any at in 0..size { paints(sprays[at], line, end - 1) }) { 1 } else { 0 }
    }

  if size > 0 { one_spray_counts(sprays, size - 1, line, end) }
}

proof fn one_mark_counts(marks: [Mark], end: Int) {
  require paint.are_apart(marks)
  claim marked_below(marks, end)
    == marked_below(marks, end - 1) + if paint.is_marked(marks, end - 1) { 1 } else { 0 }

  if marks.size > 0 { one_mark_counts(marks[..marks.size - 1], end) }
}

proof fn same_below(sprays: [Spray], line: Int, marks: [Mark], end: Int) {
  require paint.are_apart(marks)
  require every millimeter: Int {
    paint.is_marked(marks, millimeter) == any spray in sprays { paints(spray, line, millimeter) }
  }

  claim first_below(sprays, sprays.size, line, end) == marked_below(marks, end)
  decreases end + farthest

  one_spray_counts(sprays, sprays.size, line, end)
  one_mark_counts(marks, end)
  if end > -farthest { same_below(sprays, line, marks, end - 1) }
}

proof fn all_are_below(found: [Stretch]) {
  claim marked_below(stretches.paint_on(found), farthest) == found.sum(stretch => stretch.billed())
}

proof fn same_on_line(sprays: [Spray], line: Int, painted: PaintedLine) {
  require painted.is_painted_once_by(road_paint.spans_on(sprays, line))
  claim first_below(sprays, sprays.size, line, farthest) == painted.billed()

  same_below(sprays, line, stretches.paint_on(painted.stretches), farthest)
  all_are_below(painted.stretches)
}

// What the first `size` sprays laid on the bare road of the first `lines` lines.
spec fn first_on_lines(sprays: [Spray], size: Int, lines: Int) -> Int {
  if lines <= 0 { return 0 }
  first_on_lines(sprays, size, lines - 1) + first_below(sprays, size, lines - 1, farthest)
}

proof fn one_line_counts(sprays: [Spray], size: Int, lines: Int) {
  require 0 <= size <= sprays.size
  claim first_on_lines(sprays, size, lines)
    == if size == 0 {
      0
    } else {
      first_on_lines(sprays, size - 1, lines)
        + if sprays[size - 1].line < lines { count(sprays, size - 1, farthest) } else { 0 }
    }

  if lines > 0 { one_line_counts(sprays, size, lines - 1) }
}

proof fn total_by_line(sprays: [Spray], size: Int, lines: Int) {
  require 0 <= size <= sprays.size, every spray in sprays { spray.line < lines }
  claim total(sprays, size) == first_on_lines(sprays, size, lines)

  one_line_counts(sprays, size, lines)
  if size > 0 { total_by_line(sprays, size - 1, lines) }
}

proof fn same_on_lines(sprays: [Spray], lines: [PaintedLine]) {
  require every at, painted in lines { painted.is_painted_once_by(road_paint.spans_on(sprays, at)) }
  claim first_on_lines(sprays, sprays.size, lines.size) == lines.sum(painted => painted.billed())

  if lines.last() is some(last) {
    same_on_line(sprays, lines.size - 1, last)
    same_on_lines(sprays, lines[..lines.size - 1])
  }
}

pub proof fn is_as_long_as_the_marks(sprays: [Spray], lines: [PaintedLine]) {
  require every spray in sprays { spray.line < lines.size }
  require every at, painted in lines { painted.is_painted_once_by(road_paint.spans_on(sprays, at)) }
  claim total(sprays, sprays.size) == lines.sum(painted => painted.billed())

  total_by_line(sprays, sprays.size, lines.size)
  same_on_lines(sprays, lines)
}
