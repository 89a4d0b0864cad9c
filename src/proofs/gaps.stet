// Why a hole in a stretch is a hole in its whole line.
part of gaps

proof fn marks_of_a_stretch(line: [Stretch], at: Int) {
  require 0 <= at < line.size

  spec marks = stretches.paint_on(line)
  spec first = stretches.paint_on(line[..at]).size
  claim stretches.paint_on(line[..at + 1]).size == first + line[at].marks.size
  claim first + line[at].marks.size <= marks.size
  claim every index, mark in line[at].paint() { marks.get(first + index) == mark }
}

proof fn hole_is_unmarked(marks: [Mark], above: Int) {
  require every i in 0..marks.size, j in 0..i { marks[j].span.end < marks[i].span.start }
  require 1 <= above < marks.size
  claim every millimeter: Int {
    if is_between(marks[above - 1], millimeter, marks[above]) {
      not paint.is_marked(marks, millimeter)
    }
  }
}

spec fn is_between(lower: Mark, millimeter: Int, upper: Mark) -> Bool {
  lower.span.end <= millimeter < upper.span.start
}

// Nothing was sprayed between two marks of a stretch, or between it and the next stretch.
proof fn holes_are_bare(painted: PaintedLine, sprays: [Span], at: Size) {
  require painted.is_painted_once_by(sprays), at < painted.stretches.size

  spec own = painted.stretches[at].paint()
  claim every above in 1..own.size {
    every millimeter: Int {
      if is_between(own[above - 1], millimeter, own[above]) {
        not paint.is_sprayed(sprays, millimeter)
      }
    }
  }

  claim if painted.stretches.get(at + 1) is some(next) {
    every millimeter: Int {
      if is_between(own[own.size - 1], millimeter, next.marks[0].paint) {
        not paint.is_sprayed(sprays, millimeter)
      }
    }
  }

  marks = stretches.paint_on(painted.stretches)
  first = stretches.paint_on(painted.stretches[..at]).size
  marks_of_a_stretch(painted.stretches, at)
  prove every above in 1..own.size {
    every millimeter: Int {
      if is_between(own[above - 1], millimeter, own[above]) {
        not paint.is_marked(marks, millimeter)
      }
    }
  } by {
    hole_is_unmarked(marks, first + above)
  }

  if at + 1 < painted.stretches.size {
    marks_of_a_stretch(painted.stretches, at + 1)
    hole_is_unmarked(marks, first + own.size)
  }
}

pub spec fn start_of(stretch: Stretch) -> Int { stretch.marks[0].paint.span.start }
pub spec fn end_of(stretch: Stretch) -> Int { stretch.marks[stretch.marks.size - 1].paint.span.end }

pub spec fn has_marks_apart(stretch: Stretch) -> Bool {
  every i in 0..stretch.marks.size, j in 0..i {
    stretch.marks[j].paint.span.end < stretch.marks[i].paint.span.start
  }
}

pub spec fn are_apart(line: [Stretch]) -> Bool {
  (every stretch in line { has_marks_apart(stretch) })
    and every i in 0..line.size, j in 0..i { end_of(line[j]) < start_of(line[i]) }
}

pub proof fn stretches_are_apart(line: [Stretch]) {
  spec marks = stretches.paint_on(line)

  require every i in 0..marks.size, j in 0..i { marks[j].span.end < marks[i].span.start }

  claim are_apart(line)

  prove every at in 0..line.size { has_marks_apart(line[at]) } by { marks_of_a_stretch(line, at) }

  prove every at in 1..line.size { end_of(line[at - 1]) < start_of(line[at]) } by {
    marks_of_a_stretch(line, at - 1)
  }
}

// A gap that's due for one hole lies in that hole, so no other hole has it.
proof fn gap_of_a_hole(gaps: [Gap], stretch: Stretch, count: Int, above: Int, hole: Span) {
  require has_marks_apart(stretch), count <= stretch.marks.size, are_due(gaps, stretch, count)
  require is_hole_below(hole, stretch, above)
  decreases count
  claim (any gap in gaps { hole.holds(gap.span) })
    == (above < count and not is_due(none, stretch, above))

  if count <= 1 { return }
  if is_due(none, stretch, count - 1) and are_due(gaps, stretch, count - 1) {
    gap_of_a_hole(gaps, stretch, count - 1, above, hole)
  } else {
    gap_of_a_hole(gaps[..gaps.size - 1], stretch, count - 1, above, hole)
  }
}

// If each hole has the gap that's due for it, the list of their gaps is the one that's due.
proof fn gaps_of_holes_are_due(holes: [Hole], stretch: Stretch) {
  require every at, hole in holes { is_due(hole.gap, stretch, at + 1) }
  claim are_due(holes.filter_map(hole => hole.gap), stretch, holes.size + 1)

  if holes.size > 0 { gaps_of_holes_are_due(holes[..holes.size - 1], stretch) }
}
