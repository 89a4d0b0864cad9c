// Why a hole in a stretch is a hole in its whole line, and has just its own gap.
part of gaps

spec fn is_between(lower: Mark, millimeter: Int, upper: Mark) -> Bool {
  lower.span.end <= millimeter < upper.span.start
}

// Nothing was sprayed between two marks of a stretch, or between it and the next stretch.
proof fn holes_are_bare(painted: PaintedLine, sprays: [Span], at: Size) {
  require painted.is_painted_once_by(sprays), at < painted.stretches.size

  spec own = painted.stretches[at].paint()
  claim every above in 1..own.size {
    every millimeter: Int {
      if is_between(own[above - 1], millimeter, own[above]) {
        not paint.is_sprayed(sprays, millimeter)
      }
    }
  }

  claim if painted.stretches.get(at + 1) is some(next) {
    every millimeter: Int {
      if is_between(own[own.size - 1], millimeter, next.marks[0].paint) {
        not paint.is_sprayed(sprays, millimeter)
      }
    }
  }

  marks = stretches.paint_on(painted.stretches)
  stretches.marks_of_a_stretch(painted.stretches, at)
  prove every above in 1..own.size {
    every millimeter: Int {
      if is_between(own[above - 1], millimeter, own[above]) {
        not paint.is_marked(marks, millimeter)
      }
    }
  }
}

// A gap that's due for one hole lies in that hole, so no other hole has it.
proof fn gap_of_a_hole(gaps: [Gap], stretch: Stretch, count: Int, above: Int, hole: Span) {
  require paint.are_apart(stretch.paint()),
    count <= stretch.marks.size,
    are_due(gaps, stretch, count)
  require is_hole_below(hole, stretch, above)
  decreases count
  claim (any gap in gaps { hole.holds(gap.span) })
    == (above < count and not is_due(none, stretch, above))

  if count <= 1 { return }
  if is_due(none, stretch, count - 1) and are_due(gaps, stretch, count - 1) {
    gap_of_a_hole(gaps, stretch, count - 1, above, hole)
  } else {
    gap_of_a_hole(gaps[..gaps.size - 1], stretch, count - 1, above, hole)
  }
}

// A long hole lies in just one stretch, so it's a break only if no gap is due for it there.
proof fn break_of_a_long_hole(line: [Stretch], known: [Pattern], at: Int, above: Int, hole: Span) {
  require stretches.are_in_sequence(line), 0 <= at < line.size
  require is_hole_below(hole, line[at], above), is_long_for_dashes(hole, line[at])
  claim every index in 0..line.size {
    is_break(hole, line, index, known) == (index == at and is_due(none, line[at], above))
  }
}

// If each hole has the gap that's due for it, the list of their gaps is the one that's due.
proof fn gaps_of_holes_are_due(holes: [Hole], stretch: Stretch) {
  require every at, hole in holes { is_due(hole.gap, stretch, at + 1) }
  claim are_due(holes.filter_map(hole => hole.gap), stretch, holes.size + 1)

  if holes.size > 0 { gaps_of_holes_are_due(holes[..holes.size - 1], stretch) }
}
