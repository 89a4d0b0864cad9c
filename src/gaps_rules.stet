// Which bare road is a gap or a break, written from NOTES.md for claims to use. None of it runs.
part of gaps

spec fn is_in_a_bad_hole(stretch: Stretch, span: Span) -> Bool {
  marks = stretch.marks
  any at in 1..marks.size {
    marks[at - 1].paint.span.end <= span.start
      and span.end <= marks[at].paint.span.start
      and not is_good_space(stretch, at)
  }
}

// The hole below a mark is between two good marks, and no longer than the pattern's space may be.
pub spec fn is_good_space(stretch: Stretch, at: Int) -> Bool {
  1 <= at < stretch.marks.size
    and stretch.marks[at - 1].is_good
    and stretch.marks[at].is_good
    and stretch.pattern is some(pattern)
    and stretch.marks[at].paint.span.start - stretch.marks[at - 1].paint.span.end
      <= pattern.space + pattern.tolerance
}

// The road from `start` up to `end`, which is nothing if they're in the wrong order.
spec data Extent { start: Int, end: Int }

spec fn hole_below(stretch: Stretch, at: Int) -> Extent {
  (some(lower), some(upper)) = (stretch.marks.get(at - 1), stretch.marks.get(at))
    else return Extent { start: 0, end: 0 }
  Extent { start: lower.paint.span.end, end: upper.paint.span.start }
}

// `below` and `above` are the nearest good marks on either side of the hole below mark `at`.
spec fn are_around(stretch: Stretch, below: Int, at: Int, above: Int) -> Bool {
  0 <= below < at <= above < stretch.marks.size
    and stretch.marks[below].is_good
    and stretch.marks[above].is_good
    and every between in below + 1..above { not stretch.marks[between].is_good }
}

// The room reaches to the next good mark, or up to a space more if the coats' own holes on both
// sides are that long.
spec fn opening_of(pattern: Pattern, stretch: Stretch, below: Int, above: Int) -> Opening {
  (some(lower), some(upper)) = (stretch.marks.get(below), stretch.marks.get(above))
    else return Opening { start: 0, room: 0 }
  between = upper.paint.span.start - lower.paint.span.end
  hidden = min(
    stretch.marks[below].coat_holes.above - between,
    stretch.marks[above].coat_holes.below - between,
  )
  Opening {
    start: lower.paint.span.end,
    room: between + if 0 <= hidden <= pattern.space { hidden } else { 0 },
  }
}

// The part of a hole where dash `number` belongs, counting from the good mark below the opening.
spec fn bare_part(pattern: Pattern, hole: Extent, opening: Opening, number: Int) -> Extent {
  end = opening.start + number * (pattern.paint + pattern.space)
  Extent { start: max(end - pattern.paint, hole.start), end: min(end, hole.end) }
}

// The dash leaves half a space of the room, and more than the tolerance of it is in the hole.
spec fn is_owed(pattern: Pattern, hole: Extent, opening: Opening, number: Int) -> Bool {
  bare = bare_part(pattern, hole, opening, number)
  number >= 1
    and number * (pattern.paint + pattern.space) + pattern.space / 2 <= opening.room
    and bare.end - bare.start > pattern.tolerance
}

// The gap runs from the first paint that's owed in the hole to the last, and counts no spaces.
spec fn is_dashed_gap(gap: Gap?, pattern: Pattern, hole: Extent, opening: Opening) -> Bool {
  found = gap else return every number: Int { not is_owed(pattern, hole, opening, number) }
  any first: Int, last: Int {
    is_owed(pattern, hole, opening, first)
      and is_owed(pattern, hole, opening, last)
      and (every number: Int {
        if is_owed(pattern, hole, opening, number) { first <= number <= last }
      })
      and found.span.start == bare_part(pattern, hole, opening, first).start
      and found.span.end == bare_part(pattern, hole, opening, last).end
      and found.missing == found.span.end - found.span.start - (last - first) * pattern.space
      and found.lacks == :dashes(opening.start)
  }
}

// This is what has to be listed for the hole below mark `at`.
spec fn is_due(gap: Gap?, stretch: Stretch, at: Int) -> Bool {
  pattern = stretch.pattern else return gap is none
  hole = hole_below(stretch, at)
  if hole.end - hole.start <= pattern.tolerance { return gap is none }
  if pattern.kind == :dashed {
    return any below: Int, above: Int {
      are_around(stretch, below, at, above)
        and is_dashed_gap(gap, pattern, hole, opening_of(pattern, stretch, below, above))
    }
  }

  gap is some(found)
    and found.span.start == hole.start
    and found.span.end == hole.end
    and found.missing == hole.end - hole.start
    and found.lacks == :solid_line
}

// The gaps are what's due for each hole among the first `count` marks, in order, and no more.
spec fn are_due(gaps: [Gap], stretch: Stretch, count: Int) -> Bool {
  if count <= 1 { return gaps.is_empty() }

  (is_due(none, stretch, count - 1) and are_due(gaps, stretch, count - 1))
    or (gaps.last() is some(gap)
      and is_due(gap, stretch, count - 1)
      and are_due(gaps[..gaps.size - 1], stretch, count - 1))
}

spec fn allows_hole(stretch: Stretch, length: Int) -> Bool {
  stretch.pattern is some(pattern)
    and (pattern.kind == :solid or stretch.marks.size >= 2)
    and length <= pattern.space + pattern.tolerance
}

// The span is a break inside stretch `at`, or between it and the next.
spec fn is_break(span: Span, line: [Stretch], at: Int, known: [Pattern]) -> Bool {
  stretch = line.get(at) else return false
  is_break_inside(span, stretch, known)
    or (line.get(at + 1) is some(next) and is_break_between(span, stretch, next))
}

spec fn is_break_between(span: Span, before: Stretch, after: Stretch) -> Bool {
  span.start == end_of(before)
    and span.end == start_of(after)
    and not allows_hole(before, span.end - span.start)
    and not allows_hole(after, span.end - span.start)
}

spec fn is_break_inside(span: Span, stretch: Stretch, known: [Pattern]) -> Bool {
  any at in 1..stretch.marks.size {
    is_hole_below(span, stretch, at)
      and if stretch.pattern is none {
        is_over_every_cycle(span, known)
      } else {
        is_long_for_dashes(span, stretch) and is_due(none, stretch, at)
      }
  }
}

// The stretch is dashed, and the span is longer than one and a half of its spaces.
spec fn is_long_for_dashes(span: Span, stretch: Stretch) -> Bool {
  stretch.pattern is some(pattern)
    and pattern.kind == :dashed
    and 2 * (span.end - span.start) > 3 * pattern.space
}

spec fn is_over_every_cycle(span: Span, known: [Pattern]) -> Bool {
  every pattern in known { span.end - span.start > pattern.paint + pattern.space }
}

spec fn is_hole_below(span: Span, stretch: Stretch, at: Int) -> Bool {
  hole_below(stretch, at) == Extent { start: span.start, end: span.end }
}

pub spec fn Hole.is_below(self, stretch: Stretch, at: Int) -> Bool {
  is_hole_below(@span, stretch, at) and @pattern == stretch.pattern
}
