// Why a hole that's found beside one stretch is clear of all the others.
part of plan_gaps

spec fn start_of(stretch: Stretch) -> Int { stretch.marks[0].span.start }
spec fn end_of(stretch: Stretch) -> Int { stretch.marks[stretch.marks.size - 1].span.end }

spec fn has_marks_apart(stretch: Stretch) -> Bool {
  every i in 0..stretch.marks.size, j in 0..i {
    stretch.marks[j].span.end < stretch.marks[i].span.start
  }
}

spec fn are_apart(line: [Stretch]) -> Bool {
  (every stretch in line { has_marks_apart(stretch) })
    and every i in 0..line.size, j in 0..i { end_of(line[j]) < start_of(line[i]) }
}

spec fn misses_marks(span: Span, stretch: Stretch) -> Bool {
  every mark in stretch.marks { span.end <= mark.span.start or mark.span.end <= span.start }
}

spec fn Hole.is_true_to(self, stretch: Stretch) -> Bool {
  misses_marks(@span, stretch) and (misses_spaces(@span, stretch) or @reported is :space)
}

proof fn stretches_are_apart(line: [Stretch]) {
  spec marks = line.flat_map(found => found.marks)

  require every i in 0..marks.size, j in 0..i { marks[j].span.end < marks[i].span.start }

  claim are_apart(line)

  prove every at in 0..line.size { has_marks_apart(line[at]) } by {
    gaps.marks_of_a_stretch(line, at)
  }

  prove every at in 1..line.size { end_of(line[at - 1]) < start_of(line[at]) } by {
    gaps.marks_of_a_stretch(line, at - 1)
  }
}
