// Why a hole that's found beside one stretch is clear of all the others.
part of plan_gaps

spec fn misses_marks(span: Span, stretch: Stretch) -> Bool {
  every mark in stretch.marks {
    span.end <= mark.paint.span.start or mark.paint.span.end <= span.start
  }
}

spec fn is_true_to(hole: Hole, stretch: Stretch) -> Bool {
  misses_marks(hole.span, stretch)
    and (misses_spaces(hole.span, stretch) or passes_for_a_space(hole))
}
