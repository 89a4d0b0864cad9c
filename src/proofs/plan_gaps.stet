// Why a hole that's found beside one stretch is clear of all the others.
part of plan_gaps

spec fn misses_marks(span: Span, stretch: Stretch) -> Bool {
  every mark in stretch.marks { span.end <= mark.span.start or mark.span.end <= span.start }
}

spec fn Hole.is_true_to(self, stretch: Stretch) -> Bool {
  misses_marks(@span, stretch) and (misses_spaces(@span, stretch) or @reported is :space)
}
