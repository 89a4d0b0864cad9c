// The parts of a painted line that each have one line type.
import ./paint { Mark, Span }
import ./patterns { Pattern }

// Neighboring marks, in order. A mark is good if it fits the pattern, or took it from a known dash.
// If there's a pattern, the first and the last marks are good.
pub data Stretch {
  pattern: Pattern?,
  marks: List<Mark>,
  is_good: List<Bool>,
  coat_holes: List<CoatHoles>,
} where marks.size > 0, is_good.size == marks.size, coat_holes.size == marks.size

// The length of a coat's own hole on each side of a mark. If a known dash makes that end of the
// mark, it reaches to the next known dash of the same coat, whatever other coats laid in between.
// Otherwise it's 0.
pub data CoatHoles { below: Int = 0, above: Int = 0 }

pub fn Stretch.line_type(self) -> Str {
  if @pattern is some(pattern) { pattern.name } else { patterns.unrecognized }
}

pub fn Stretch.span(self) -> Span {
  Span { start: @marks[0].span.start, end: @marks[@marks.size - 1].span.end }
}
