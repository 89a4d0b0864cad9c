// The parts of a painted line that each have one line type.
import ./paint { Mark, Span }
import ./patterns { Pattern }

// Neighboring marks, in order. If there's a pattern, the first and the last marks are good.
pub data Stretch { pattern: Pattern?, marks: List<JudgedMark> } where marks.size > 0

// A mark is good if it fits its stretch's pattern, or took that pattern from a known dash.
pub data JudgedMark { paint: Mark, is_good: Bool, coat_holes: CoatHoles }

// The length of a coat's own hole on each side of a mark. If a known dash makes that end of the
// mark, it reaches to the next known dash of the same coat, whatever other coats laid in between.
// Otherwise it's 0.
pub data CoatHoles { below: Int = 0, above: Int = 0 }

pub fn Stretch.line_type(self) -> Str {
  if @pattern is some(pattern) { pattern.name } else { patterns.unrecognized }
}

pub fn Stretch.span(self) -> Span {
  Span { start: @marks[0].paint.span.start, end: @marks[@marks.size - 1].paint.span.end }
}

pub spec fn Stretch.paint(self) -> [Mark] { @marks.map(mark => mark.paint) }

pub spec fn paint_on(line: [Stretch]) -> [Mark] { line.flat_map(stretch => stretch.paint()) }
