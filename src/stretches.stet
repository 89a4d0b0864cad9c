// The parts of a painted line that each have one line type.
part proofs/stretches

import ./paint { Mark, Span }
import ./patterns { Pattern }

// Neighboring marks, in order. If there's a pattern, the first and the last marks are good.
pub data Stretch { pattern: Pattern?, marks: List<JudgedMark> } where marks.size > 0

// A mark is good if it fits its stretch's pattern, or took that pattern from a known dash.
pub data JudgedMark { paint: Mark, is_good: Bool, coat_holes: CoatHoles }

// The length of a coat's own hole on each side of a mark. If a known dash makes that end of the
// mark, it reaches to the next known dash of the same coat, whatever other coats laid in between.
// Otherwise it's 0.
pub data CoatHoles { below: Int = 0, above: Int = 0 }

pub fn Stretch.line_type(self) -> Str {
  if @pattern is some(pattern) { pattern.name } else { patterns.unrecognized }
}

pub fn Stretch.span(self) -> Span {
  Span { start: @marks[0].paint.span.start, end: @marks[@marks.size - 1].paint.span.end }
}

pub spec fn start_of(stretch: Stretch) -> Int { stretch.marks[0].paint.span.start }
pub spec fn end_of(stretch: Stretch) -> Int { stretch.marks[stretch.marks.size - 1].paint.span.end }

pub spec fn Stretch.billed(self) -> Int { @marks.sum(mark => mark.paint.span.length()) }
pub spec fn Stretch.repeated(self) -> Int { @marks.sum(mark => mark.paint.repeated) }

pub spec fn Stretch.paint(self) -> [Mark] { @marks.map(mark => mark.paint) }

pub spec fn paint_on(line: [Stretch]) -> [Mark] { line.flat_map(stretch => stretch.paint()) }

// Each stretch has its marks apart, and ends before any later stretch begins.
pub spec fn are_in_sequence(line: [Stretch]) -> Bool {
  (every stretch in line { paint.are_apart(stretch.paint()) })
    and every i in 0..line.size, j in 0..i { end_of(line[j]) < start_of(line[i]) }
}
