// Finds the bare road that should have been painted.
import ./paint { Span }
import ./patterns { Pattern }
import ./stretches { Stretch }

// Bare road that needs another pass. `missing` leaves out any spaces between the dashes to paint.
pub data Gap { span: Span, missing: Int }

spec fn is_in_a_bad_hole(stretch: Stretch, span: Span) -> Bool {
  marks = stretch.marks
  any at in 1..marks.size {
    marks[at - 1].span.end <= span.start
      and span.end <= marks[at].span.start
      and not is_good_space(stretch, at)
  }
}

// The hole below a mark is between two good marks, and no longer than the pattern's space may be.
spec fn is_good_space(stretch: Stretch, at: Int) -> Bool {
  1 <= at < stretch.marks.size
    and stretch.is_good[at - 1]
    and stretch.is_good[at]
    and stretch.pattern is some(pattern)
    and stretch.marks[at].span.start - stretch.marks[at - 1].span.end
      <= pattern.space + pattern.tolerance
}

// Returns the gaps inside a stretch, with at most one for each hole between its marks.
pub fn gaps_in(stretch: Stretch) -> List<Gap> {
  // A gap lies wholly between two neighboring marks, and never in a good space.
  claim every gap in result { is_in_a_bad_hole(stretch, gap.span) }

  pattern = stretch.pattern else return []
  marks = stretch.marks
  var gaps = List<Gap>(), good_dashes: (Span, Span)? = none
  for at in 1..marks.size {
    if pattern.kind == :dashed and stretch.is_good[at - 1] {
      flawed_count = stretch.is_good[at..].find(true) else panic("a stretch ends with a good mark")
      good_dashes = (marks[at - 1].span, marks[at + flawed_count].span)
    }

    hole = Span { start: marks[at - 1].span.end, end: marks[at].span.start }
    if hole.length() <= pattern.tolerance { continue }
    match pattern.kind {
      :solid => gaps.push(Gap { span: hole, missing: hole.length() })
      :dashed => {
        (before, after) = good_dashes else panic("a stretch begins with a good mark")
        if missing_dashes(pattern, hole, before, after) is some(gap) { gaps.push(gap) }
      }
    }
  }

  gaps
}

// Returns the part of a hole that's owed dashes, given the nearest good dash on each side.
//
// Dashes are owed in step with `before`, as far as they leave half a space ahead of `after`. Dash n
// of them ends n cycles after `before` does. One that the hole only grazes is left out.
fn missing_dashes(pattern: Pattern, hole: Span, before: Span, after: Span) -> Gap? {
  claim if result is some(gap) { hole.start <= gap.span.start and gap.span.end <= hole.end }

  // The space between two good dashes is never a gap.
  claim if after.start - before.end <= pattern.space + pattern.tolerance { result is none }

  cycle = pattern.cycle()
  owed = (after.start - before.end - pattern.space / 2).floor_div(cycle)
  first = max((hole.start + pattern.tolerance - before.end).floor_div(cycle) + 1, 1)
  last = min((hole.end - pattern.tolerance + pattern.paint - before.end).ceil_div(cycle) - 1, owed)
  if first > last { return none }

  span = Span {
    start: max(hole.start, before.end + first * cycle - pattern.paint),
    end: min(hole.end, before.end + last * cycle),
  }

  Gap { span, missing: span.length() - (last - first) * pattern.space }
}

// Returns the bare road between two neighboring stretches, if it's more than either pattern leaves.
pub fn break_between(before: Stretch, after: Stretch) -> Span? {
  hole = Span { start: before.span().end, end: after.span().start }
  if hole.length() > max(usual_hole(before), usual_hole(after)) { hole } else { none }
}

fn usual_hole(stretch: Stretch) -> Int {
  if stretch.pattern is some(pattern) { pattern.space + pattern.tolerance } else { 0 }
}
