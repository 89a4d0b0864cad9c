// Finds the bare road that should have been painted.
part gaps_rules, proofs/gaps

import ./bill { PaintedLine }
import ./paint { Mark, Position, Span }
import ./patterns { Pattern }
import ./stretches { Stretch }

// Bare road that needs another pass. `missing` leaves out any spaces between the dashes to paint.
pub data Gap { span: Span, missing: Int, lacks: Lacking }

pub type Lacking =
  | solid_line
  | dashes(anchor: Position)  // Each dash ends a whole number of cycles above `anchor`.

fn solid_gap(bare: Span) -> Gap {
  Gap { span: bare, missing: bare.length(), lacks: :solid_line }
}

// Dash n ends n cycles above `anchor`. The first and the last must each have some part in `bare`.
fn dashed_gap(pattern: Pattern, bare: Span, anchor: Position, first: Int, last: Int) -> Gap {
  span = Span {
    start: max(bare.start, anchor + first * pattern.cycle() - pattern.paint),
    end: min(bare.end, anchor + last * pattern.cycle()),
  }

  Gap { span, missing: span.length() - (last - first) * pattern.space, lacks: :dashes(anchor) }
}

// Returns the paint that a gap of this pattern lacks within `bounds`, or none if there's none.
pub fn Gap.part_in(self, bounds: Span, pattern: Pattern) -> Gap? {
  claim if result is some(part) { bounds.holds(part.span) and @span.holds(part.span) }

  bare = try @span.overlap(bounds)
  match @lacks {
    :solid_line => solid_gap(bare)
    :dashes(anchor) => {
      first = (bare.start - anchor).floor_div(pattern.cycle()) + 1
      last = (bare.end + pattern.paint - anchor).ceil_div(pattern.cycle()) - 1
      if first <= last { dashed_gap(pattern, bare, anchor, first, last) } else { none }
    }
  }
}

// Returns the gaps inside a stretch, with at most one for each hole between its marks.
pub fn gaps_in(stretch: Stretch) -> List<Gap> {
  // A gap lies wholly between two neighboring marks, and never in a good space.
  claim every gap in result { is_in_a_bad_hole(stretch, gap.span) }

  // All the paint that's owed is listed, and nothing else is.
  claim are_due(result, stretch, stretch.marks.size)

  gaps_by_hole(stretch).filter_map(gap => gap)
}

// Returns the gap, if there is one, in each hole of a stretch in turn.
fn gaps_by_hole(stretch: Stretch) -> List<Gap?> {
  claim result.size == stretch.marks.size - 1
  claim every at, gap in result { is_due(gap, stretch, at + 1) }
  claim every found in result {
    if found is some(gap) { is_in_a_bad_hole(stretch, gap.span) }
  }

  marks = stretch.marks
  var gaps = List<Gap?>.filled(marks.size - 1, none), opening: Opening? = none
  pattern = stretch.pattern else return gaps
  spec var below = 0
  spec var above = 0
  for at in 1..marks.size {
    // Each hole so far has its gap, if one is due.
    invariant every index, gap in gaps {
      if index + 1 < at { is_due(gap, stretch, index + 1) } else { gap is none }
    }

    invariant if opening is some(found) {
      pattern.kind == :dashed
        and are_around(stretch, below, at - 1, above)
        and found == opening_of(pattern, stretch, below, above)
    }

    if pattern.kind == :dashed and stretch.is_good[at - 1] {
      flawed_count = stretch.is_good[at..].find(true) else panic("a stretch ends with a good mark")
      opening = opening_between(pattern, stretch, at - 1, at + flawed_count)
      spec below = at - 1
      spec above = at + flawed_count
    }

    hole = Span { start: marks[at - 1].span.end, end: marks[at].span.start }
    if hole.length() <= pattern.tolerance { continue }
    gaps[at - 1] = match pattern.kind {
      :solid => solid_gap(hole)
      :dashed => {
        around = opening else panic("a stretch begins with a good mark")
        missing_dashes(pattern, hole, around)
      }
    }
  }

  gaps
}

// The room for missing dashes above a good mark, which ends at `start`.
data Opening { start: Position, room: Int }

// Takes the indexes of two good marks. Coats that are out of step each hide part of the other's
// hole, so there's as much room as both of them skipped. But if more than a space is hidden, one
// coat painted where the other missed.
fn opening_between(pattern: Pattern, stretch: Stretch, lower: Size, upper: Size) -> Opening {
  start = stretch.marks[lower].span.end
  between = stretch.marks[upper].span.start - start
  skipped = min(stretch.skips[lower].above, stretch.skips[upper].below)
  Opening {
    start,
    room: if between < skipped <= between + pattern.space { skipped } else { between },
  }
}

// Returns the part of a hole that's owed dashes, given the opening that it's in.
//
// Dash n ends n cycles into the opening, and is owed if it leaves half a space of the room. One
// that the hole only grazes is left out.
fn missing_dashes(pattern: Pattern, hole: Span, opening: Opening) -> Gap? {
  claim if result is some(gap) { hole.start <= gap.span.start and gap.span.end <= hole.end }

  // The space between two good dashes is never a gap.
  claim if hole.end - opening.start <= pattern.space + pattern.tolerance { result is none }

  // Every dash that's owed is in the gap.
  claim if hole.length() > pattern.tolerance {
    is_dashed_gap(result, pattern, Extent { start: hole.start, end: hole.end }, opening)
  }

  cycle = pattern.cycle()
  owed = (opening.room - pattern.space / 2).floor_div(cycle)
  first = max((hole.start + pattern.tolerance - opening.start).floor_div(cycle) + 1, 1)
  last =
    min((hole.end - pattern.tolerance + pattern.paint - opening.start).ceil_div(cycle) - 1, owed)
  spec extent = Extent { start: hole.start, end: hole.end }
  prove every number: Int {
    if hole.length() > pattern.tolerance {
      is_owed(pattern, extent, opening, number) == (first <= number <= last)
    }
  }

  if first > last { return none }

  prove if hole.length() > pattern.tolerance {
    is_owed(pattern, extent, opening, first) and is_owed(pattern, extent, opening, last)
  }

  dashed_gap(pattern, hole, opening.start, first, last)
}

// Takes all of a line's stretches, and returns its breaks in order of position.
pub fn breaks_in(line: [Stretch], known: [Pattern]) -> List<Span> {
  // Every hole that's a break is listed, and nothing else is.
  claim every span: Span {
    result.has(span) == any at in 0..line.size { is_break(span, line, at, known) }
  }

  var breaks = List<Span>()
  for at, stretch in line {
    invariant every span: Span {
      breaks.has(span) == any done in 0..at { is_break(span, line, done, known) }
    }

    breaks.append(breaks_inside(stretch, known))
    if line.get(at + 1) is some(next) and break_between(stretch, next) is some(span) {
      breaks.push(span)
    }
  }

  breaks
}

// A hole that has no gap is a break if it's too long to pass for a space.
fn breaks_inside(stretch: Stretch, known: [Pattern]) -> List<Span> {
  claim every span: Span { result.has(span) == is_break_inside(span, stretch, known) }

  gaps = gaps_by_hole(stretch)
  var breaks = List<Span>()
  for at in 1..stretch.marks.size {
    hole = Span { start: stretch.marks[at - 1].span.end, end: stretch.marks[at].span.start }
    is_too_long = if stretch.pattern is some(own) {
      own.kind == :dashed and 2 * hole.length() > 3 * own.space
    } else {
      known.all(pattern => hole.length() > pattern.cycle())
    }

    if is_too_long and gaps[at - 1] is none { breaks.push(hole) }
  }

  breaks
}

// Returns the bare road between two neighboring stretches, if it's more than either one allows.
fn break_between(before: Stretch, after: Stretch) -> Span? {
  // A break is the whole hole, and is left out only if one of the stretches allows that hole.
  spec start = before.marks[before.marks.size - 1].span.end
  spec end = after.marks[0].span.start
  claim (result is none) == (allows_hole(before, end - start) or allows_hole(after, end - start))
  claim if result is some(span) { span.start == start and span.end == end }

  hole = Span { start: before.span().end, end: after.span().start }
  if hole.length() > max(usual_hole(before), usual_hole(after)) { hole } else { none }
}

// One mark shows no spaces, so it may be an old dash in a hole of some other line.
fn usual_hole(stretch: Stretch) -> Int {
  pattern = stretch.pattern else return 0
  if pattern.kind == :dashed and stretch.marks.size == 1 { return 0 }

  pattern.space + pattern.tolerance
}

// Nobody is sent back to paint what's already painted: no gap in a stretch, and no break at all,
// has a millimeter that any of the line's sprays covered. `bill.painted_lines` makes such lines.
pub proof fn only_bare_road_is_listed(
  painted: PaintedLine,
  sprays: [Span],
  known: [Pattern],
  at: Size,
) {
  require painted.is_painted_once_by(sprays), at < painted.stretches.size
  claim if gaps_in(painted.stretches[at]) returns listed {
    every gap in listed { is_bare(gap.span, sprays) }
  }

  claim if breaks_in(painted.stretches, known) returns listed {
    every span in listed { is_bare(span, sprays) }
  }

  prove every index in 0..painted.stretches.size {
    every span: Span {
      if is_break(span, painted.stretches, index, known) { is_bare(span, sprays) }
    }
  } by {
    holes_are_bare(painted, sprays, index)
  }

  holes_are_bare(painted, sprays, at)
}

// No long hole in a dashed line goes unlisted, and none is listed twice.
pub proof fn long_holes_have_a_gap_or_a_break(
  painted: PaintedLine,
  sprays: [Span],
  known: [Pattern],
  at: Size,
  above: Size,
  hole: Span,
) {
  require painted.is_painted_once_by(sprays), at < painted.stretches.size

  spec stretch = painted.stretches[at]

  require is_hole_below(hole, stretch, above), is_long_for_dashes(hole, stretch)

  claim if gaps_in(stretch) returns gaps and breaks_in(painted.stretches, known) returns breaks {
    breaks.has(hole) != any gap in gaps { hole.holds(gap.span) }
  }

  stretches_are_apart(painted.stretches)
  if gaps_in(stretch) returns gaps {
    gap_of_a_hole(gaps, stretch, stretch.marks.size, above, hole)
  }
}
