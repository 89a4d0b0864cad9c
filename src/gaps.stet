// Finds the bare road that should have been painted.
part gaps_rules, proofs/gaps

import ./paint { Mark, Position, Span, is_bare }
import ./patterns { Pattern }
import ./road_paint { PaintedLine }
import ./stretches { JudgedMark, Stretch, end_of, start_of }

// Bare road that needs another pass. `missing` leaves out any spaces between the dashes to paint.
pub data Gap { span: Span, missing: Int, lacks: Lacking }

pub type Lacking =
  | solid_line
  | dashes(anchor: Position)  // Each dash ends a whole number of cycles above `anchor`.

fn solid_gap(bare: Span) -> Gap {
  Gap { span: bare, missing: bare.length(), lacks: :solid_line }
}

// Dash n ends n cycles above `anchor`. The first and the last must each have some part in `bare`.
fn dashed_gap(pattern: Pattern, bare: Span, anchor: Position, first: Int, last: Int) -> Gap {
  span = Span {
    start: max(bare.start, anchor + first * pattern.cycle() - pattern.paint),
    end: min(bare.end, anchor + last * pattern.cycle()),
  }

  Gap { span, missing: span.length() - (last - first) * pattern.space, lacks: :dashes(anchor) }
}

// Returns the paint that a gap of this pattern lacks within `bounds`, or none if there's none.
pub fn Gap.part_in(self, bounds: Span, pattern: Pattern) -> Gap? {
  claim if result is some(part) { bounds.holds(part.span) and @span.holds(part.span) }

  bare = try @span.overlap(bounds)
  match @lacks {
    :solid_line => solid_gap(bare)
    :dashes(anchor) => {
      first = (bare.start - anchor).floor_div(pattern.cycle()) + 1
      last = (bare.end + pattern.paint - anchor).ceil_div(pattern.cycle()) - 1
      if first <= last { dashed_gap(pattern, bare, anchor, first, last) } else { none }
    }
  }
}

// A whole run of bare road. `pattern` is that of the stretch that it's inside, so there's none if
// that's unrecognized, or if the hole is outside every stretch.
pub data Hole { span: Span, pattern: read Pattern? = none, gap: Gap? = none }

// Returns the hole between each mark of a stretch and the next, in order.
pub fn holes_in(stretch: Stretch) -> List<Hole> {
  claim result.size == stretch.marks.size - 1
  claim every at, hole in result { hole.is_below(stretch, at + 1) }
  claim every at, hole in result { is_due(hole.gap, stretch, at + 1) }
  claim every hole in result {
    if hole.gap is some(gap) { is_in_a_bad_hole(stretch, gap.span) }
  }

  marks = stretch.marks
  var holes = List<Hole>(), opening: Opening? = none
  holes.reserve(marks.size - 1)
  spec var below = 0
  spec var above = 0
  for at in 1..marks.size {
    invariant holes.size == at - 1

    // Each hole so far has its gap, if one is due.
    invariant every index, hole in holes { is_due(hole.gap, stretch, index + 1) }

    invariant if opening is some(found) {
      stretch.pattern is some(pattern)
        and pattern.kind == :dashed
        and are_around(stretch, below, at - 1, above)
        and found == opening_of(pattern, stretch, below, above)
    }

    span = Span { start: marks[at - 1].paint.span.end, end: marks[at].paint.span.start }
    pattern = stretch.pattern else {
      holes.push(Hole { span })
      continue
    }

    if pattern.kind == :dashed and marks[at - 1].is_good {
      flawed_count =
        marks[at..].find_where(mark => mark.is_good) else panic("a stretch ends with a good mark")
      opening = opening_between(pattern, marks[at - 1], marks[at + flawed_count])
      spec below = at - 1
      spec above = at + flawed_count
    }

    holes.push(Hole { span, pattern, gap: gap_in(span, pattern, opening) })
  }

  holes
}

// A hole between dashes comes with the opening that it's in.
fn gap_in(hole: Span, pattern: Pattern, opening: Opening?) -> Gap? {
  if hole.length() <= pattern.tolerance { return none }

  match pattern.kind {
    :solid => solid_gap(hole)
    :dashed =>
      missing_dashes(pattern, hole, opening else panic("a stretch begins with a good mark"))
  }
}

// The room for missing dashes above a good mark, which ends at `start`.
data Opening { start: Position, room: Int }

// Takes two good marks. Coats that are out of step each hide part of the other's hole, so there's
// as much room as the shorter of their own holes. But if more than a space is hidden, one coat
// painted where the other missed.
fn opening_between(pattern: Pattern, lower: JudgedMark, upper: JudgedMark) -> Opening {
  start = lower.paint.span.end
  between = upper.paint.span.start - start
  coat_hole = min(lower.coat_holes.above, upper.coat_holes.below)
  Opening {
    start,
    room: if between < coat_hole <= between + pattern.space { coat_hole } else { between },
  }
}

// Returns the part of a hole that's owed dashes, given the opening that it's in.
//
// Dash n ends n cycles into the opening, and is owed if it leaves half a space of the room. One
// that the hole only grazes is left out.
fn missing_dashes(pattern: Pattern, hole: Span, opening: Opening) -> Gap? {
  claim if result is some(gap) { hole.start <= gap.span.start and gap.span.end <= hole.end }

  // The space between two good dashes is never a gap.
  claim if hole.end - opening.start <= pattern.space + pattern.tolerance { result is none }

  // Every dash that's owed is in the gap.
  claim if hole.length() > pattern.tolerance {
    is_dashed_gap(result, pattern, Extent { start: hole.start, end: hole.end }, opening)
  }

  // Most holes are just a space, and are spared the divisions below.
  cycle = pattern.cycle()
  if opening.room < cycle { return none }

  owed = (opening.room - pattern.space / 2).floor_div(cycle)
  first = max((hole.start + pattern.tolerance - opening.start).floor_div(cycle) + 1, 1)
  last =
    min((hole.end - pattern.tolerance + pattern.paint - opening.start).ceil_div(cycle) - 1, owed)
  spec extent = Extent { start: hole.start, end: hole.end }
  prove every number: Int {
    if hole.length() > pattern.tolerance {
      is_owed(pattern, extent, opening, number) == (first <= number <= last)
    }
  }

  if first > last { return none }

  prove if hole.length() > pattern.tolerance {
    is_owed(pattern, extent, opening, first) and is_owed(pattern, extent, opening, last)
  }

  dashed_gap(pattern, hole, opening.start, first, last)
}

// Returns the gaps inside a stretch, with at most one for each hole between its marks.
pub fn gaps_in(stretch: Stretch) -> List<Gap> {
  // A gap lies wholly between two neighboring marks, and never in a good space.
  claim every gap in result { is_in_a_bad_hole(stretch, gap.span) }

  // All the paint that's owed is listed, and nothing else is.
  claim are_due(result, stretch, stretch.marks.size)

  holes = holes_in(stretch)
  proof gaps_of_holes_are_due(holes, stretch)
  holes.filter_map(hole => hole.gap)
}

// Takes all of a line's stretches, and returns its breaks in order of position.
pub fn breaks_in(line: [Stretch], known: [Pattern]) -> List<Span> {
  // Every hole that's a break is listed, and nothing else is.
  claim every span: Span {
    result.has(span) == any at in 0..line.size { is_break(span, line, at, known) }
  }

  var breaks = List<Span>()
  for at, stretch in line {
    invariant every span: Span {
      breaks.has(span) == any done in 0..at { is_break(span, line, done, known) }
    }

    breaks.append(breaks_inside(stretch, known))
    if line.get(at + 1) is some(next) and break_between(stretch, next) is some(span) {
      breaks.push(span)
    }
  }

  breaks
}

fn breaks_inside(stretch: Stretch, known: [Pattern]) -> List<Span> {
  claim every span: Span { result.has(span) == is_break_inside(span, stretch, known) }

  holes_in(stretch).filter_map(hole => if hole.is_break(known) { hole.span } else { none })
}

// Inside a stretch, a hole that has no gap is a break if it's too long for a space.
fn Hole.is_break(self, known: [Pattern]) -> Bool {
  if @gap is not none { return false }

  own = @pattern else return known.all(pattern => @span.length() > pattern.cycle())
  own.kind == :dashed and 2 * @span.length() > 3 * own.space
}

// Returns the bare road between two neighboring stretches, if it's more than either one allows.
fn break_between(before: Stretch, after: Stretch) -> Span? {
  // A break is the whole hole, and is left out only if one of the stretches allows that hole.
  spec start = end_of(before)
  spec end = start_of(after)
  claim (result is none) == (allows_hole(before, end - start) or allows_hole(after, end - start))
  claim if result is some(span) { span.start == start and span.end == end }

  hole = Span { start: before.span().end, end: after.span().start }
  if hole.length() > max(usual_hole(before), usual_hole(after)) { hole } else { none }
}

// One mark shows no spaces, so it may be an old dash in a hole of some other line.
fn usual_hole(stretch: Stretch) -> Int {
  pattern = stretch.pattern else return 0
  if pattern.kind == :dashed and stretch.marks.size == 1 { return 0 }

  pattern.space + pattern.tolerance
}

// Nobody is sent back to paint what's already painted: no gap in a stretch, and no break at all,
// has a millimeter that the line's sprays covered. `road_paint.painted_lines` makes such lines.
pub proof fn only_bare_road_is_listed(
  painted: PaintedLine,
  sprays: [Span],
  known: [Pattern],
  at: Size,
) {
  require painted.is_painted_once_by(sprays), at < painted.stretches.size
  claim if gaps_in(painted.stretches[at]) returns listed {
    every gap in listed { is_bare(gap.span, sprays) }
  }

  claim if breaks_in(painted.stretches, known) returns listed {
    every span in listed { is_bare(span, sprays) }
  }

  prove every index in 0..painted.stretches.size {
    every span: Span {
      if is_break(span, painted.stretches, index, known) { is_bare(span, sprays) }
    }
  } by {
    holes_are_bare(painted, sprays, index)
  }

  holes_are_bare(painted, sprays, at)
}

// No long hole in a dashed line goes unlisted, and none is listed twice.
pub proof fn long_holes_have_a_gap_or_a_break(
  painted: PaintedLine,
  sprays: [Span],
  known: [Pattern],
  at: Size,
  above: Size,
  hole: Span,
) {
  require painted.is_painted_once_by(sprays), at < painted.stretches.size

  spec stretch = painted.stretches[at]

  require is_hole_below(hole, stretch, above), is_long_for_dashes(hole, stretch)

  claim if gaps_in(stretch) returns gaps and breaks_in(painted.stretches, known) returns breaks {
    breaks.has(hole) != any gap in gaps { hole.holds(gap.span) }
  }

  stretches.follow_their_marks(painted.stretches)
  break_of_a_long_hole(painted.stretches, known, at, above, hole)
  if gaps_in(stretch) returns gaps {
    gap_of_a_hole(gaps, stretch, stretch.marks.size, above, hole)
  }
}
