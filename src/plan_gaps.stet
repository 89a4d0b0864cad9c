// Finds the bare road that the plan says should have been painted.
part proofs/plan_gaps

import ./gaps { Hole }
import ./paint { Position, Span, farthest, is_bare }
import ./plan { Order }
import ./road_paint { PaintedLine }
import ./stretches { Stretch, are_in_sequence, end_of }

// `missing` is the length to paint.
pub data PlannedGap { line_type: Text, span: Span, missing: Int }

spec fn PlannedGap.is_ordered_by(self, orders: [Order]) -> Bool {
  any order in orders {
    order.span.start <= @span.start
      and @span.end <= order.span.end
      and @line_type == order.pattern.name
  }
}

spec fn PlannedGap.is_all_of_one(self, orders: [Order]) -> Bool {
  any order in orders { order.span == @span }
}

// The span has no part of a space that the stretch's pattern allows between two good dashes.
spec fn misses_spaces(span: Span, stretch: Stretch) -> Bool {
  every at in 1..stretch.marks.size {
    if stretch.pattern?.kind == :dashed and gaps.is_good_space(stretch, at) {
      span.end <= stretch.marks[at - 1].paint.span.end
        or stretch.marks[at].paint.span.start <= span.start
    }
  }
}

// Takes all of a line's stretches and its joined orders, and returns its gaps by position.
pub fn gaps_on(line: [Stretch], orders: [Order]) -> List<PlannedGap> {
  claim every gap in result { gap.is_ordered_by(orders) }
  claim if are_in_sequence(line) {
    every gap in result, stretch in line {
      misses_marks(gap.span, stretch)
        and (misses_spaces(gap.span, stretch) or gap.is_all_of_one(orders))
    }
  }

  var found = List<PlannedGap>()
  for hole in holes_on(line) {
    first = orders.partition_point(order => order.span.end <= hole.span.start)
    for order in orders[first..] {
      if order.span.start >= hole.span.end { break }
      if gap_in(hole, order) is some(gap) { found.push(gap) }
    }
  }

  found
}

// Returns all of a line's bare road, including what's before its first paint and after its last.
fn holes_on(line: [Stretch]) -> List<Hole> {
  claim if are_in_sequence(line) {
    every hole in result, stretch in line { is_true_to(hole, stretch) }
  }

  var holes = List<Hole>(), start: Position = -farthest
  for at, stretch in line {
    invariant start == if at == 0 { -farthest } else { end_of(line[at - 1]) }
    invariant if are_in_sequence(line) {
      every hole in holes, other in line { is_true_to(hole, other) }
    }

    holes.push(Hole { span: Span { start, end: stretch.span().start } })
    holes.append(gaps.holes_in(stretch))
    start = stretch.span().end
  }

  holes.push(Hole { span: Span { start, end: farthest } })
  holes
}

// The hole is inside a dashed stretch and lacks no dash, even if it's long enough to be a break.
fn passes_for_a_space(hole: Hole) -> Bool { hole.pattern?.kind == :dashed and hole.gap is none }

// Judges the part of a hole that's in an order. The first rule that applies decides.
fn gap_in(hole: Hole, order: Order) -> PlannedGap? {
  pattern = order.pattern
  bare = try hole.span.overlap(order.span)
  if hole.gap is some(gap)
      and hole.pattern == pattern
      and gap.part_in(bare, pattern) is some(part)
      and part.missing > pattern.tolerance {
    return PlannedGap { line_type: pattern.name, span: part.span, missing: part.missing }
  }

  is_whole_order = bare == order.span
  if passes_for_a_space(hole) and not is_whole_order { return none }

  missing = match pattern.kind {
    :solid => if bare.length() > pattern.tolerance { bare.length() } else { 0 }
    :dashed => {
      room = bare.length() + pattern.tolerance + if is_whole_order { pattern.space } else { 0 }
      min(room / pattern.cycle() * pattern.paint, bare.length())
    }
  }

  if missing > 0 { PlannedGap { line_type: pattern.name, span: bare, missing } } else { none }
}

// Nobody is sent to paint what wasn't ordered or is already painted, or a good space unless it has
// a wholly bare row. `plan_bill.planned_lines` makes such lines.
pub proof fn only_ordered_bare_road_is_listed(
  painted: PaintedLine,
  sprays: [Span],
  orders: [Order],
) {
  require painted.is_painted_once_by(sprays)
  claim if gaps_on(painted.stretches, orders) returns listed {
    every gap in listed { gap.is_ordered_by(orders) and is_bare(gap.span, sprays) }
  }

  claim if gaps_on(painted.stretches, orders) returns listed {
    every gap in listed, stretch in painted.stretches {
      misses_spaces(gap.span, stretch) or gap.is_all_of_one(orders)
    }
  }

  stretches.follow_their_marks(painted.stretches)
}
