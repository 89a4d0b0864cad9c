// Finds how much of each spray was the first paint on its part of the line.
part proofs/first_paint, proofs/billed_once

import ./paint { Mark, Position, farthest }
import ./placing { Spray }
import ./road_paint { PaintedLine }
import ./stretches { Stretch }

spec fn paints(spray: Spray, line: Int, millimeter: Int) -> Bool {
  spray.line == line and spray.span.covers(millimeter)
}

// The spray at `index` paints the millimeter, and no earlier one does.
spec fn is_first(sprays: [Spray], index: Int, millimeter: Int) -> Bool {
  0 <= index < sprays.size
    and sprays[index].span.covers(millimeter)
    and every earlier in 0..index { not paints(sprays[earlier], sprays[index].line, millimeter) }
}

// Counts the millimeters below `end` that the spray at `index` was the first to paint.
pub spec fn count(sprays: [Spray], index: Int, end: Int) -> Int {
  decreases end + farthest

  if end <= -farthest { return 0 }
  count(sprays, index, end - 1) + if is_first(sprays, index, end - 1) { 1 } else { 0 }
}

// The length that the first `size` sprays laid on bare road.
pub spec fn total(sprays: [Spray], size: Int) -> Int {
  if size <= 0 { 0 } else { total(sprays, size - 1) + count(sprays, size - 1, farthest) }
}

// Takes a road's sprays in the order in which they were laid, and returns the length of each that
// landed on bare road.
pub fn lengths(sprays: [Spray]) -> List<Int> {
  claim result.size == sprays.size
  claim every at in 0..sprays.size { result[at] == count(sprays, at, farthest) }

  by_line = List.filled_by(sprays.size, at => Size(at)).group_by(at => sprays[at].line)
  var found = List.filled(sprays.size, 0)
  for line, on_line in by_line {
    invariant found.size == sprays.size
    invariant every at in 0..sprays.size {
      found[at] == if _rest.has(sprays[at].line) { 0 } else { count(sprays, at, farthest) }
    }

    ordered = on_line.sorted_by(at => sprays[at].span.start)
    prove are_all_on(line, on_line, sprays)
    prove are_all_on(line, ordered, sprays)
    sweep_line(edit found, sprays, ordered)
  }

  found
}

// Goes up one line, from each spray's start to the next one's. `ordered` has the indexes of the
// line's sprays, in order of their starts.
fn sweep_line(edit found: [Int], sprays: [Spray], ordered: [Size]) {
  proved require found.size == sprays.size and ordered.size > 0 and ordered[0] < sprays.size
  spec line = sprays[ordered[0]].line
  proved require are_all_on(line, ordered, sprays)
  proved require every i in 0..ordered.size, j in 0..i {
    sprays[ordered[j]].span.start <= sprays[ordered[i]].span.start
  }

  claim are_credited(found, old found, sprays, line, -farthest, farthest)

  proof nothing_is_first(sprays, line, -farthest, sprays[ordered[0]].span.start)
  var begun = Heap<Size>()
  for at, index in ordered {
    invariant is_heap(begun.items(), (a, b) => a < b)
    invariant have_begun(begun.items(), sprays, line, start_at(at, ordered, sprays))
    invariant every done in 0..at {
      begun.items().has(ordered[done])
        or sprays[ordered[done]].span.end <= start_at(at, ordered, sprays)
    }

    invariant are_credited(found, old found, sprays, line, -farthest, start_at(at, ordered, sprays))

    begun.push(index, (a, b) => a < b)
    end = if ordered.get(at + 1) is some(next) { sprays[next].span.start } else { farthest }
    credit_earliest(edit found, edit begun, sprays, sprays[index], end)
  }
}

// Credits each millimeter from the start of `newest` up to `end` to the earliest spray in `begun`
// that covers it. A spray that has ended stays in `begun` until it comes to the top.
fn credit_earliest(
  edit found: [Int],
  edit begun: Heap<Size>,
  sprays: [Spray],
  newest: Spray,
  end: Position,
) {
  proved require found.size == sprays.size and newest.span.start <= end
  proved require is_heap(begun.items(), (a, b) => a < b)
  proved require have_begun(begun.items(), sprays, newest.line, newest.span.start)
  proved require has_all_between(begun.items(), sprays, newest.line, newest.span.start, end)
  claim are_credited(found, old found, sprays, newest.line, newest.span.start, end)
  claim is_heap(begun.items(), (a, b) => a < b)
  claim have_begun(begun.items(), sprays, newest.line, newest.span.start)
  claim every index in (old begun).items() {
    begun.items().has(index) or sprays[index].span.end <= end
  }

  var here = newest.span.start
  while here < end {
    invariant newest.span.start <= here <= end
    invariant have_begun(begun.items(), sprays, newest.line, newest.span.start)

    // Everything below `here` has been credited.
    invariant are_credited(found, old found, sprays, newest.line, newest.span.start, here)

    earliest = begun.peek() else break
    reach = min(sprays[earliest].span.end, end)
    if reach <= here {
      begun.pop((a, b) => a < b)
    } else {
      proof one_is_first(sprays, earliest, here, reach)
      found[earliest] += reach - here
      here = reach
    }
  }
}
