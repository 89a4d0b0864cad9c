// Finds how much of each spray was the first paint on its part of the line.
import ./paint { Position }
import ./placing { Spray }

// Takes a road's sprays in the order in which they were laid, and returns the length of each that
// landed on bare road.
pub fn lengths(sprays: [Spray]) -> List<Int> {
  var found = List.filled(sprays.size, 0)
  for _, on_line in List.filled_by(sprays.size, at => Size(at)).group_by(at => sprays[at].line) {
    sweep_line(edit found, sprays, on_line.sorted_by(at => sprays[at].span.start))
  }

  found
}

// Goes up one line, from each spray's start to the next one's. `ordered` has the indexes of the
// line's sprays, in order of their starts.
fn sweep_line(edit found: [Int], sprays: [Spray], ordered: [Size]) {
  var begun = Heap<Size>()
  for at, index in ordered {
    begun.push(index, (a, b) => a < b)
    end = if ordered.get(at + 1) is some(next) { sprays[next].span.start } else { paint.farthest }
    credit_earliest(edit found, edit begun, sprays, sprays[index].span.start, end)
  }
}

// Credits each millimeter from `start` up to `end` to the earliest spray in `begun` that covers it.
// A spray that has ended stays in `begun` until it comes to the top.
fn credit_earliest(
  edit found: [Int],
  edit begun: Heap<Size>,
  sprays: [Spray],
  start: Position,
  end: Position,
) {
  var here = start
  while here < end {
    earliest = begun.peek() else break
    reach = min(sprays[earliest].span.end, end)
    if reach <= here {
      begun.pop((a, b) => a < b)
    } else {
      found[earliest] += reach - here
      here = reach
    }
  }
}
