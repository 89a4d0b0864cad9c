// Ties a pass to the road by the known markers that it went past.
//
// The wheel measures from the nearest known marker. Between two of them, its distances are scaled
// to meet both. Otherwise a slightly wrong wheel would put a second coat beside the first, and both
// would be billed. A gun's setback is a true length whatever the wheel says, so it's never scaled.
part placing_rules, proofs/placing

import ./log { Heading }
import ./paint { Position, Span }
import ./wheel { Leg, Offset, Sighting, Stroke, Track }

// How far the wheel may be from the distance between two markers. More than that isn't wear or a
// late button, but a wrong marker, heading or calibration, and nothing says which.
const slack_mm = 1000
const slack_percent = 2

pub table Reason   | message: Str {
  no_known_marker  | "no known road marker"
  markers_disagree | "its markers disagree with its wheel or heading"
}

// The paint that a stroke left, in road positions.
pub data Spray { line: u8, span: Span, leg: Leg }

pub type Placement = placed(List<Spray>) | unplaced(Reason)

// A known marker that the truck went past. `along` is its position on the road, negated for a truck
// that's heading down, so that it grows with `offset`.
data Fix { offset: Offset, along: Int }

pub fn place(track: Track, heading: Heading, markers: Map<u16, u32>) -> Placement {
  // A pass is set aside for want of a marker exactly when it went past no known one.
  claim (result is :unplaced(:no_known_marker))
    == every sighting in track.sightings { not markers.has(sighting.marker) }

  // If the wheel is right, the pass is placed, and each spray is just where it was painted.
  claim every start: Position {
    if begins_at(start, track, heading, markers) {
      result is :placed(placed) and are_moved(start, heading, track.strokes, placed)
    }
  }

  // Whatever the wheel, it's scaled to markers that agree, or set aside for two that don't.
  claim result.is_right_for(track, heading, markers)

  known = track.sightings.filter(sighting => markers.has(sighting.marker))
  if known.is_empty() { return :unplaced(:no_known_marker) }

  seen = known.map(sighting => Fix {
    offset: sighting.offset,
    along: heading.sign * markers[sighting.marker],
  })

  prove seen == fixes_seen(track, heading, markers)
  prove every start: Position {
    if begins_at(start, track, heading, markers) { are_exact(seen, start, heading) }
  }

  fixes = consistent_fixes(seen) else return :unplaced(:markers_disagree)
  prove every start: Position {
    if begins_at(start, track, heading, markers) { are_exact(fixes, start, heading) }
  }

  :placed(place_strokes(fixes, heading, track.strokes))
}

fn agrees(earlier: Fix, later: Fix) -> Bool {
  by_wheel = later.offset - earlier.offset
  by_markers = later.along - earlier.along
  (by_wheel - by_markers).abs() <= slack_mm + by_wheel * slack_percent / 100
}

// Returns fixes that each lie beyond the one before, or none if any two neighbors disagree. A
// marker that's seen again, as when the truck backs over it, is checked and then left out.
fn consistent_fixes(seen: [Fix]) -> List<Fix>? {
  claim if result is some(fixes) { stand_for(fixes, seen) } else { has_disagreement(seen) }

  ordered = seen.sorted_by(fix => fix.offset)
  var fixes = List<Fix>()
  for at, fix in ordered {
    invariant stand_for(fixes, ordered[..at])

    if fixes.last() is some(last) {
      if not agrees(last, fix) { return none }
      if fix.offset == last.offset or fix.along <= last.along { continue }
    }

    fixes.push(fix)
  }

  fixes
}

fn place_strokes(fixes: [Fix], heading: Heading, strokes: [Stroke]) -> List<Spray> {
  proved require fixes.size > 0 and is_rising(fixes)
  claim are_scaled(fixes, heading, strokes, result)
  claim every start: Position {
    if are_exact(fixes, start, heading) { are_moved(start, heading, strokes, result) }
  }

  var placed = List<Spray>()
  for stroke in strokes {
    if place_stroke(fixes, heading, stroke) is some(landed) { placed.push(landed) }
  }

  placed
}

fn place_stroke(fixes: [Fix], heading: Heading, stroke: Stroke) -> Spray? {
  proved require fixes.size > 0 and is_rising(fixes)
  claim is_scaled(fixes, heading, stroke, result)
  claim every start: Position {
    if are_exact(fixes, start, heading) {
      result is some(placed) and is_moved(start, heading, stroke, placed)
    }
  }

  from = distance_along(fixes, stroke.span.start)
  to = distance_along(fixes, stroke.span.end)
  proof scaling_keeps_order(fixes, stroke.span.start, from, stroke.span.end, to)
  start = heading.sign * (from - stroke.setback)
  end = heading.sign * (to - stroke.setback)
  Spray { line: stroke.line, span: try Span.between(start, end), leg: stroke.leg }
}

fn distance_along(fixes: [Fix], offset: Position) -> Int {
  proved require fixes.size > 0 and is_rising(fixes)
  claim lands_at(fixes, offset, result)
  claim every lead: Int {
    if every fix in fixes { fix.along == fix.offset + lead } { result == offset + lead }
  }

  passed = fixes.partition_point(fix => fix.offset <= offset)
  from = fixes[max(passed - 1, 0)]
  if passed == 0 or passed == fixes.size { return from.along + offset - from.offset }

  to = fixes[passed]
  share = (to.along - from.along).mul_div(offset - from.offset, to.offset - from.offset, :half_even)
  from.along + (share else panic("the offset is between two different fixes"))
}
