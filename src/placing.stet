// Ties a pass to the road by the known markers that it went past.
//
// The wheel measures from the nearest known marker. Between two of them, its distances are scaled
// to meet both. Otherwise a slightly wrong wheel would put a second coat beside the first, and both
// would be billed.
import ./log { Heading }
import ./paint { Position, Span }
import ./wheel { Offset, Sighting, Spray, Track }

// How far the wheel may be from the distance between two markers. More than that isn't wear or a
// late button, but a wrong marker, heading or calibration, and nothing says which.
const slack_mm = 1000
const slack_percent = 2

pub table Reason   | message: Str {
  no_known_marker  | "no known road marker"
  markers_disagree | "its markers disagree with its wheel or heading"
}

// A placed spray's span is in road positions.
pub type Placement = placed(List<Spray>) | unplaced(Reason)

// A known marker that the truck went past. `along` is its position on the road, negated for a truck
// that's heading down, so that it grows with `offset`.
data Fix { offset: Offset, along: Int }

pub fn place(track: Track, heading: Heading, markers: Map<u16, u32>) -> Placement {
  // A pass is set aside for want of a marker exactly when it went past no known one.
  claim (result is :unplaced(:no_known_marker))
    == every sighting in track.sightings { not markers.has(sighting.marker) }

  known = track.sightings.filter(sighting => markers.has(sighting.marker))
  if known.is_empty() { return :unplaced(:no_known_marker) }

  seen = known.map(sighting => Fix {
    offset: sighting.offset,
    along: heading.sign * markers[sighting.marker],
  })

  fixes = consistent_fixes(seen) else return :unplaced(:markers_disagree)
  :placed(track.sprays.filter_map(spray => {
    start = heading.sign * distance_along(fixes, spray.span.start)
    end = heading.sign * distance_along(fixes, spray.span.end)
    Spray { line: spray.line, span: try Span.between(start, end) }
  }))
}

fn agrees(earlier: Fix, later: Fix) -> Bool {
  by_wheel = later.offset - earlier.offset
  by_markers = later.along - earlier.along
  (by_wheel - by_markers).abs() <= slack_mm + by_wheel * slack_percent / 100
}

// Returns fixes that each lie beyond the one before, or none if any two neighbors disagree. A
// marker that's seen again, as when the truck backs over it, is checked and then left out.
fn consistent_fixes(seen: [Fix]) -> List<Fix>? {
  var fixes = List<Fix>()
  for fix in seen.sorted_by(each_fix => each_fix.offset) {
    if fixes.last() is some(last) {
      if not agrees(last, fix) { return none }
      if fix.offset == last.offset or fix.along <= last.along { continue }
    }

    fixes.push(fix)
  }

  fixes
}

fn distance_along(fixes: [Fix], offset: Position) -> Int {
  passed = fixes.partition_point(fix => fix.offset <= offset)
  from = fixes[max(passed - 1, 0)]
  if passed == 0 or passed == fixes.size { return from.along + offset - from.offset }

  to = fixes[passed]
  share = (to.along - from.along).mul_div(offset - from.offset, to.offset - from.offset, :half_even)
  from.along + (share else panic("the offset is between two different fixes"))
}
