// Where a pass belongs on the road, written from FORMAT.md and NOTES.md for claims to use. None of
// it runs, and it shares no helper or limit with the code that it judges.
part of placing

// Where a truck that began at `start` is, when it has gone `offset` forward.
pub spec fn ahead_of(start: Int, heading: Heading, offset: Int) -> Int {
  if heading == :up { start + offset } else { start - offset }
}

// The pass saw a known marker, and each is just where the wheel says, if it began at `start`.
pub spec fn begins_at(start: Int, track: Track, heading: Heading, markers: Map<u16, u32>) -> Bool {
  (any sighting in track.sightings { markers.has(sighting.marker) })
    and every sighting in track.sightings {
      if markers.get(sighting.marker) is some(position) {
        position == ahead_of(start, heading, sighting.offset)
      }
    }
}

pub spec fn are_moved(start: Int, heading: Heading, strokes: [Stroke], placed: [Spray]) -> Bool {
  placed.size == strokes.size
    and every at, stroke in strokes { is_moved(start, heading, stroke, placed[at]) }
}

spec fn is_moved(start: Int, heading: Heading, stroke: Stroke, placed: Spray) -> Bool {
  one = ahead_of(start, heading, stroke.span.start - stroke.setback)
  other = ahead_of(start, heading, stroke.span.end - stroke.setback)
  placed.line == stroke.line
    and placed.span.start == min(one, other)
    and placed.span.end == max(one, other)
}

pub spec fn Placement.is_right_for(
  self,
  track: Track,
  heading: Heading,
  markers: Map<u16, u32>,
) -> Bool {
  seen = fixes_seen(track, heading, markers)
  match self {
    :unplaced(:no_known_marker) => seen.is_empty()
    :unplaced(:markers_disagree) => has_disagreement(seen)
    :placed(placed) => not seen.is_empty() and any fixes: List<Fix> {
      stand_for(fixes, seen) and are_scaled(fixes, heading, track.strokes, placed)
    }
  }
}

spec fn fixes_seen(track: Track, heading: Heading, markers: Map<u16, u32>) -> [Fix] {
  track.sightings.filter(sighting => markers.has(sighting.marker)).map(sighting => Fix {
    offset: sighting.offset,
    along: ahead_of(0, heading, markers.get(sighting.marker) else 0),
  })
}

// The markers and the wheel differ by at most 1 m plus 2% of the distance by wheel.
spec fn is_within_slack(earlier: Fix, later: Fix) -> Bool {
  by_wheel = later.offset - earlier.offset
  100 * (later.along - earlier.along - by_wheel).abs() <= 100 * 1000 + 2 * by_wheel
}

spec fn has_disagreement(seen: [Fix]) -> Bool {
  any earlier in seen, later in seen {
    earlier.offset <= later.offset and not is_within_slack(earlier, later)
  }
}

spec fn is_rising(fixes: [Fix]) -> Bool {
  every i in 0..fixes.size, j in 0..i {
    fixes[j].offset < fixes[i].offset and fixes[j].along < fixes[i].along
  }
}

// The fixes were all seen, and each agrees with the next. Any other that was seen agrees with one
// of them, and isn't beyond it on both the wheel and the road.
spec fn stand_for(fixes: [Fix], seen: [Fix]) -> Bool {
  is_rising(fixes)
    and (every fix in fixes { seen.has(fix) })
    and (every at in 1..fixes.size { is_within_slack(fixes[at - 1], fixes[at]) })
    and every other in seen {
      any fix in fixes { stands_for(fix, other) }
    }
}

spec fn stands_for(fix: Fix, other: Fix) -> Bool {
  fix.offset <= other.offset
    and is_within_slack(fix, other)
    and (other.offset == fix.offset or other.along <= fix.along)
}

// `along` divides the road between two fixes as `offset` divides the wheel's distance, to the
// nearest millimeter.
spec fn is_in_proportion(from: Fix, to: Fix, offset: Int, along: Int) -> Bool {
  by_wheel = to.offset - from.offset
  2 * ((along - from.along) * by_wheel - (to.along - from.along) * (offset - from.offset)).abs()
    <= by_wheel
}

// Between fixes the wheel is scaled, and outside them it measures from the nearest.
spec fn lands_at(fixes: [Fix], offset: Int, along: Int) -> Bool {
  (some(first), some(last)) = (fixes.first(), fixes.last()) else return false
  (offset > first.offset or along - first.along == offset - first.offset)
    and (offset < last.offset or along - last.along == offset - last.offset)
    and every at in 1..fixes.size {
      if fixes[at - 1].offset <= offset < fixes[at].offset {
        is_in_proportion(fixes[at - 1], fixes[at], offset, along)
      }
    }
}

// A stroke's spray is on its line, and exactly its setback behind where its ends land. There's no
// spray only if they land together.
spec fn is_scaled(fixes: [Fix], heading: Heading, stroke: Stroke, placed: Spray?) -> Bool {
  Span { start, end } = stroke.span
  landed = placed else return any along: Int {
    lands_at(fixes, start, along) and lands_at(fixes, end, along)
  }

  (from, to) = if heading == :up {
    (landed.span.start, landed.span.end)
  } else {
    (-landed.span.end, -landed.span.start)
  }

  landed.line == stroke.line
    and lands_at(fixes, start, from + stroke.setback)
    and lands_at(fixes, end, to + stroke.setback)
}

// Each stroke is scaled in its turn, and there are no other sprays.
spec fn are_scaled(fixes: [Fix], heading: Heading, strokes: [Stroke], placed: [Spray]) -> Bool {
  stroke = strokes.last() else return placed.is_empty()
  earlier = strokes[..strokes.size - 1]
  (is_scaled(fixes, heading, stroke, none) and are_scaled(fixes, heading, earlier, placed))
    or (placed.last() is some(landed)
      and is_scaled(fixes, heading, stroke, landed)
      and are_scaled(fixes, heading, earlier, placed[..placed.size - 1]))
}
