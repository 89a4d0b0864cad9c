const markers: Map<u16, u32> = Map.of_pairs([(1, 100_000), (2, 200_000), (3, 300_000)])

fn sprays(ends: [(Position, Position)]) -> List<Spray> {
  ends.map(((start, end)) => Spray { line: 0, span: Span { start, end }, leg: Leg {} })
}

// Places strokes from a pass that saw each of these markers at the offset beside it.
fn placed(
  heading: Heading,
  seen: [(u16, Offset)],
  ends: [(Position, Position)],
  setback: i16 = 0,
) -> Placement {
  sightings = seen.map(((marker, offset)) => Sighting { marker, offset })
  strokes =
    ends.map(((start, end)) => Stroke { line: 0, setback, span: Span { start, end }, leg: Leg {} })
  place(Track { strokes, sightings }, heading, markers)
}

test "one marker places the paint before it and after it, in either direction" {
  ends: List<(Position, Position)> = [(0, 10), (70, 100)]
  expect placed(:up, [(1, 50)], ends) == :placed(sprays([(99_950, 99_960), (100_020, 100_050)]))
  expect placed(:down, [(1, 50)], ends) == :placed(sprays([(100_040, 100_050), (99_950, 99_980)]))
}

test "paint can lie before the road's zero point" {
  expect placed(:down, [(1, 0)], [(0, 100_005)]) == :placed(sprays([(-5, 100_000)]))
}

test "a pass with no known marker isn't placed" {
  expect placed(:up, [], [(0, 10)]) == :unplaced(:no_known_marker)
  expect placed(:up, [(9, 0)], [(0, 10)]) == :unplaced(:no_known_marker)
}

test "an unknown marker beside a known one is ignored" {
  expect placed(:up, [(9, 0), (2, 5)], [(5, 10)]) == :placed(sprays([(200_000, 200_005)]))
}

test "a wheel that reads long is corrected between markers, and only there" {
  ends: List<(Position, Position)> = [
    (-1010, 0),
    (50_500, 101_000),
    (151_000, 201_000),
    (201_000, 202_010),
  ]
  expect placed(:up, [(1, 0), (2, 101_000), (3, 201_000)], ends) == :placed(sprays([
    (98_990, 100_000),
    (150_000, 200_000),
    (250_000, 300_000),
    (300_000, 301_010),
  ]))
}

test "two wrong wheels going opposite ways agree on where a dash is" {
  dash = sprays([(120_000, 123_000)])
  expect placed(:up, [(1, 0), (2, 101_000)], [(20_200, 23_230)]) == :placed(dash)
  expect placed(:down, [(2, 0), (1, 99_000)], [(76_230, 79_200)]) == :placed(dash)
}

test "a gun is exactly its setback behind a marker that the truck is level with" {
  expect placed(:up, [(1, 0), (2, 101_000)], [(0, 101_000)], setback: 5000)
    == :placed(sprays([(95_000, 195_000)]))
  expect placed(:down, [(2, 0), (1, 99_000)], [(0, 99_000)], setback: -700)
    == :placed(sprays([(99_300, 199_300)]))
}

test "markers may be passed while backing up, and passed again" {
  seen: List<(u16, Offset)> = [(2, 0), (1, -100_000), (2, 40), (2, 0)]
  expect placed(:up, seen, [(-10, 100)]) == :placed(sprays([(199_990, 200_100)]))
}

test "a marker that's seen twice is measured from where it was seen farther back" {
  expect placed(:up, [(1, 1000), (1, 0), (2, 97_059)], [(0, 97_059)])
    == :placed(sprays([(100_000, 200_000)]))
  expect placed(:up, [(1, 1020), (1, 0)], []) == :placed([])
  expect placed(:up, [(1, 1021), (1, 0)], []) == :unplaced(:markers_disagree)
}

test "a wrong heading, marker or calibration isn't guessed at" {
  expect placed(:down, [(1, 0), (2, 100_000)], [(0, 10)]) == :unplaced(:markers_disagree)
  expect placed(:up, [(1, 0), (3, 100_000)], [(0, 10)]) == :unplaced(:markers_disagree)
  expect placed(:up, [(1, 0), (1, 100_000)], [(0, 10)]) == :unplaced(:markers_disagree)
  expect placed(:up, [(1, 0), (2, 0)], [(0, 10)]) == :unplaced(:markers_disagree)
}

test "the wheel may be off by a meter and two percent" {
  expect placed(:up, [(1, 0), (2, 103_061)], []) == :placed([])
  expect placed(:up, [(1, 0), (2, 103_062)], []) == :unplaced(:markers_disagree)
  expect placed(:up, [(1, 0), (2, 97_059)], []) == :placed([])
  expect placed(:up, [(1, 0), (2, 97_058)], []) == :unplaced(:markers_disagree)
}
