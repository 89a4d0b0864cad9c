const one_mm = 1_000_000

// Follows events that come after gun 0 is assigned to the first of two lines.
fn track_of(events: List<Event>, calibration: Calibration = one_mm) -> Track {
  first: List<Event> = [:assign(0, Assignment { line: 0 })]
  follow(Pass { heading: :up, calibration, events: first + events }, 2)
}

fn stroke(start: Offset, end: Offset, line: u8 = 0, setback: i16 = 0, turns: u32 = 0) -> Stroke {
  Stroke { line, setback, span: Span { start, end }, leg: Leg { turns_before: turns } }
}

test "a gun sprays from where it opens to where it closes" {
  track = track_of([:roll(5), :open(0), :roll(7), :marker(3), :roll(1), :close(0), :roll(9)])
  expect track
    == Track { strokes: [stroke(5, 13)], sightings: [Sighting { marker: 3, offset: 12 }] }
}

test "a gun that opens while the truck stands still paints no length" {
  expect track_of([:open(0), :roll(0), :close(0)]).strokes.is_empty()
}

test "the end of a pass closes its guns" {
  expect track_of([:open(0), :roll(4)]).strokes == [stroke(0, 4)]
}

test "backing up with an open gun sprays the same road again" {
  track = track_of([:open(0), :roll(10), :roll(-3), :roll(0), :roll(-1), :roll(9), :close(0)])
  expect track.strokes == [stroke(0, 10), stroke(6, 10, turns: 1), stroke(6, 15, turns: 2)]
}

test "each gun has its own line and setback, and can be assigned again" {
  track = track_of([
    :assign(15, Assignment { line: 1, setback: 100 }),
    :open(0),
    :open(15),
    :roll(10),
    :close(15),
    :assign(15, Assignment { line: 0, setback: -7 }),
    :open(15),
    :roll(-2),
  ])
  expect track.strokes == [
    stroke(0, 10, line: 1, setback: 100),
    stroke(0, 10),
    stroke(8, 10, turns: 1),
    stroke(8, 10, setback: -7, turns: 1),
  ]
}

test "a new calibration counts from where it's set, even in the middle of a spray" {
  track = track_of([:open(0), :roll(10), :calibrate(3 * one_mm), :roll(10), :close(0)])
  expect track.strokes == [stroke(0, 40)]
}

test "rounding doesn't build up" {
  pulse: List<Event> = [:open(0), :roll(1), :close(0)]
  track = track_of(List.filled(10_000, pulse).flat_map(events => events), calibration: 1_400_000)
  expect track.strokes.sum(found => found.span.length()) == 14_000
}

test "events that no truck could log are refused" {
  expect track_of([:open(1)]) fails BadEvent { event: 2, fault: :not_assigned }
  expect track_of([:open(0), :open(0)]) fails BadEvent { event: 3, fault: :already_open }
  expect track_of([:close(each(u8(0), 1))]) fails BadEvent { event: 2, fault: :already_closed }
  expect track_of([:assign(0, Assignment { line: 2 })]) fails BadEvent {
    event: 2,
    fault: :unknown_line,
  }

  expect track_of([:open(0), :assign(0, Assignment { line: 1 })]) fails BadEvent {
    event: 3,
    fault: :assigned_while_open,
  }
}

test "a pass may be as long as the longest road, and no longer" {
  most = u32.max_value()
  expect track_of([:open(0), :roll(1_000_000)], most).strokes == [stroke(0, 4_294_967_295)]
  expect track_of(
    [:roll(each(i32(1_000_001), i32.min_value(), i32.max_value()))],
    most,
  ) fails BadEvent { event: 2, fault: :too_far }
}
