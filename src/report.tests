// What holds of the report on any paint at all.
import ./log { Assignment, Event, Heading, Pass }
import ./test_helpers/drawing
import ./test_helpers/fixtures { millimeters_in, pass_over, road }
import ./test_helpers/generated { Shift, Stride }
import ./test_helpers/printout { ends_under, millimeters, report_of, report_on, rows_under }

test "a line has the same stretches and gaps from either direction" (strides: List<Stride>) {
  var out: List<Event> = [:assign(0, Assignment { line: 0 }), :marker(1)]
  var back: List<Event> = [:assign(0, Assignment { line: 0 })]
  for stride in strides {
    out.extend([:open(0), :roll(i32(stride.paint)), :close(0), :roll(i32(stride.bare))])
  }

  for stride in strides.reversed() {
    back.extend([:roll(i32(stride.bare)), :open(0), :roll(i32(stride.paint)), :close(0)])
  }

  back.push(:marker(1))

  up = report_on([Pass { heading: :up, calibration: 1_000_000, events: out }], drawing.known)
  down = report_on([Pass { heading: :down, calibration: 1_000_000, events: back }], drawing.known)
  section = each("Quantities", "Stretches", "Gaps", "Breaks")
  expect rows_under(up, section) == rows_under(down, section)
}

// A row of the stretches, and how many marks it has.
data Printed { pattern: Pattern?, from: Int, mark_count: Int }

fn Printed.explains(self, hole: Int) -> Bool {
  pattern = @pattern else return false
  (pattern.kind == :solid or @mark_count >= 2) and hole <= pattern.space + pattern.tolerance
}

test "each hole is a break, in order, unless it has a gap or a pattern explains it" (
  coats: List<(Shift, List<(Stride, Stride)>)>,
) {
  var passes = List<Pass>(), painted = Set<Int>()
  for (lead, strides) in coats {
    var spans = List<Span>(), start = Int(lead)
    for (mark, hole) in strides {
      spans.push(Span { start, end: start + mark.paint })
      start += mark.paint + hole.bare
    }

    passes.push(pass_over(:up, spans))
    painted.extend(spans.flat_map(span => millimeters_in(span)))
  }

  printed = report_on(passes, drawing.known)
  starts = painted.keys().filter(at => not painted.has(at - 1)).sorted()
  ends = painted.keys().map(at => at + 1).filter(at => not painted.has(at)).sorted()
  by_mark = rows_under(printed, "Stretches").flat_map(row => {
    from = millimeters(row[3])
    mark_count = starts.count(start => from <= start < millimeters(row[4]))
    pattern = drawing.known.first_where(known => known.name == row[2])
    List.filled(mark_count, Printed { pattern, from, mark_count })
  })

  gap_starts = rows_under(printed, "Gaps").map(row => millimeters(row[3]))
  var expected = List<(Int, Int)>()
  for at in 1..starts.size {
    (below, above, hole) = (by_mark[at - 1], by_mark[at], starts[at] - ends[at - 1])
    has_gap = gap_starts.any(start => ends[at - 1] <= start < starts[at])
    is_explained = if below != above {
      below.explains(hole) or above.explains(hole)
    } else if below.pattern is some(pattern) {
      pattern.kind == :solid or 2 * hole <= 3 * pattern.space
    } else {
      hole <= drawing.wide.paint + drawing.wide.space
    }

    if not has_gap and not is_explained { expected.push((ends[at - 1], starts[at])) }
  }

  expect ends_under(printed, "Breaks") == expected
}

type MarkerNumber = u8 where it <= 1

// The numbers here come from the whole range of each field.
test "any drive at all is reported, or refused for going too far" (
  heading: Heading,
  markers: [u32; 2],
  legs: List<(log.Calibration, i32, i16, MarkerNumber?)>,
) {
  var events = List<Event>()
  for (calibration, pulses, setback, marker) in legs {
    events.extend([
      :calibrate(calibration),
      :assign(0, Assignment { line: 0, setback }),
      :open(0),
      :roll(pulses),
      :close(0),
    ])
    if marker is some(number) { events.push(:marker(number)) }
  }

  known = Map<u16, u32>.of_pairs([(0, markers[0]), (1, markers[1])])
  logged = road([Pass { heading, calibration: 1, events }], markers: known)
  _ = report_of([logged], drawing.known) catch survey.BadPass(bad) {
    expect bad.cause.fault == :too_far
    return
  }
}
