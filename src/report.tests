// What holds of the report on any paint at all.
import ./test_helpers/drawing
import ./test_helpers/fixtures {
  broken_from, going, marks_at, millimeters_in, pass_along, pass_over, road, with_run_ups,
}
import ./test_helpers/generated {
  Dash, FlawlessCoat, Length, Run, Shape, Shift, Slip, Stride, accepted_patterns,
}
import ./log { Assignment, Event, Heading, Pass }
import ./test_helpers/printout { millimeters, report_of, report_on, rows_under }

test "a line has the same stretches and gaps from either direction" (strides: List<Stride>) {
  var out: List<Event> = [:assign(0, Assignment { line: 0 }), :marker(1)]
  var back: List<Event> = [:assign(0, Assignment { line: 0 })]
  for stride in strides {
    out.extend([:open(0), :roll(i32(stride.paint)), :close(0), :roll(i32(stride.bare))])
  }

  for stride in strides.reversed() {
    back.extend([:roll(i32(stride.bare)), :open(0), :roll(i32(stride.paint)), :close(0)])
  }

  back.push(:marker(1))

  up = report_on([Pass { heading: :up, calibration: 1_000_000, events: out }], drawing.known)
  down = report_on([Pass { heading: :down, calibration: 1_000_000, events: back }], drawing.known)
  section = each("Quantities", "Stretches", "Gaps", "Breaks")
  expect rows_under(up, section) == rows_under(down, section)
}

// A row of the stretches, and how many marks it has.
data Printed { pattern: Pattern?, from: Int, mark_count: Int }

fn Printed.explains(self, hole: Int) -> Bool {
  pattern = @pattern else return false
  (pattern.kind == :solid or @mark_count >= 2) and hole <= pattern.space + pattern.tolerance
}

test "each hole is a break, in order, unless it has a gap or a pattern explains it" (
  coats: List<(Shift, List<(Stride, Stride)>)>,
) {
  var passes = List<Pass>(), painted = Set<Int>()
  for (lead, strides) in coats {
    var spans = List<Span>(), start = Int(lead)
    for (mark, hole) in strides {
      spans.push(Span { start, end: start + mark.paint })
      start += mark.paint + hole.bare
    }

    passes.push(pass_over(:up, spans))
    painted.extend(spans.flat_map(span => millimeters_in(span)))
  }

  printed = report_on(passes, drawing.known)
  starts = painted.keys().filter(at => not painted.has(at - 1)).sorted()
  ends = painted.keys().map(at => at + 1).filter(at => not painted.has(at)).sorted()
  by_mark = rows_under(printed, "Stretches").flat_map(row => {
    from = millimeters(row[3])
    mark_count = starts.count(start => from <= start < millimeters(row[4]))
    pattern = drawing.known.first_where(known => known.name == row[2])
    List.filled(mark_count, Printed { pattern, from, mark_count })
  })

  gap_starts = rows_under(printed, "Gaps").map(row => millimeters(row[3]))
  var expected = List<(Int, Int)>()
  for at in 1..starts.size {
    (below, above, hole) = (by_mark[at - 1], by_mark[at], starts[at] - ends[at - 1])
    has_gap = gap_starts.any(start => ends[at - 1] <= start < starts[at])
    is_explained = if below != above {
      below.explains(hole) or above.explains(hole)
    } else if below.pattern is some(pattern) {
      pattern.kind == :solid or 2 * hole <= 3 * pattern.space
    } else {
      hole <= drawing.wide.paint + drawing.wide.space
    }

    if not has_gap and not is_explained { expected.push((ends[at - 1], starts[at])) }
  }

  expect rows_under(printed, "Breaks").map(row => (millimeters(row[2]), millimeters(row[3])))
    == expected
}

type MarkerNumber = u8 where it <= 1

// The numbers here come from the whole range of each field.
test "any drive at all is reported, or refused for going too far" (
  heading: Heading,
  markers: [u32; 2],
  legs: List<(log.Calibration, i32, i16, MarkerNumber?)>,
) {
  var events = List<Event>()
  for (calibration, pulses, setback, marker) in legs {
    events.extend([
      :calibrate(calibration),
      :assign(0, Assignment { line: 0, setback }),
      :open(0),
      :roll(pulses),
      :close(0),
    ])
    if marker is some(number) { events.push(:marker(number)) }
  }

  known = Map<u16, u32>.of_pairs([(0, markers[0]), (1, markers[1])])
  logged = road([Pass { heading, calibration: 1, events }], markers: known)
  _ = report_of([logged], drawing.known) catch survey.BadPass(bad) {
    expect bad.cause.fault == :too_far
    return
  }
}

// Returns the rows of the stretches, gaps and breaks that the sample patterns give.
fn findings(passes: [Pass]) -> List<Text> {
  printed = report_on(passes)
  ["Stretches", "Gaps", "Breaks"].flat_map(
    section => rows_under(printed, section).map(row => "{section}: {row[2..].join(" ")}")
  )
}

test "a second coat of dashes is still dashes, however far out of step" {
  first = pass_over(:up, broken_from(0))
  expect findings([first, pass_over(:down, broken_from(2100))])
    == ["Stretches: broken 0.000 53.100 25.500 4.500"]
  expect findings([first, pass_over(:up, broken_from(200))])
    == ["Stretches: broken 0.000 51.200 16.000 14.000"]
  expect findings([first, pass_over(:down, broken_from(6000))])
    == ["Stretches: broken 0.000 57.000 30.000 0.000"]
}

test "a dash is a gap only if both coats missed it" {
  flawed = pass_over(:up, broken_from(0, missed: 2))
  expect findings([flawed, pass_over(:down, broken_from(200, missed: 2))])
    == ["Stretches: broken 0.000 51.200 12.800 11.200", "Gaps: broken 24.200 27.200 3.000"]
  expect findings([pass_over(:down, broken_from(2100)), flawed])
    == ["Stretches: broken 0.000 53.100 23.400 3.600"]
}

test "a dash that's touched up out of step is still a dash" {
  touch_up = pass_over(:down, [Span { start: 26_100, end: 29_100 }])
  expect findings([pass_over(:up, broken_from(0)), touch_up])
    == ["Stretches: broken 0.000 51.000 17.100 0.900"]
}

test "a solid line painted over dashes is solid" {
  solid = pass_over(:down, [Span { start: 24_000, end: 60_000 }])
  expect findings([pass_over(:up, broken_from(0)), solid])
    == ["Stretches: broken 0.000 15.000 6.000 0.000", "Stretches: solid 24.000 60.000 36.000 9.000"]
}

test "long marks that no pass shows to be dashes are solid" {
  marks = marks_at([0, 12_000, 24_000], 5100)
  expect findings([pass_over(:up, marks)]) == [
    "Stretches: solid 0.000 29.100 15.300 0.000",
    "Gaps: solid 5.100 12.000 6.900",
    "Gaps: solid 17.100 24.000 6.900",
  ]
}

test "dashes that are repainted after backing up are still dashes" {
  moves = going(:up, broken_from(0)) + going(:up, broken_from(2100))
  expect findings([pass_along(:up, moves)]) == ["Stretches: broken 0.000 53.100 25.500 4.500"]
}

test "dashes that are repainted in reverse are still dashes" {
  moves = going(:down, broken_from(21_000)) + going(:up, broken_from(20_700))
  expect findings([pass_along(:down, moves)]) == ["Stretches: broken 20.700 72.000 16.500 13.500"]
}

test "a pass that backs up for a run at each dash lays one coat" {
  passes =
    [0, 6000].map(start => pass_along(:up, with_run_ups(going(:up, broken_from(start)), 1500)))
  expect findings(passes) == ["Stretches: broken 0.000 57.000 30.000 0.000"]
}

test "a pass that repaints each dash before the next has no coat that shows them to be dashes" {
  expect findings([pass_over(:up, broken_from(0)[..2] + broken_from(2100)[..2])])
    == ["Stretches: solid 0.000 17.100 10.200 1.800", "Gaps: solid 5.100 12.000 6.900"]
}

test "dashes that are each laid against the way of the work are each a coat" {
  passes = [0, 6000].map(start => pass_along(:up, going(:up, broken_from(start)).reversed()))
  expect findings(passes[..1]) == ["Stretches: broken 0.000 51.000 15.000 0.000"]
  expect findings(passes) == ["Stretches: unrecognized 0.000 57.000 30.000 0.000"]
}

test "a dash in which the truck rolls back with its gun open is split among coats" {
  passes = [0, 2100].map(start => {
    rolled: List<(Int, Int)> = [(24_000, 25_500), (25_500, 25_490), (25_490, 27_000)]
    moves = going(:up, broken_from(start))
    pass_along(
      :up,
      moves[..2] + rolled.map(((from, to)) => (start + from, start + to)) + moves[3..],
    )
  })

  expect findings(passes[..1]) == ["Stretches: broken 0.000 51.000 15.000 0.020"]
  expect findings(passes) == [
    "Stretches: broken 0.000 17.100 10.200 1.800",
    "Stretches: solid 24.000 29.100 5.100 0.940",
    "Stretches: broken 36.000 53.100 10.200 1.800",
  ]
}

test "flawless coats of one pattern are billed wholly as that pattern" (coats: List<FlawlessCoat>) {
  pattern = each(drawing.wide, drawing.close)
  printed = report_on(coats.map(coat => coat.pass(pattern)), drawing.known)
  expect rows_under(printed, "Quantities").filter(row => row[0] == "yellow").map(row => row[1])
    == if coats.all(coat => coat.runs.is_empty()) { [] } else { [pattern.name] }
}

test "nobody is sent to paint the spaces of a flawless coat" (coats: List<FlawlessCoat>) {
  pattern = each(drawing.wide, drawing.close)
  printed = report_on(coats.map(coat => coat.pass(pattern)), drawing.known)
  listed = rows_under(printed, "Gaps").map(row => (millimeters(row[3]), millimeters(row[4])))
  for run in coats.flat_map(coat => coat.lay_out(pattern)) {
    expect listed.all(((from, to)) => to <= run[0].start or run[run.size - 1].end <= from)
  }
}

// One coat, painted while moving `way`, with a run-up to each of its sprays.
data Stint { way: Heading, dashes: Run, then: List<Stride>, run_up: Shift }

// Every stint begins within the first two dashes of any other, so none continues another.
fn Stint.lay_out(self, pattern: Pattern) -> List<Span> {
  run = Run { ..@dashes, lead: @dashes.lead % pattern.cycle() }
  var spans = FlawlessCoat { heading: @way, runs: [run] }.lay_out(pattern)[0]
  for stride in @then {
    start = spans[spans.size - 1].end + stride.bare
    spans.push(Span { start, end: start + stride.paint })
  }

  spans
}

fn pass_of(stints: [Stint], heading: Heading, pattern: Pattern) -> Pass {
  moves =
    stints.flat_map(stint => with_run_ups(going(stint.way, stint.lay_out(pattern)), stint.run_up))
  pass_along(heading, moves)
}

test "a pass that repaints is reported as if each coat had its own pass, in any order" (
  ranked: List<(Stint, Shift)>,
  heading: Heading,
) {
  pattern = each(drawing.wide, drawing.close)
  together = report_on([pass_of(ranked.map(pair => pair.0), heading, pattern)], drawing.known)
  shuffled = ranked.sorted_by(pair => pair.1).map(pair => pair.0)
  apart =
    report_on(shuffled.map(stint => pass_over(stint.way, stint.lay_out(pattern))), drawing.known)
  for section in ["Quantities", "Stretches", "Gaps", "Breaks"] {
    expect rows_under(together, section) == rows_under(apart, section)
  }
}

test "flawless coats from one pass are billed as their pattern, with nothing to paint" (
  first: Stint,
  others: List<Stint>,
  heading: Heading,
) {
  pattern = each(drawing.wide, drawing.close)
  flawless = ([first] + others).map(stint => Stint { ..stint, then: [] })
  printed = report_on([pass_of(flawless, heading, pattern)], drawing.known)
  expect rows_under(printed, "Stretches").map(row => row[2]) == [pattern.name]
  expect rows_under(printed, "Gaps").is_empty() and rows_under(printed, "Breaks").is_empty()
}

test "a solid line is solid, whatever dashes are under it" (
  coats: List<FlawlessCoat>,
  start: Shift,
  extra: Shift,
) {
  pattern = each(drawing.wide, drawing.close)
  end = start + drawing.solid.paint + extra
  passes = coats.map(coat => coat.pass(pattern)) + [pass_over(:up, [Span { start, end }])]
  expect rows_under(report_on(passes, drawing.known), "Stretches")
    .any(row => row[2] == "solid" and millimeters(row[3]) <= start and end <= millimeters(row[4]))
}

test "rules 6 and 8 hold of flawless coats, for any patterns that are accepted" (
  solid: Length,
  shapes: [Shape; 4],
  coats: List<(Heading, Run)>,
) {
  known = accepted_patterns(solid, shapes)
  pattern = known[each(1..known.size)]
  flawless = coats.map(((heading, run)) => FlawlessCoat { heading, runs: [run] })
  printed = report_on(flawless.map(coat => coat.pass(pattern)), known)
  expect rows_under(printed, "Stretches").all(row => row[2] == pattern.name)

  listed = rows_under(printed, "Gaps").map(row => (millimeters(row[3]), millimeters(row[4])))
  for run in flawless.flat_map(coat => coat.lay_out(pattern)) {
    expect listed.all(((from, to)) => to <= run[0].start or run[run.size - 1].end <= from)
  }
}

// Leaves out the dashes that are missed, but for any that it takes to keep a hole within max_gap.
fn without_missed(dashes: [Span], is_missed: [Bool], pattern: Pattern) -> List<Span> {
  var left = List<Span>()
  for at, dash in dashes {
    is_needed = left.last() is some(last)
      and dashes.get(at + 1) is some(next)
      and next.start - last.end > pattern.max_gap
    if is_needed or not is_missed[at] { left.push(dash) }
  }

  left
}

fn has_two_in_a_row(dashes: [Span], pattern: Pattern) -> Bool {
  for at in 1..dashes.size {
    errors = [
      dashes[at - 1].length() - pattern.paint,
      dashes[at].start - dashes[at - 1].end - pattern.space,
      dashes[at].length() - pattern.paint,
    ]
    if errors.all(error => error.abs() <= pattern.tolerance) { return true }
  }

  false
}

test "dashes within the tolerance keep their type when whole ones are missed" (
  solid: Length,
  shapes: [Shape; 2],
  heading: Heading,
  below: List<(Dash, Bool)>,
  pair: [Dash; 2],
  above: List<(Dash, Bool)>,
) {
  known = accepted_patterns(solid, shapes)
  pattern = known[each(1..known.size)]
  fates = below + pair.map(dash => (dash, false)) + above

  // A worn wheel puts everything off the same way.
  wear: Slip? = each(none, -1, 1)
  slips =
    fates.map(((dash, _)) => Dash { paint: wear else dash.paint, space: wear else dash.space })
  run = Run { lead: 0, first_two: [slips[0], slips[1]], others: slips[2..] }
  whole_line = FlawlessCoat { heading, runs: [run] }.lay_out(pattern)[0]
  dashes = without_missed(whole_line, fates.map(fate => fate.1), pattern)
  if known.any(other => other != pattern and has_two_in_a_row(dashes, other)) { return }

  printed = report_on([pass_over(heading, dashes)], known)
  expect rows_under(printed, "Stretches").map(row => row[2]) == [pattern.name]
}

type SolidLength = Int where 2 <= it <= 16

test "good dashes stay dashes under any coats that laid nothing long enough to be solid" (
  shortest_solid: SolidLength,
  run: Run,
  coats: List<(Heading, List<(Shift, Shift)>)>,
) {
  pattern = each(drawing.wide, drawing.close)
  good = FlawlessCoat { heading: :up, runs: [run] }
  var passes: List<Pass> = [good.pass(pattern)], other_paint = List<Span>()
  for (heading, strides) in coats {
    var spans = List<Span>(), start = 0
    for (bare, painted) in strides {
      start += 1 + bare % pattern.cycle()
      end = start + 1 + painted % (shortest_solid - 1)
      spans.push(Span { start, end })
      start = end
    }

    passes.push(pass_over(heading, spans))
    other_paint.extend(spans)
  }

  solid = Pattern { ..drawing.solid, paint: shortest_solid }
  printed = report_on(passes, [solid, pattern])
  dashes = good.lay_out(pattern)[0]
  expect dashes.all(dash => types_over(dash, printed, "Stretches") == [pattern.name])

  // Coats that together leave a solid mark in a space, clear of the dashes, do split the stretch.
  whole_run = Span { start: dashes[0].start, end: dashes[dashes.size - 1].end }
  has_solid_in_a_space = paint.merge(dashes + other_paint).any(
    mark => whole_run.holds(mark.span)
      and mark.span.length() >= shortest_solid
      and not dashes.any(dash => mark.span.holds(dash))
  )
  if has_solid_in_a_space { return }

  expect types_over(whole_run, printed, "Stretches") == [pattern.name]
  expect types_over(whole_run, printed, "Gaps").is_empty()
}

// The line type of each of a section's rows that has any part of the span.
fn types_over(span: Span, printed: Str, section: Str) -> List<Text> {
  rows_under(printed, section)
    .filter(row => millimeters(row[3]) < span.end and span.start < millimeters(row[4]))
    .map(row => row[2])
}
