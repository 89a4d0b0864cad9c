// Lays generated coats over each other, and checks the line types, gaps and breaks in the report.
import ./log { Heading, Pass }
import ./paint { Span }
import ./patterns { Pattern }
import ./test_helpers/drawing
import ./test_helpers/fixtures { going, marks_at, pass_along, pass_over, with_run_ups }
import ./test_helpers/generated {
  FlawlessCoat, Length, Percent, Run, SampleType, Shape, Shift, Stride, accepted_patterns, pick,
}
import ./test_helpers/printout {
  Listed, ends_under, listed_under, millimeters, report_on, rows_under,
}

test "flawless coats of one pattern are billed wholly as that pattern" (coats: List<FlawlessCoat>) {
  pattern = each(drawing.wide, drawing.close)
  printed = report_on(coats.map(coat => coat.pass(pattern)), drawing.known)
  expect rows_under(printed, "Quantities").filter(row => row[0] == "yellow").map(row => row[1])
    == if coats.all(coat => coat.runs.is_empty()) { [] } else { [pattern.name] }
}

test "nobody is sent to paint the spaces of a flawless coat" (coats: List<FlawlessCoat>) {
  pattern = each(drawing.wide, drawing.close)
  printed = report_on(coats.map(coat => coat.pass(pattern)), drawing.known)
  listed = ends_under(printed, "Gaps")
  for run in coats.flat_map(coat => coat.lay_out(pattern)) {
    expect listed.all(((from, to)) => to <= run[0].start or run[run.size - 1].end <= from)
  }
}

// One coat, painted while moving `way`, with a run-up to each of its sprays.
data Stint { way: Heading, dashes: Run, then: List<Stride>, run_up: Shift }

// Every stint begins within the first two dashes of any other, so none continues another.
fn Stint.lay_out(self, pattern: Pattern) -> List<Span> {
  run = Run { ..@dashes, lead: @dashes.lead % pattern.cycle() }
  var spans = FlawlessCoat { heading: @way, runs: [run] }.lay_out(pattern)[0]
  for stride in @then {
    start = spans[spans.size - 1].end + stride.bare
    spans.push(Span { start, end: start + stride.paint })
  }

  spans
}

fn pass_of(stints: [Stint], heading: Heading, pattern: Pattern) -> Pass {
  moves =
    stints.flat_map(stint => with_run_ups(going(stint.way, stint.lay_out(pattern)), stint.run_up))
  pass_along(heading, moves)
}

test "a pass that repaints is reported as if each coat had its own pass, in any order" (
  ranked: List<(Stint, Shift)>,
  heading: Heading,
) {
  pattern = each(drawing.wide, drawing.close)
  together = report_on([pass_of(ranked.map(pair => pair.0), heading, pattern)], drawing.known)
  shuffled = ranked.sorted_by(pair => pair.1).map(pair => pair.0)
  apart =
    report_on(shuffled.map(stint => pass_over(stint.way, stint.lay_out(pattern))), drawing.known)
  for section in ["Quantities", "Stretches", "Gaps", "Breaks"] {
    expect rows_under(together, section) == rows_under(apart, section)
  }
}

test "flawless coats from one pass are billed as their pattern, with nothing to paint" (
  first: Stint,
  others: List<Stint>,
  heading: Heading,
) {
  pattern = each(drawing.wide, drawing.close)
  flawless = ([first] + others).map(stint => Stint { ..stint, then: [] })
  printed = report_on([pass_of(flawless, heading, pattern)], drawing.known)
  expect rows_under(printed, "Stretches").map(row => row[2]) == [pattern.name]
  expect rows_under(printed, "Gaps").is_empty() and rows_under(printed, "Breaks").is_empty()
}

test "a solid line is solid, whatever dashes are under it" (
  coats: List<FlawlessCoat>,
  start: Shift,
  extra: Shift,
) {
  pattern = each(drawing.wide, drawing.close)
  end = start + drawing.solid.paint + extra
  passes = coats.map(coat => coat.pass(pattern)) + [pass_over(:up, [Span { start, end }])]
  expect rows_under(report_on(passes, drawing.known), "Stretches")
    .any(row => row[2] == "solid" and millimeters(row[3]) <= start and end <= millimeters(row[4]))
}

test "rules 6 and 8 hold of flawless coats, for any patterns that are accepted" (
  solid: Length,
  shapes: [Shape; 4],
  coats: List<(Heading, Run)>,
) {
  known = accepted_patterns(solid, shapes)
  pattern = known[each(1..known.size)]
  flawless = coats.map(((heading, run)) => FlawlessCoat { heading, runs: [run] })
  printed = report_on(flawless.map(coat => coat.pass(pattern)), known)
  expect rows_under(printed, "Stretches").all(row => row[2] == pattern.name)

  listed = ends_under(printed, "Gaps")
  for run in flawless.flat_map(coat => coat.lay_out(pattern)) {
    expect listed.all(((from, to)) => to <= run[0].start or run[run.size - 1].end <= from)
  }
}

type SolidLength = Int where 2 <= it <= 16

test "good dashes stay dashes under any coats that laid nothing long enough to be solid" (
  shortest_solid: SolidLength,
  run: Run,
  coats: List<(Heading, List<(Shift, Shift)>)>,
) {
  pattern = each(drawing.wide, drawing.close)
  good = FlawlessCoat { heading: :up, runs: [run] }
  var passes: List<Pass> = [good.pass(pattern)], other_paint = List<Span>()
  for (heading, strides) in coats {
    var spans = List<Span>(), start = 0
    for (bare, painted) in strides {
      start += 1 + bare % pattern.cycle()
      end = start + 1 + painted % (shortest_solid - 1)
      spans.push(Span { start, end })
      start = end
    }

    passes.push(pass_over(heading, spans))
    other_paint.extend(spans)
  }

  solid = Pattern { ..drawing.solid, paint: shortest_solid }
  printed = report_on(passes, [solid, pattern])
  dashes = good.lay_out(pattern)[0]
  expect dashes.all(dash => types_over(dash, printed, "Stretches") == [pattern.name])

  // Coats that together leave a solid mark in a space, clear of the dashes, do split the stretch.
  whole_run = Span { start: dashes[0].start, end: dashes[dashes.size - 1].end }
  has_solid_in_a_space = paint.merge(dashes + other_paint).any(
    mark => whole_run.holds(mark.span)
      and mark.span.length() >= shortest_solid
      and not dashes.any(dash => mark.span.holds(dash))
  )
  if has_solid_in_a_space { return }

  expect types_over(whole_run, printed, "Stretches") == [pattern.name]
  expect types_over(whole_run, printed, "Gaps").is_empty()
}

// The line type of each of a section's rows that has any part of the span.
fn types_over(span: Span, printed: Str, section: Str) -> List<Text> {
  rows_under(printed, section)
    .filter(row => millimeters(row[3]) < span.end and span.start < millimeters(row[4]))
    .map(row => row[2])
}

// `lag` is how far a coat is out of step, up to just under a cycle.
data Recoat { heading: Heading, lag: Percent }
type Recoats = List<Recoat> where it.size > 0

test "dashes that every coat missed are listed, however the coats are offset" (coats: Recoats) {
  pattern = each(SampleType.broken, SampleType.dotted).pattern()
  missed = each(1..=4)
  cycle = pattern.paint + pattern.space
  lags = coats.map(coat => pick(coat.lag, 0, cycle - 1))
  printed = report_on(List.filled_by(coats.size, at => {
    starts = [0, 1, 2 + missed, 3 + missed].map(number => lags[at] + number * cycle)
    pass_over(coats[at].heading, marks_at(starts, pattern.paint))
  }))

  // What's owed is the dashes that the uppermost coat missed, and that no other coat reached.
  ordered = lags.sorted()
  from = ordered[ordered.size - 1] + cycle + pattern.paint
  to = ordered[0] + (2 + missed) * cycle
  owed = List
    .filled_by(missed, number => from + pattern.space + number * cycle)
    .map(start => Span { start, end: start + pattern.paint })
    .filter(dash => dash.end <= to)

  listed = (listed_under(printed, "Gaps"), listed_under(printed, "Breaks"))
  if to - from > pattern.max_gap {
    expect listed == ([], [Listed { from, to, length: to - from }])
  } else if owed.last() is some(last) {
    length = owed.size * pattern.paint
    expect listed == ([Listed { from: owed[0].start, to: last.end, length }], [])
  } else {
    expect listed == ([], [])
  }
}

test "all that's bare in a solid line is listed, wherever one old dash lies in the hole" (
  below: Percent,
  above: Percent,
) {
  dashed = each(SampleType.broken, SampleType.dotted).pattern()
  cycle = dashed.paint + dashed.space
  old_dashes = marks_at(List.filled_by(21, at => at * cycle), dashed.paint)
  showing = old_dashes[10]
  from = showing.start - pick(below, 0, dashed.space)
  to = showing.end + pick(above, 0, dashed.space)
  printed = report_on([
    pass_over(:up, old_dashes),
    pass_over(:down, [Span { start: 0, end: from }, Span { start: to, end: 21 * cycle }]),
  ])

  listed = listed_under(printed, "Gaps") + listed_under(printed, "Breaks")
  bare = [(from, Int(showing.start)), (Int(showing.end), to)]
  expect listed.map(found => (found.from, found.to))
    == bare.filter(((start, end)) => end - start > SampleType.solid.pattern().tolerance)
}
