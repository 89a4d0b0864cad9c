// Lays out flawless lines, takes paint out of them, and checks that the report lists just that
// paint and bills the rest at the right prices. Nothing here recognizes a pattern or finds a hole.
import ./log { Color, Heading, Line, Pass, Road }
import ./paint { Span, meters }
import ./patterns { Pattern }
import ./test_helpers/fixtures { pass_over, road }
import ./test_helpers/generated {
  Dash, FlawlessCoat, Length, Percent, Run, SampleType, Shape, Slip, accepted_patterns, pick,
}
import ./test_helpers/printout {
  Listed, check_of, listed_under, millimeters, report_of, report_on, rows_under,
}

// What becomes of one dash, or of a like length of solid line.
type Fate = whole | missed | starts_late(Percent) | ends_early(Percent) | holed(Percent)

// An outage is too long for the pattern to bridge.
type Flaw = sputter(Fate, Fate) | outage

// A second pass, heading the other way, repaints the flaws that are patched.
data FlawedLine { color: Color, line_type: SampleType, heading: Heading, flaws: List<Mishap> }
data Mishap { flaw: Flaw, is_patched: Bool }

data Layout {
  pattern: Pattern,
  next_start: Int = 0,
  first_coat: List<Span> = [],
  patches: List<Span> = [],
  repeated: Int = 0,
  gaps: List<Listed> = [],
  left_out: List<Span> = [],
  is_in_gap: Bool = false,
  breaks: List<Listed> = [],
}

// The part of a dash that's left bare, from the dash's start. It's always over the tolerance.
fn Fate.bare_part(self, pattern: Pattern) -> (Int, Int)? {
  (least, whole) = (pattern.tolerance + 1, Int(pattern.paint))
  match self {
    :whole => none
    :missed => (0, whole)
    :starts_late(size) => (0, pick(size, least, whole - 1))
    :ends_early(size) => (whole - pick(size, least, whole - 1), whole)
    :holed(size) => (whole / 3, whole / 3 + pick(size, least, whole - whole / 3 - 1))
  }
}

fn Layout.spray(edit self, start: Int, end: Int, is_patched: Bool) {
  if start == end { return }

  @first_coat.push(Span { start, end })
  @is_in_gap = false
  if is_patched { @repeated += end - start }
}

// Paint that's left out makes one gap until there's paint again.
fn Layout.leave_out(edit self, from: Int, to: Int) {
  if not @is_in_gap { @gaps.push(Listed { from, to, length: 0 }) }
  @is_in_gap = true
  edit gap = @gaps[@gaps.size - 1]
  gap.to = to
  gap.length += to - from
  @left_out.push(Span { start: from, end: to })
}

fn Layout.add_dash(edit self, fate: Fate, is_patched: Bool = false) {
  start = @next_start
  end = start + @pattern.paint
  @next_start = end + @pattern.space
  if is_patched { @patches.push(Span { start, end }) }

  (from, to) = fate.bare_part(@pattern) else return @spray(start, end, is_patched)
  @spray(start, start + from, is_patched)
  if not is_patched { @leave_out(start + from, start + to) }
  @spray(start + to, end, is_patched)
}

fn Layout.add_outage(edit self, is_patched: Bool) {
  count = @pattern.max_gap / (@pattern.paint + @pattern.space) + 1
  if is_patched {
    for _ in 0..count { @add_dash(:missed, is_patched) }
    return
  }

  from = @next_start - @pattern.space
  @next_start += count * (@pattern.paint + @pattern.space)
  @breaks.push(Listed { from, to: @next_start, length: @next_start - from })
}

// It takes two dashes to recognize a pattern, so there are two on each side of every flaw.
fn FlawedLine.lay_out(self) -> Layout {
  var layout = Layout { pattern: @line_type.pattern() }
  for _ in 0..2 { layout.add_dash(:whole) }
  for mishap in @flaws {
    match mishap.flaw {
      :sputter(one, other) => for fate in [one, other] { layout.add_dash(fate, mishap.is_patched) }
      :outage => layout.add_outage(mishap.is_patched)
    }

    for _ in 0..2 { layout.add_dash(:whole) }
  }

  layout
}

type FlawedLines = List<FlawedLine> where 1 <= it.size <= 8

// Each line is named by its number.
fn flawed_road(name: Str, flawed_lines: FlawedLines) -> Road {
  var lines = List<Line>(), passes = List<Pass>()
  for number, flawed in flawed_lines {
    layout = flawed.lay_out()
    lines.push(Line { name: "{number}", color: flawed.color })
    passes.push(pass_over(flawed.heading, layout.first_coat, u8(number)))
    if not layout.patches.is_empty() {
      passes.push(
        pass_over(if flawed.heading == :up { :down } else { :up }, layout.patches, u8(number))
      )
    }
  }

  road(passes, name, lines)
}

test "the paint that's taken out of a line is listed, until it's patched" (
  flawed_lines: FlawedLines,
) {
  printed = report_of([flawed_road("A7", flawed_lines)])
  for number, flawed in flawed_lines {
    layout = flawed.lay_out()
    expect listed_under(printed, "Gaps", "{number}") == layout.gaps
    expect listed_under(printed, "Breaks", "{number}") == layout.breaks
  }
}

// Returns the paint that was left out between two positions, or none if there's none.
fn Layout.left_out_in(self, from: Int, to: Int) -> Listed? {
  parts = @left_out
    .map(span => (max(span.start, from), min(span.end, to)))
    .filter(((start, end)) => start < end)
  Listed {
    from: (try parts.first()).0,
    to: (try parts.last()).1,
    length: parts.sum(p => p.1 - p.0),
  }
}

test "check lists the ordered part of the paint that's taken out, wherever a row ends" (
  flawed: FlawedLine,
  ends: [(Percent, Percent); 2],
) {
  layout = flawed.lay_out()
  if layout.gaps.is_empty() { return }

  // Each end of the row is in or near one of the gaps.
  cuts = ends.map(((which, how_far)) => {
    gap = layout.gaps[pick(which, 0, layout.gaps.size - 1)]
    pick(how_far, gap.from - layout.pattern.paint, gap.to + layout.pattern.paint)
  })

  row = Span.between(cuts[0], cuts[1]) else return
  printed = check_of(
    [flawed_road("A7", [flawed])],
    "A7,0,{flawed.line_type.name},{meters(row.start)},{meters(row.end)}",
  )

  for gap in layout.gaps {
    ordered = layout.left_out_in(max(gap.from, row.start), min(gap.to, row.end)) else continue
    if ordered.length > layout.pattern.tolerance {
      expect listed_under(printed, "Gaps").has(ordered)
    }
  }
}

// The color, line type, billed length and repeated length of each row, in the report's order.
fn expected_rows(flawed_lines: [FlawedLine]) -> List<Text> {
  var rows = List<Text>()
  for color in Color.all {
    for line_type in [SampleType.broken, :dotted, :solid] {
      layouts = flawed_lines
        .filter(flawed => flawed.color == color and flawed.line_type == line_type)
        .map(flawed => flawed.lay_out())
      sprayed = layouts
        .flat_map(layout => layout.first_coat + layout.patches)
        .sum(span => span.end - span.start)
      repeated = layouts.sum(layout => layout.repeated)
      if sprayed > 0 {
        rows.push("{color.name} {line_type.name} {sprayed - repeated} {repeated}")
      }
    }
  }

  rows
}

fn printed_rows(printed: Str, road: Str) -> List<Text> {
  (_, some(rest)) = printed.cut_text("== {road} (meters) ==\n\n") else panic("no {road}")
  rows = rows_under(rest, "Quantities")
  rows[..rows.size - 1].map(row => "{row[0]} {row[1]} {millimeters(row[2])} {millimeters(row[3])}")
}

test "each length is in the row for its color and line type, on its road and in all" (
  one: FlawedLines,
  other: FlawedLines,
) {
  printed = report_of([flawed_road("A7", one), flawed_road("B8", other)])
  expect printed_rows(printed, "A7") == expected_rows(one)
  expect printed_rows(printed, "B8") == expected_rows(other)
  expect printed_rows(printed, "All roads") == expected_rows(one + other)
}

// Leaves out the dashes that are missed, but for any that it takes to keep a hole within max_gap.
fn without_missed(dashes: [Span], is_missed: [Bool], pattern: Pattern) -> List<Span> {
  var left = List<Span>()
  for at, dash in dashes {
    is_needed = left.last() is some(last)
      and dashes.get(at + 1) is some(next)
      and next.start - last.end > pattern.max_gap
    if is_needed or not is_missed[at] { left.push(dash) }
  }

  left
}

fn has_two_in_a_row(dashes: [Span], pattern: Pattern) -> Bool {
  for at in 1..dashes.size {
    errors = [
      dashes[at - 1].length() - pattern.paint,
      dashes[at].start - dashes[at - 1].end - pattern.space,
      dashes[at].length() - pattern.paint,
    ]
    if errors.all(error => error.abs() <= pattern.tolerance) { return true }
  }

  false
}

test "dashes within the tolerance keep their type when whole ones are missed" (
  solid: Length,
  shapes: [Shape; 2],
  heading: Heading,
  below: List<(Dash, Bool)>,
  pair: [Dash; 2],
  above: List<(Dash, Bool)>,
) {
  known = accepted_patterns(solid, shapes)
  pattern = known[each(1..known.size)]
  fates = below + pair.map(dash => (dash, false)) + above

  // A worn wheel puts everything off the same way.
  wear: Slip? = each(none, -1, 1)
  slips =
    fates.map(((dash, _)) => Dash { paint: wear else dash.paint, space: wear else dash.space })
  run = Run { lead: 0, first_two: [slips[0], slips[1]], others: slips[2..] }
  whole_line = FlawlessCoat { heading, runs: [run] }.lay_out(pattern)[0]
  dashes = without_missed(whole_line, fates.map(fate => fate.1), pattern)
  if known.any(other => other != pattern and has_two_in_a_row(dashes, other)) { return }

  printed = report_on([pass_over(heading, dashes)], known)
  expect rows_under(printed, "Stretches").map(row => row[2]) == [pattern.name]
}
