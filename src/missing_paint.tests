// Lays out flawless lines, takes paint out of them, and checks that the report lists just that
// paint and bills the rest at the right prices. Nothing here recognizes a pattern or finds a hole.
import ./test_helpers/fixtures { broken_at, marks_at, pass_along, pass_over, road, sample_patterns }
import ./log { Color, Heading, Line, Pass, Road }
import ./paint { Span, meters }
import ./patterns { Pattern }
import ./test_helpers/printout { check_of, millimeters, report_of, rows_under }

// Picks a length from a range, from 0 for the least to 100 for the most.
type Percent = Int where 0 <= it <= 100

fn pick(percent: Percent, least: Int, most: Int) -> Int { least + (most - least) * percent / 100 }

// What becomes of one dash, or of a like length of solid line.
type Fate = whole | missed | starts_late(Percent) | ends_early(Percent) | holed(Percent)

// An outage is too long for the pattern to bridge.
type Flaw = sputter(Fate, Fate) | outage

type LineType = solid | broken | dotted

// A second pass, heading the other way, repaints the flaws that are patched.
data FlawedLine { color: Color, line_type: LineType, heading: Heading, flaws: List<Mishap> }
data Mishap { flaw: Flaw, is_patched: Bool }

// A row of the gaps or the breaks.
data Listed { from: Int, to: Int, length: Int }

data Layout {
  pattern: Pattern,
  next_start: Int = 0,
  first_coat: List<Span> = [],
  patches: List<Span> = [],
  repeated: Int = 0,
  gaps: List<Listed> = [],
  left_out: List<Span> = [],
  is_in_gap: Bool = false,
  breaks: List<Listed> = [],
}

// The part of a dash that's left bare, from the dash's start. It's always over the tolerance.
fn Fate.bare_part(self, pattern: Pattern) -> (Int, Int)? {
  (least, whole) = (pattern.tolerance + 1, Int(pattern.paint))
  match self {
    :whole => none
    :missed => (0, whole)
    :starts_late(size) => (0, pick(size, least, whole - 1))
    :ends_early(size) => (whole - pick(size, least, whole - 1), whole)
    :holed(size) => (whole / 3, whole / 3 + pick(size, least, whole - whole / 3 - 1))
  }
}

fn Layout.spray(edit self, start: Int, end: Int, is_patched: Bool) {
  if start == end { return }

  @first_coat.push(Span { start, end })
  @is_in_gap = false
  if is_patched { @repeated += end - start }
}

// Paint that's left out makes one gap until there's paint again.
fn Layout.leave_out(edit self, from: Int, to: Int) {
  if not @is_in_gap { @gaps.push(Listed { from, to, length: 0 }) }
  @is_in_gap = true
  edit gap = @gaps[@gaps.size - 1]
  gap.to = to
  gap.length += to - from
  @left_out.push(Span { start: from, end: to })
}

fn Layout.add_dash(edit self, fate: Fate, is_patched: Bool = false) {
  start = @next_start
  end = start + @pattern.paint
  @next_start = end + @pattern.space
  if is_patched { @patches.push(Span { start, end }) }

  (from, to) = fate.bare_part(@pattern) else return @spray(start, end, is_patched)
  @spray(start, start + from, is_patched)
  if not is_patched { @leave_out(start + from, start + to) }
  @spray(start + to, end, is_patched)
}

fn Layout.add_outage(edit self, is_patched: Bool) {
  count = @pattern.max_gap / (@pattern.paint + @pattern.space) + 1
  if is_patched {
    for _ in 0..count { @add_dash(:missed, is_patched) }
    return
  }

  from = @next_start - @pattern.space
  @next_start += count * (@pattern.paint + @pattern.space)
  @breaks.push(Listed { from, to: @next_start, length: @next_start - from })
}

// It takes two dashes to recognize a pattern, so there are two on each side of every flaw.
fn FlawedLine.lay_out(self) -> Layout {
  var layout = Layout { pattern: sample_patterns[Int(@line_type)] }
  for _ in 0..2 { layout.add_dash(:whole) }
  for mishap in @flaws {
    match mishap.flaw {
      :sputter(one, other) => for fate in [one, other] { layout.add_dash(fate, mishap.is_patched) }
      :outage => layout.add_outage(mishap.is_patched)
    }

    for _ in 0..2 { layout.add_dash(:whole) }
  }

  layout
}

type FlawedLines = List<FlawedLine> where 1 <= it.size <= 8

// Each line is named by its number.
fn flawed_road(name: Str, flawed_lines: FlawedLines) -> Road {
  var lines = List<Line>(), passes = List<Pass>()
  for number, flawed in flawed_lines {
    layout = flawed.lay_out()
    lines.push(Line { name: "{number}", color: flawed.color })
    passes.push(pass_over(flawed.heading, layout.first_coat, u8(number)))
    if not layout.patches.is_empty() {
      passes.push(
        pass_over(if flawed.heading == :up { :down } else { :up }, layout.patches, u8(number))
      )
    }
  }

  road(passes, name, lines)
}

fn listed_under(printed: Str, title: Str, line: Int) -> List<Listed> {
  rows_under(printed, title).filter(row => row[0] == "{line}").map(row => {
    [from, to, length] = row.last_items(3).map(cell => millimeters(cell)) else panic("a short row")
    Listed { from, to, length }
  })
}

test "the paint that's taken out of a line is listed, until it's patched" (
  flawed_lines: FlawedLines,
) {
  printed = report_of([flawed_road("A7", flawed_lines)])
  for number, flawed in flawed_lines {
    layout = flawed.lay_out()
    expect listed_under(printed, "Gaps", number) == layout.gaps
    expect listed_under(printed, "Breaks", number) == layout.breaks
  }
}

// Returns the paint that was left out between two positions, or none if there's none.
fn Layout.left_out_in(self, from: Int, to: Int) -> Listed? {
  parts = @left_out
    .map(span => (max(span.start, from), min(span.end, to)))
    .filter(((start, end)) => start < end)
  Listed {
    from: (try parts.first()).0,
    to: (try parts.last()).1,
    length: parts.sum(p => p.1 - p.0),
  }
}

test "check lists the ordered part of the paint that's taken out, wherever a row ends" (
  flawed: FlawedLine,
  ends: [(Percent, Percent); 2],
) {
  layout = flawed.lay_out()
  if layout.gaps.is_empty() { return }

  // Each end of the row is in or near one of the gaps.
  cuts = ends.map(((which, how_far)) => {
    gap = layout.gaps[pick(which, 0, layout.gaps.size - 1)]
    pick(how_far, gap.from - layout.pattern.paint, gap.to + layout.pattern.paint)
  })

  row = Span.between(cuts[0], cuts[1]) else return
  printed = check_of(
    [flawed_road("A7", [flawed])],
    "A7,0,{flawed.line_type.name},{meters(row.start)},{meters(row.end)}",
  )

  for gap in layout.gaps {
    ordered = layout.left_out_in(max(gap.from, row.start), min(gap.to, row.end)) else continue
    if ordered.length > layout.pattern.tolerance {
      expect listed_under(printed, "Gaps", 0).has(ordered)
    }
  }
}

// The color, line type, billed length and repeated length of each row, in the report's order.
fn expected_rows(flawed_lines: [FlawedLine]) -> List<Text> {
  var rows = List<Text>()
  for color in Color.all {
    for line_type in [LineType.broken, :dotted, :solid] {
      layouts = flawed_lines
        .filter(flawed => flawed.color == color and flawed.line_type == line_type)
        .map(flawed => flawed.lay_out())
      sprayed = layouts
        .flat_map(layout => layout.first_coat + layout.patches)
        .sum(span => span.end - span.start)
      repeated = layouts.sum(layout => layout.repeated)
      if sprayed > 0 {
        rows.push("{color.name} {line_type.name} {sprayed - repeated} {repeated}")
      }
    }
  }

  rows
}

fn printed_rows(printed: Str, road: Str) -> List<Text> {
  (_, some(rest)) = printed.cut_text("== {road} (meters) ==\n\n") else panic("no {road}")
  rows = rows_under(rest, "Quantities")
  rows[..rows.size - 1].map(row => "{row[0]} {row[1]} {millimeters(row[2])} {millimeters(row[3])}")
}

test "each length is in the row for its color and line type, on its road and in all" (
  one: FlawedLines,
  other: FlawedLines,
) {
  printed = report_of([flawed_road("A7", one), flawed_road("B8", other)])
  expect printed_rows(printed, "A7") == expected_rows(one)
  expect printed_rows(printed, "B8") == expected_rows(other)
  expect printed_rows(printed, "All roads") == expected_rows(one + other)
}

fn report_on_passes(passes: [Pass]) -> Text {
  report_of([road(passes, lines: [Line { name: "0", color: :white }])])
}

// `lag` is how far a coat is out of step, up to just under a cycle.
data Recoat { heading: Heading, lag: Percent }
type Recoats = List<Recoat> where it.size > 0

test "dashes that every coat missed are listed, however the coats are offset" (coats: Recoats) {
  pattern = sample_patterns[Int(each(LineType.broken, LineType.dotted))]
  missed = each(1..=4)
  cycle = pattern.paint + pattern.space
  lags = coats.map(coat => pick(coat.lag, 0, cycle - 1))
  printed = report_on_passes(List.filled_by(coats.size, at => {
    starts = [0, 1, 2 + missed, 3 + missed].map(number => lags[at] + number * cycle)
    pass_over(coats[at].heading, marks_at(starts, pattern.paint))
  }))

  // What's owed is the dashes that the uppermost coat missed, and that no other coat reached.
  ordered = lags.sorted()
  from = ordered[ordered.size - 1] + cycle + pattern.paint
  to = ordered[0] + (2 + missed) * cycle
  owed = List
    .filled_by(missed, number => from + pattern.space + number * cycle)
    .map(start => Span { start, end: start + pattern.paint })
    .filter(dash => dash.end <= to)

  listed = (listed_under(printed, "Gaps", 0), listed_under(printed, "Breaks", 0))
  if to - from > pattern.max_gap {
    expect listed == ([], [Listed { from, to, length: to - from }])
  } else if owed.last() is some(last) {
    length = owed.size * pattern.paint
    expect listed == ([Listed { from: owed[0].start, to: last.end, length }], [])
  } else {
    expect listed == ([], [])
  }
}

test "patching what's listed leaves no new gap where the first coat restarted out of step" {
  first_coat = pass_over(:up, broken_at([0, 12_000, 53_000, 65_000, 101_000, 113_000]))
  expect listed_under(report_on_passes([first_coat]), "Gaps", 0).map(gap => (gap.from, gap.to))
    == [(24_000, 39_000), (77_000, 92_000)]

  patched =
    report_on_passes([first_coat, pass_over(:down, broken_at([24_000, 36_000, 77_000, 89_000]))])
  expect rows_under(patched, "Gaps").is_empty()
  expect breaks_of(patched) == [(39_000, 53_000)]
}

test "a hole in a solid line is a gap from over the tolerance up to max_gap, and then a break" {
  length = each(50, 51, 20_000, 20_001)
  hole = Listed { from: 5000, to: 5000 + length, length }
  printed = report_on_passes([pass_along(:up, [(0, hole.from), (hole.to, hole.to + 5000)])])
  expect listed_under(printed, "Gaps", 0) == if length is 51 | 20_000 { [hole] } else { [] }
  expect listed_under(printed, "Breaks", 0) == if length == 20_001 { [hole] } else { [] }
}

test "a dash whose remains look just like another pattern is read as that, with no gap" {
  printed = report_on_passes([
    pass_along(:up, [
      (0, 3000),
      (12_000, 15_000),
      (24_000, 24_600),
      (26_400, 27_000),
      (36_000, 39_000),
      (48_000, 51_000),
    ]),
  ])
  expect rows_under(printed, "Stretches").map(row => row[2]) == ["broken", "dotted", "broken"]
  expect rows_under(printed, each("Gaps", "Breaks")).is_empty()
}

fn stretches_of(printed: Str) -> List<Text> {
  rows_under(printed, "Stretches").map(row => row[2..].join(" "))
}

fn breaks_of(printed: Str) -> List<(Int, Int)> {
  listed_under(printed, "Breaks", 0).map(found => (found.from, found.to))
}

test "a hole in a solid line is listed on both sides of an old dash that shows through" {
  printed = report_on_passes([
    pass_over(:up, broken_at([0, 12_000, 24_000, 36_000, 48_000, 60_000, 72_000, 84_000, 96_000])),
    pass_over(:up, [Span { start: 0, end: 44_000 }, Span { start: 56_000, end: 100_000 }]),
  ])
  expect stretches_of(printed) == [
    "solid 0.000 44.000 44.000 12.000",
    "broken 48.000 51.000 3.000 0.000",
    "solid 56.000 100.000 44.000 12.000",
  ]
  expect rows_under(printed, "Gaps").is_empty()
  expect breaks_of(printed) == [(44_000, 48_000), (51_000, 56_000)]
}

test "a hole between specks is a break if it's longer than every pattern's cycle" {
  printed = report_on_passes([
    pass_along(:up, [(0, 200), (12_200, 12_400), (24_425, 24_625), (63_625, 63_825)]),
  ])
  expect stretches_of(printed) == ["unrecognized 0.000 63.825 0.800 0.000"]
  expect rows_under(printed, "Gaps").is_empty()
  expect breaks_of(printed) == [(12_400, 24_425), (24_625, 63_625)]
}

test "all that's bare in a solid line is listed, wherever one old dash lies in the hole" (
  below: Percent,
  above: Percent,
) {
  dashed = sample_patterns[Int(each(LineType.broken, LineType.dotted))]
  cycle = dashed.paint + dashed.space
  old_dashes = marks_at(List.filled_by(21, at => at * cycle), dashed.paint)
  showing = old_dashes[10]
  from = showing.start - pick(below, 0, dashed.space)
  to = showing.end + pick(above, 0, dashed.space)
  printed = report_on_passes([
    pass_over(:up, old_dashes),
    pass_over(:down, [Span { start: 0, end: from }, Span { start: to, end: 21 * cycle }]),
  ])

  listed = listed_under(printed, "Gaps", 0) + listed_under(printed, "Breaks", 0)
  bare = [(from, Int(showing.start)), (Int(showing.end), to)]
  expect listed.map(found => (found.from, found.to))
    == bare.filter(((start, end)) => end - start > sample_patterns[Int(LineType.solid)].tolerance)
}

test "a coat's own hole counts only where its known dash makes that end of the mark" {
  (touch_up, hole) = each((15_000, (18_000, 34_000)), (31_000, (15_000, 31_000)))
  printed = report_on_passes([
    pass_over(:up, broken_at([0, 12_000, 34_000, 46_000])),
    pass_over(:up, broken_at([touch_up])),
  ])
  expect stretches_of(printed) == ["broken 0.000 49.000 15.000 0.000"]
  expect rows_under(printed, "Gaps").is_empty()
  expect breaks_of(printed) == [hole]
}

test "where several coats make one end, the longest of their holes counts, in any order" {
  passes = [
    pass_over(:up, broken_at([8000, 20_000, 44_000, 56_000])),
    pass_over(:up, broken_at([0, 12_000, 39_000, 51_000])),
    pass_over(:up, broken_at([8000, 20_000, 39_000, 51_000])),
  ]
  order = each([0, 1, 2], [0, 2, 1], [1, 0, 2], [1, 2, 0], [2, 0, 1], [2, 1, 0])
  printed = report_on_passes(order.map(at => passes[at]))
  expect stretches_of(printed) == ["broken 0.000 59.000 24.000 12.000"]
  expect listed_under(printed, "Gaps", 0) == [Listed { from: 32_000, to: 35_000, length: 3000 }]
  expect breaks_of(printed).is_empty()
}

test "a coat's own hole lies between dashes of one pattern" {
  printed = report_on_passes([
    pass_along(:up, [(8000, 11_000), (20_000, 23_000), (47_000, 47_600), (49_400, 50_000)]),
    pass_over(:up, broken_at([0, 12_000, 36_000])),
  ])
  expect stretches_of(printed)
    == ["broken 0.000 39.000 15.000 0.000", "dotted 47.000 50.000 1.200 0.000"]
  expect rows_under(printed, each("Gaps", "Breaks")).is_empty()
}
