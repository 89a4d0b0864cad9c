// Compares what `check` prints with a model that looks at each millimeter. The model is written
// from the owner's rules, and takes the stretches and their gaps from what `report` prints. It also
// takes the good marks as given.
import random
import ./log { Road }
import ./paint { Span, meters }
import ./patterns { Pattern }
import ./recognizing { recognize }
import ./test_helpers/drawing { known }
import ./test_helpers/fixtures { edge, pass_over, road }
import ./test_helpers/printout { check_of, millimeters, report_of, rows_under }

type Length = Int where 1 <= it <= 30
type Few = Int where 1 <= it <= 4
type LineType = solid | wide | close

fn LineType.pattern(self) -> Pattern { known[Int(self)] }

// Each starts where the one before it ended.
type Stroke = paint(LineType, Few) | miss_a_dash(LineType) | speck(Few) | skip(Length)
type Coats = List<List<Stroke>> where it.size <= 2
data Step { line_type: LineType?, length: Length }

fn sprays_of(coat: [Stroke]) -> List<Span> {
  var sprays = List<Span>(), here = 0
  for stroke in coat {
    match stroke {
      :paint(line_type, count) => for _ in 0..count {
        sprays.push(Span { start: here, end: here + line_type.pattern().paint })
        here += line_type.pattern().cycle()
      }
      :miss_a_dash(line_type) => for dash in 0..5 {
        if dash != 2 {
          sprays.push(Span { start: here, end: here + line_type.pattern().paint })
        }

        here += line_type.pattern().cycle()
      }
      :speck(length) => {
        sprays.push(Span { start: here, end: here + length })
        here += length
      }
      :skip(length) => here += length
    }
  }

  sprays
}

fn coated_road(coats: Coats) -> Road {
  road(coats.map(coat => pass_over(:up, sprays_of(coat))), "A7", [edge])
}

// A row of the plan, a stretch or a gap.
data Extent { line_type: Text, from: Int, to: Int }

const plan_start = -5

fn rows_of(steps: [Step]) -> List<Extent> {
  var rows = List<Extent>(), from = plan_start
  for step in steps {
    to = from + step.length
    if step.line_type is some(found) { rows.push(Extent { line_type: found.name, from, to }) }
    from = to
  }

  rows
}

fn plan_text(rows: [Extent]) -> Text {
  rows.map(row => "A7,edge,{row.line_type},{meters(row.from)},{meters(row.to)}\n").join("")
}

fn extent_of(row: [Text]) -> Extent {
  Extent { line_type: row[2], from: millimeters(row[3]), to: millimeters(row[4]) }
}

// One millimeter of the line. `planned` is "-" outside the plan.
data Spot { at: Int, is_painted: Bool, stretch: Extent?, planned: Text }

fn spots_of(sprays: [Span], stretches: [Extent], rows: [Extent]) -> List<Spot> {
  end = max(stretches.last()?.to else 0, rows.last()?.to else 0)
  var spots = List<Spot>()
  for at in plan_start..end {
    spots.push(Spot {
      at,
      is_painted: sprays.any(spray => spray.start <= at < spray.end),
      stretch: stretches.first_where(stretch => stretch.from <= at < stretch.to),
      planned: rows.first_where(row => row.from <= at < row.to)?.line_type else "-",
    })
  }

  spots
}

// The lengths that are as planned, wrong type and unplanned.
fn split_of(spots: [Spot]) -> List<Int> {
  painted = spots.filter(spot => spot.is_painted)
  [
    painted.count(spot => spot.stretch?.line_type == spot.planned),
    painted.count(spot => spot.stretch?.line_type != spot.planned and spot.planned != "-"),
    painted.count(spot => spot.planned == "-"),
  ]
}

fn cells(types: List<Text>, numbers: [Int]) -> List<Text> {
  [Text("edge"), "white"] + types + numbers.map(meters)
}

fn differences(spots: [Spot]) -> List<List<Text>> {
  var rows = List<List<Text>>()
  for part in spots.chunks_by(spot => (spot.stretch, spot.planned)) {
    painted = part.filter(spot => spot.is_painted)
    (some(first), some(last)) = (painted.first(), painted.last()) else continue
    line_type = first.stretch?.line_type else panic("all paint is in a stretch")
    if line_type == first.planned { continue }
    rows.push(cells([line_type, first.planned], [first.at, last.at + 1, painted.size]))
  }

  rows
}

fn pattern_named(name: Str) -> Pattern? { known.first_where(pattern => pattern.name == name) }

fn holds(spots: [Spot], gap: Extent) -> Bool {
  spots.any(spot => spot.at == gap.from) and spots.any(spot => spot.at == gap.to - 1)
}

// One of the report's gaps, and each millimeter of paint that it lacks.
data ReportedGap { extent: Extent, lacking: List<Int> }

fn ends_of_good_marks(coats: Coats) -> List<Int> {
  recognize(coats.map(coat => sprays_of(coat)), known)
    .flat_map(stretch => stretch.marks.filter(mark => mark.is_good))
    .map(mark => mark.paint.span.end)
}

// A gap's dashes are in step with the upper end of the good mark below it.
fn reported_gap(row: [Text], good_ends: [Int]) -> ReportedGap {
  extent = extent_of(row)
  pattern = pattern_named(extent.line_type) else panic("a gap has a pattern")
  good_end = good_ends.last_where(end => end <= extent.from) else panic("a good mark comes first")
  lacking = List
    .filled_by(extent.to - extent.from, at => extent.from + at)
    .filter(at => (at - good_end) % pattern.cycle() >= pattern.space)
  expect lacking.size == millimeters(row[5])
  ReportedGap { extent, lacking }
}

fn gap_for(bare: [Spot], hole: [Spot], spots: [Spot], reported: [ReportedGap]) -> List<Text>? {
  pattern = try pattern_named(bare[0].planned)
  (from, to) = (bare[0].at, bare[0].at + bare.size)
  is_whole_row =
    not spots.any(spot => (spot.at == from - 1 or spot.at == to) and spot.planned == pattern.name)
  for gap in reported {
    held = gap.lacking.filter(at => from <= at < to)
    if gap.extent.line_type == pattern.name and held.size > pattern.tolerance {
      return cells([pattern.name], [held[0], held[held.size - 1] + 1, held.size])
    }
  }

  is_in_dashes =
    bare[0].stretch is some(around) and pattern_named(around.line_type)?.kind == :dashed
  if is_in_dashes and not reported.any(gap => holds(hole, gap.extent)) and not is_whole_row {
    return none
  }

  if pattern.kind == :solid {
    if bare.size <= pattern.tolerance { return none }
    return cells([pattern.name], [from, to, bare.size])
  }

  var left = bare.size + pattern.tolerance, to_paint = 0
  if is_whole_row { left += pattern.space }
  while left >= pattern.paint + pattern.space {
    left -= pattern.paint + pattern.space
    to_paint += pattern.paint
  }

  if to_paint == 0 { return none }
  cells([pattern.name], [from, to, min(to_paint, bare.size)])
}

test "check prints what the model finds" (coats: Coats, steps: List<Step>) {
  reported = report_of([coated_road(coats)], known)
  rows = rows_of(steps)
  stretches = rows_under(reported, "Stretches").map(row => extent_of(row))
  spots = spots_of(coats.flat_map(coat => sprays_of(coat)), stretches, rows)
  printed = check_of([coated_road(coats)], plan_text(rows), known)

  billed = rows_under(reported, "Quantities").filter(row => row[0] == "white")
  expect rows_under(printed, "Quantities").filter(row => row[0] == "white") == billed.map(row => {
    split = split_of(spots.filter(spot => spot.stretch?.line_type == row[1]))
    expect split.sum() == millimeters(row[2])
    row[..2] + split.map(meters)
  })

  expect rows_under(printed, "Plan") == rows.map(row => {
    split = split_of(spots.filter(spot => row.from <= spot.at < row.to))
    cells([row.line_type], [row.from, row.to, split[0], split[1]])
  })

  expect rows_under(printed, "Paint that differs") == differences(spots)

  good_ends = ends_of_good_marks(coats)
  reported_gaps = rows_under(reported, "Gaps").map(row => reported_gap(row, good_ends))
  var gaps = List<List<Text>>()
  for hole in spots.chunks_by(spot => spot.is_painted) {
    if hole[0].is_painted { continue }
    for bare in hole.chunks_by(spot => spot.planned) {
      if gap_for(bare, hole, spots, reported_gaps) is some(gap) { gaps.push(gap) }
    }
  }

  expect rows_under(printed, "Gaps") == gaps
}

fn without_plan_tables(printed: Str) -> List<Text> {
  printed.split_text("\n\n").filter(part => not part.starts_with("Plan")).map(part => Text(part))
}

test "reordering and splitting rows changes only the Plan tables" (
  coats: Coats,
  steps: List<Step>,
  seed: u64,
) {
  rows = rows_of(steps)
  var rng = random.new(seed), changed = List<Extent>()
  for row in rows {
    cut = row.from + rng.below(row.to - row.from)
    if cut > row.from { changed.push(Extent { ..row, to: cut }) }
    changed.push(Extent { ..row, from: cut })
  }

  rng.shuffle(edit changed)
  expect without_plan_tables(check_of([coated_road(coats)], plan_text(changed), known))
    == without_plan_tables(check_of([coated_road(coats)], plan_text(rows), known))
}

test "whatever the plan, only a wholly bare row is a gap among flawless coats" (
  offset: Length,
  steps: List<Step>,
) {
  line_type = each(LineType.wide, :close)
  coat: List<Stroke> = [:paint(line_type, 4), :paint(line_type, 4)]
  coats: Coats = [coat, [Stroke.skip(offset)] + coat]
  end = sprays_of(coats[1])[7].end
  rows = rows_of(steps)
  orders = spots_of([], [], rows)
    .chunks_by(spot => spot.planned)
    .map(run => Extent { line_type: run[0].planned, from: run[0].at, to: run[0].at + run.size })
  for row in rows_under(check_of([coated_road(coats)], plan_text(rows), known), "Gaps") {
    gap = extent_of(row)
    expect gap.to <= 0 or gap.from >= end or orders.has(gap)
  }
}
