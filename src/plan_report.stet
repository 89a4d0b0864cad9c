// The text that `check` prints.
part of report

fn split_quantities_section(lines: [PlannedLine]) -> Text {
  quantities = plan_bill.quantities(lines)
  var rows = List<List<Text>>()
  for row in quantities {
    lengths = [row.split.as_planned, row.split.wrong_type, row.split.unplanned]
    rows.push([Text(row.color.name), row.line_type] + lengths.map(meters))
  }

  as_planned = meters(quantities.sum(row => row.split.as_planned))
  wrong = meters(quantities.sum(row => row.split.wrong_type))
  unplanned = meters(quantities.sum(row => row.split.unplanned))
  billed = meters(quantities.sum(row => row.billed))
  section("Quantities", ["color", "type"], ["as planned", "wrong type", "unplanned"], rows)
    + "  {as_planned} as planned + {wrong} wrong type + {unplanned} unplanned = {billed} billed\n"
}

fn plan_section(lines: [PlannedLine]) -> Text {
  var rows = List<List<Text>>()
  for line in lines {
    for at, split in line.paint_by_order() {
      order = line.orders[at]
      lengths = [meters(split.as_planned), meters(split.wrong_type)]
      rows.push(line_cells(line.painted) + [order.pattern.name] + span_cells(order.span) + lengths)
    }
  }

  section("Plan", ["line", "color", "type"], ["from", "to", "as planned", "wrong type"], rows)
}

fn differences_section(lines: [PlannedLine]) -> Text {
  var rows = List<List<Text>>()
  for line in lines {
    for stretch in line.painted.stretches {
      for portion in plan_bill.portions_of(stretch, line.joined) {
        if portion.verdict == :as_planned { continue }
        planned: Str = if portion.zone.order is some(at) {
          line.joined[at].pattern.name
        } else {
          "-"
        }

        words = line_cells(line.painted) + [stretch.line_type(), planned]
        rows.push(words + span_cells(portion.span) + [meters(portion.billed)])
      }
    }
  }

  section(
    "Paint that differs from the plan",
    ["line", "color", "type", "planned"],
    ["from", "to", "billed"],
    rows,
  )
}

fn planned_gaps_section(road: SurveyedRoad, lines: [PlannedLine]) -> Text {
  var rows = List<List<Text>>()
  for line in lines {
    for found in plan_gaps.gaps_on(line.painted.stretches, line.joined) {
      words = line_cells(line.painted) + [found.line_type]
      rows.push(words + span_cells(found.span) + [meters(found.missing)])
    }
  }

  has_unplaced_paint = road.passes.any(pass => pass.placement is :unplaced(_) and pass.by_wheel > 0)
  if rows.is_empty() or not has_unplaced_paint { return gaps_table(rows) }

  gaps_table(rows) + "  Passes that weren't placed may have painted some of these.\n"
}

// Returns the cells of each row whose road or line the log lacks.
fn rows_not_in(roads: [SurveyedRoad], work: Plan) -> List<List<Text>> {
  logged = Set.of(roads.flat_map(road => road.lines.map(line => plan.key_of(road.name, line.name))))
  var rows = List<List<Text>>()
  for row in work.rows {
    if logged.has(row.key) { continue }
    rows.push([row.road, row.line, row.line_type] + span_cells(row.order.span))
  }

  rows
}

// Compares each road's paint with the plan, and ends with the rows that the log says nothing of.
pub fn against_plan(roads: [SurveyedRoad], known: [Pattern], work: Plan) -> Text {
  var sections = List<Text>(), all_lines = List<PlannedLine>()
  for road in roads {
    lines = plan_bill.planned_lines(road, known, work)
    sections.append([
      title(road.name),
      split_quantities_section(lines),
      plan_section(lines),
      differences_section(lines),
      planned_gaps_section(road, lines),
      unplaced_section(road),
    ])
    all_lines.append(lines)
  }

  if roads.size > 1 {
    sections.append([title("All roads"), split_quantities_section(all_lines)])
  }

  absent = rows_not_in(roads, work)
  if not absent.is_empty() {
    sections.push(title("Not in this log"))
    sections.push(section("Plan", ["road", "line", "type"], ["from", "to"], absent))
  }

  document(sections)
}
