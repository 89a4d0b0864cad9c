// The text that the commands print. Lengths and positions are meters, exact to the millimeter.
part plan_report

import unicode { Align }
import ./bill { Quantity }
import ./gaps
import ./job_bill { JobBill }
import ./paint { Span, meters }
import ./patterns { Pattern }
import ./plan { Plan }
import ./plan_bill { PlannedLine }
import ./plan_gaps
import ./road_paint { PaintedLine }
import ./survey { SurveyedPass, SurveyedRoad }

// A table whose first columns are words, and whose others are numbers.
fn section(title: Str, words: [Str], numbers: [Str], take rows: List<List<Text>>) -> Text {
  if rows.is_empty() { return "{title}: none\n" }

  alignments = List.filled(words.size, Align.left) + List.filled(numbers.size, Align.right)
  rows.insert(0, (words + numbers).map(heading => Text(heading)))
  var text = "{title}\n"
  for line in unicode.format_table(rows, alignments).lines() { text.add("  {line}\n") }

  text
}

fn span_cells(span: Span) -> List<Text> { [meters(span.start), meters(span.end)] }

fn pass_cells(pass: SurveyedPass) -> List<Text> { [pass.job, "{pass.number}", pass.heading.name] }

fn title(name: Str) -> Text { "== {name} (meters) ==\n" }

fn unplaced_section(road: SurveyedRoad) -> Text {
  var rows = List<List<Text>>()
  for pass in road.passes {
    :unplaced(reason) = pass.placement else continue
    rows.push(pass_cells(pass) + [reason.message, meters(pass.by_wheel)])
  }

  section("Passes not placed or billed", ["job", "pass", "heading", "reason"], ["by wheel"], rows)
}

fn sprays_section(road: SurveyedRoad) -> Text {
  var rows = List<List<Text>>()
  for pass in road.passes {
    :placed(placed) = pass.placement else continue
    for spray in placed {
      line = road.lines[spray.line]
      rows.push(
        pass_cells(pass)
          + [line.name, line.color.name]
          + span_cells(spray.span)
          + [meters(spray.span.length())]
      )
    }
  }

  section("Sprays", ["job", "pass", "heading", "line", "color"], ["from", "to", "length"], rows)
}

fn quantity_cells(row: Quantity) -> List<Text> {
  [row.color.name, row.line_type, meters(row.tally.billed), meters(row.tally.repeated)]
}

// `sprayed` comes from the passes and not from the rows, so that a reader can check the sum.
fn quantities_section(lines: [PaintedLine], sprayed: Int) -> Text {
  quantities = bill.quantities(lines)
  rows = quantities.map(quantity_cells)
  billed = meters(quantities.sum(row => row.tally.billed))
  repeated = meters(quantities.sum(row => row.tally.repeated))
  section("Quantities", ["color", "type"], ["billed", "repeated"], rows)
    + "  {billed} billed + {repeated} repeated = {meters(sprayed)} sprayed\n"
}

fn jobs_section(pass_bills: [JobBill]) -> Text {
  var rows = List<List<Text>>()
  for total in job_bill.by_job(pass_bills) {
    for row in total.rows { rows.push([Text(total.job)] + quantity_cells(row)) }
  }

  section("Quantities by job", ["job", "color", "type"], ["billed", "repeated"], rows)
}

fn line_cells(painted: PaintedLine) -> List<Text> { [painted.line.name, painted.line.color.name] }

fn stretches_section(lines: [PaintedLine]) -> Text {
  var rows = List<List<Text>>()
  for painted in lines {
    for stretch in painted.stretches {
      tally = bill.tally(stretch)
      lengths = [meters(tally.billed), meters(tally.repeated)]
      rows.push(line_cells(painted) + [stretch.line_type()] + span_cells(stretch.span()) + lengths)
    }
  }

  section("Stretches", ["line", "color", "type"], ["from", "to", "billed", "repeated"], rows)
}

fn gaps_section(lines: [PaintedLine]) -> Text {
  var rows = List<List<Text>>()
  for painted in lines {
    for stretch in painted.stretches {
      words = line_cells(painted) + [stretch.line_type()]
      for gap in gaps.gaps_in(stretch) {
        rows.push(words + span_cells(gap.span) + [meters(gap.missing)])
      }
    }
  }

  gaps_table(rows)
}

fn gaps_table(take rows: List<List<Text>>) -> Text {
  section(
    "Gaps that need another pass",
    ["line", "color", "type"],
    ["from", "to", "to paint"],
    rows,
  )
}

fn breaks_section(lines: [PaintedLine], known: [Pattern]) -> Text {
  var rows = List<List<Text>>()
  for painted in lines {
    for span in gaps.breaks_in(painted.stretches, known) {
      rows.push(line_cells(painted) + span_cells(span) + [meters(span.length())])
    }
  }

  section("Breaks to check against the plan", ["line", "color"], ["from", "to", "length"], rows)
}

fn placed_section(road: SurveyedRoad) -> Text {
  var rows = List<List<Text>>()
  for pass in road.passes {
    :placed(placed) = pass.placement else continue
    rows.push(pass_cells(pass) + [meters(pass.by_wheel), meters(survey.total_length(placed))])
  }

  section("Passes placed", ["job", "pass", "heading"], ["by wheel", "sprayed"], rows)
}

fn document(sections: [Text]) -> Text {
  if sections.is_empty() { "The log has no roads.\n" } else { sections.join("\n") }
}

// Lists where each spray landed.
pub fn sprays(roads: [SurveyedRoad]) -> Text {
  document(roads.flat_map(road => [title(road.name), sprays_section(road), unplaced_section(road)]))
}

// Gives each road's bill and what's left to do on it, and then the quantities of all the roads.
pub fn billing(roads: [SurveyedRoad], known: [Pattern], by_job: Bool) -> Text {
  var sections = List<Text>(), all_lines = List<PaintedLine>(), all_sprayed = 0
  var all_pass_bills = List<JobBill>()
  for road in roads {
    lines = road_paint.painted_lines(road, known)
    sprayed = survey.total_length(road.placed_sprays())
    sections.append([title(road.name), quantities_section(lines, sprayed)])
    if by_job {
      pass_bills = job_bill.by_pass(road, lines)
      sections.push(jobs_section(pass_bills))
      all_pass_bills.append(pass_bills)
    }

    sections.append([
      stretches_section(lines),
      gaps_section(lines),
      breaks_section(lines, known),
      placed_section(road),
      unplaced_section(road),
    ])
    all_lines.append(lines)
    all_sprayed += sprayed
  }

  if roads.size > 1 {
    sections.append([title("All roads"), quantities_section(all_lines, all_sprayed)])
    if by_job { sections.push(jobs_section(all_pass_bills)) }
  }

  document(sections)
}
