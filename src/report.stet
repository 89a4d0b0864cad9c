// The text that the commands print. Lengths and positions are meters, exact to the millimeter.
import unicode { Align }
import ./paint { Span }
import ./survey { SurveyedPass, SurveyedRoad }

type Meters = Decimal(3)

fn meters(millimeters: Int) -> Text { Meters.units(millimeters).text() }

expect meters(1_234_050) == "1234.050"
expect meters(-5) == "-0.005"

// A table whose first columns are words, and whose others are numbers.
fn section(title: Str, words: [Str], numbers: [Str], take rows: List<List<Text>>) -> Text {
  if rows.is_empty() { return "{title}: none\n" }

  alignments = List.filled(words.size, Align.left) + List.filled(numbers.size, Align.right)
  rows.insert(0, (words + numbers).map(heading => Text(heading)))
  var text = "{title}\n"
  for line in unicode.format_table(rows, alignments).lines() { text.add("  {line}\n") }

  text
}

fn span_cells(span: Span) -> List<Text> { [meters(span.start), meters(span.end)] }

fn pass_cells(pass: SurveyedPass) -> List<Text> { [pass.job, "{pass.number}", pass.heading.name] }

fn road_title(road: SurveyedRoad) -> Text { "== {road.name} (meters) ==\n" }

fn unplaced_section(road: SurveyedRoad) -> Text {
  var rows = List<List<Text>>()
  for pass in road.passes {
    :unplaced(reason) = pass.placement else continue
    rows.push(pass_cells(pass) + [reason.message, meters(pass.by_wheel)])
  }

  section("Passes not placed or billed", ["job", "pass", "heading", "reason"], ["by wheel"], rows)
}

fn sprays_section(road: SurveyedRoad) -> Text {
  var rows = List<List<Text>>()
  for pass in road.passes {
    :placed(placed) = pass.placement else continue
    for spray in placed {
      line = road.lines[spray.line]
      rows.push(
        pass_cells(pass)
          + [line.name, line.color.name]
          + span_cells(spray.span)
          + [meters(spray.span.length())]
      )
    }
  }

  section("Sprays", ["job", "pass", "heading", "line", "color"], ["from", "to", "length"], rows)
}

// Lists where each spray landed.
pub fn sprays(roads: [SurveyedRoad]) -> Text {
  roads
    .flat_map(road => [road_title(road), sprays_section(road), unplaced_section(road)])
    .join("\n")
}
