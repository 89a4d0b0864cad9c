// Lets a test log some paint, print a report from the log's bytes, and read its tables back.
import ./decoder
import ./encoder
import ./log { Assignment, Event, Heading, Log, Pass, Road }
import ./paint { Span }
import ./patterns { Pattern }
import ./plan
import ./report
import ./survey

// A pass that starts at the zero marker, and paints `spans` on one line.
pub fn pass_over(heading: Heading, spans: [Span], line: u8 = 1) -> Pass {
  pass_along(heading, going(heading, spans), line)
}

// Where a gun opens and closes, to paint `spans` while it moves up or down the road.
pub fn going(way: Heading, spans: [Span]) -> List<(Int, Int)> {
  spans
    .sorted_by(next => way.sign * next.start)
    .map(span => if way == :up { (span.start, span.end) } else { (span.end, span.start) })
}

// A pass that starts at the zero marker, and paints between each pair of positions in turn. It
// backs up wherever it has to.
pub fn pass_along(heading: Heading, moves: [(Int, Int)], line: u8 = 1) -> Pass {
  var events: List<Event> = [:assign(0, Assignment { line }), :marker(1)], here = 0
  for (from, to) in moves {
    events.extend([
      :roll(i32(heading.sign * (from - here))),
      :open(0),
      :roll(i32(heading.sign * (to - from))),
      :close(0),
    ])
    here = to
  }

  Pass { heading, calibration: 1_000_000, events }
}

pub const zero_marker = Map<u16, u32>.of_pairs([(1, 0)])

// Unlike the sample's, these dashes are longer than their spaces, and long enough to be solid.
pub const warning_patterns = """
  name,kind,paint_mm,space_mm,tolerance_mm,max_gap_mm
  solid,solid,5000,0,50,20000
  warning,dashed,6000,3000,150,40000
  """

pub fn report_of(roads: [Road], known: [Pattern], by_job: Bool = false) -> Text {
  report.billing(survey.survey(decoder.decode(encoder.encode(Log { roads }))), known, by_job)
}

pub fn check_of(roads: [Road], known: [Pattern], rows: Str) -> Text {
  surveyed = survey.survey(decoder.decode(encoder.encode(Log { roads })))
  report.against_plan(surveyed, known, plan.parse("road,line,type,from_m,to_m\n" + rows, known))
}

// Returns the words of each row of the section whose title begins with `title`.
pub fn rows_under(printed: Str, title: Str) -> List<List<Text>> {
  section =
    printed.split_text("\n\n").first_where(part => part.starts_with(title)) else panic("no {title}")
  section.lines()
    .map(row => row.words().map(word => Text(word)))
    .split_off(min(2, section.lines().size))
}

pub fn millimeters(cell: Str) -> Int {
  cell.replace(".", "").to_int() else panic("{cell} isn't a length")
}
