// Lets a test print a report from a log's bytes, and read its tables back.
import ../decoder
import ../log { Pass, Road }
import ../patterns { Pattern }
import ../plan
import ../report
import ../survey
import ./fixtures { log_of, road, sample_patterns }

pub fn report_of(roads: [Road], known: [Pattern] = sample_patterns, by_job: Bool = false) -> Text {
  report.billing(survey.survey(decoder.decode(log_of(roads))), known, by_job)
}

// The report on one road that has just these passes.
pub fn report_on(passes: [Pass], known: [Pattern] = sample_patterns) -> Text {
  report_of([road(passes)], known)
}

pub fn check_of(roads: [Road], rows: Str, known: [Pattern] = sample_patterns) -> Text {
  surveyed = survey.survey(decoder.decode(log_of(roads)))
  report.against_plan(surveyed, known, plan.parse("road,line,type,from_m,to_m\n" + rows, known))
}

// Returns the words of each row of the section whose title begins with `title`.
pub fn rows_under(printed: Str, title: Str) -> List<List<Text>> {
  section =
    printed.split_text("\n\n").first_where(part => part.starts_with(title)) else panic("no {title}")
  section.lines()
    .map(row => row.words().map(word => Text(word)))
    .split_off(min(2, section.lines().size))
}

pub fn millimeters(cell: Str) -> Int {
  cell.replace(".", "").to_int() else panic("{cell} isn't a length")
}

// Returns each row of the stretches, without its line and color.
pub fn stretches_of(printed: Str) -> List<Text> {
  rows_under(printed, "Stretches").map(row => row[2..].join(" "))
}

// A row of the gaps or the breaks.
pub data Listed { from: Int, to: Int, length: Int }

// Returns the gaps or the breaks of every line, or of just the one that's named.
pub fn listed_under(printed: Str, title: Str, line: Str? = none) -> List<Listed> {
  rows_under(printed, title).filter(row => line is none or line == row[0]).map(row => {
    [from, to, length] = row.last_items(3).map(cell => millimeters(cell)) else panic("a short row")
    Listed { from, to, length }
  })
}

// Returns where each of the gaps or the breaks begins and ends.
pub fn ends_under(printed: Str, title: Str) -> List<(Int, Int)> {
  listed_under(printed, title).map(listed => (listed.from, listed.to))
}
