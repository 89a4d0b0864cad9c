// Compares what `--by-job` prints with a model that bills each millimeter as it's sprayed. The
// model is written from the owner's rules and rule 1 of NOTES.md, and takes types from the
// Stretches table.
import ./log { Heading, Job, Line, Pass, Road }
import ./paint { Span, meters }
import ./test_helpers/drawing { known }
import ./test_helpers/fixtures { center, edge, lane, lost, pass_along, road_with_jobs }
import ./test_helpers/printout { millimeters, report_of, rows_under }

// Spellings that match have the same `job`.
table Spelling | text: Str     | job: Int {
  west         | "West"        | 0
  capitals     | "WEST"        | 0
  padded       | " west "      | 0
  accented     | "W\u{e9}st"   | 1
  combining    | "We\u{301}st" | 1
  east         | "East"        | 2
}

const lines: List<Line> = [center, lane, edge]

type LineNumber = u8 where it <= 2
type Start = Int where -10 <= it <= 40
type Length = Int where 1 <= it <= 20
type Stroke = mark(Start, Length) | dashes(Start)

data Trip { line: LineNumber, heading: Heading, is_lost: Bool, strokes: List<Stroke> }
data Visit { spelling: Spelling, trips: List<Trip> } where trips.size <= 3

// Each road's visits.
type Work = List<List<Visit>> where it.size <= 3

fn Trip.spans(self) -> List<Span> {
  var spans = List<Span>()
  for stroke in @strokes {
    match stroke {
      :mark(start, length) => spans.push(Span { start, end: start + length })
      :dashes(first) => for start in first..first + 36 by 12 {
        spans.push(Span { start, end: start + 4 })
      }
    }
  }

  spans
}

fn Trip.pass(self) -> Pass {
  pass = pass_along(@heading, @spans().map(span => (Int(span.start), Int(span.end))), @line)
  if @is_lost { lost(pass) } else { pass }
}

fn Visit.job(self) -> Job {
  Job { name: @spelling.text, passes: @trips.map(trip => trip.pass()) }
}

fn visited_roads(work: Work) -> List<Road> {
  List.filled_by(
    work.size,
    at => road_with_jobs(work[at].map(visit => visit.job()), "A{at}", lines),
  )
}

// A job, a color and a type.
type Account = (Int, Text, Text)

data Ledger {
  spellings: Map<Int, Spelling> = Map(),
  billed: Map<Account, Int> = Map(),
  sprayed: Map<Account, Int> = Map(),
}

fn Ledger.add_road(edit self, visits: [Visit], stretches: [List<Text>]) {
  var painted = Set<(LineNumber, Int)>()
  for visit in visits {
    for trip in visit.trips {
      if not @spellings.has(visit.spelling.job) { @spellings[visit.spelling.job] = visit.spelling }
      if trip.is_lost { continue }

      on_line = stretches.filter(row => row[0] == lines[trip.line].name)
      for span in trip.spans() {
        for at in span.start..span.end {
          stretch = on_line.first_where(row => millimeters(row[3]) <= at < millimeters(row[4]))
            else panic("all paint is in a stretch")
          account = (visit.spelling.job, stretch[1], stretch[2])
          @sprayed.increment(account)
          if painted.add((trip.line, at)) { @billed.increment(account) }
        }
      }
    }
  }
}

// Takes the part of the report that's about one road, or about all of them.
fn Ledger.expect_in(self, part: Str) {
  quantities = rows_under(part, "Quantities").filter(row => not row.has("sprayed"))
  var expected = List<List<Text>>()
  for job, spelling in @spellings {
    for row in quantities {
      account = (job, row[0], row[1])
      sprayed = @sprayed.get(account) else continue
      billed = @billed.get(account) else 0
      expected.push([
        spelling.text.trim(),
        row[0],
        row[1],
        meters(billed),
        meters(sprayed - billed),
      ])
    }
  }

  by_job = rows_under(part, "Quantities by job")
  expect by_job == expected

  // Whatever the model says, the invoices together bill no more and no less than Quantities does.
  for row in quantities {
    shares = by_job.filter(share => share[1..3] == row[..2])
    expect shares.sum(share => millimeters(share[3])) == millimeters(row[2])
    expect shares.sum(share => millimeters(share[4])) == millimeters(row[3])
  }
}

test "each table by job is what the model finds" (work: Work) {
  parts = report_of(visited_roads(work), known, by_job: true).split_text("\n== ").list()
  var all_roads = Ledger {}
  for at, visits in work {
    stretches = rows_under(parts[at], "Stretches")
    var one_road = Ledger {}
    one_road.add_road(visits, stretches)
    one_road.expect_in(parts[at])
    all_roads.add_road(visits, stretches)
  }

  if work.size > 1 { all_roads.expect_in(parts[work.size]) }
}

test "--by-job only adds its tables" (work: Work) {
  sections =
    report_of(visited_roads(work), known, by_job: true).trim_suffix("\n").split_text("\n\n")
  others = sections.filter(section => not section.starts_with("Quantities by job"))
  expect others.join("\n\n") + "\n" == report_of(visited_roads(work), known)
}
