// The patterns, roads, passes and dashes that tests log. Positions and lengths are millimeters.
import ../encoder
import ../log { Assignment, Event, Heading, Job, Line, Log, Name, Pass, Road }
import ../paint { Span }
import ../patterns { Pattern }
import ../samples

pub const sample_patterns: List<Pattern> = patterns.parse(samples.patterns)

// Unlike the sample's, these dashes are longer than their spaces, and long enough to be solid.
pub const warning_patterns: List<Pattern> = patterns.parse("""
  name,kind,paint_mm,space_mm,tolerance_mm,max_gap_mm
  solid,solid,5000,0,50,20000
  warning,dashed,6000,3000,150,40000
  """)

pub const center = Line { name: "center", color: :yellow }
pub const lane = Line { name: "lane", color: :white }
pub const edge = Line { name: "edge", color: :white }

const usual_lines: List<Line> = [center, lane, edge, Line { name: "turn", color: :white }]
const zero_marker = Map<u16, u32>.of_pairs([(1, 0)])

// A road that has one job.
pub fn road(
  passes: [Pass],
  name: Name = "R",
  lines: [Line] = usual_lines,
  job: Name = "J",
  markers: Map<u16, u32> = zero_marker,
) -> Road {
  road_with_jobs([Job { name: job, passes }], name, lines, markers)
}

pub fn road_with_jobs(
  jobs: [Job],
  name: Name = "R",
  lines: [Line] = usual_lines,
  markers: Map<u16, u32> = zero_marker,
) -> Road {
  Road { name, markers, lines, jobs }
}

pub fn log_of(roads: [Road]) -> List<u8> { encoder.encode(Log { roads }) }

pub fn millimeters_in(span: Span) -> List<Int> {
  List.filled_by(span.length(), at => span.start + at)
}

pub fn marks_at(starts: [Int], length: Int) -> List<Span> {
  starts.map(start => Span { start, end: start + length })
}

// Dashes of the sample's broken pattern, wherever they're said to start.
pub fn broken_at(starts: [Int]) -> List<Span> { marks_at(starts, 3000) }

// A run of the sample's broken pattern, apart from any dash that's `missed`, counting from 0.
pub fn broken_from(start: Int, count: Size = 5, missed: Size? = none) -> List<Span> {
  var dashes = broken_at(List.filled_by(count, dash => start + dash * 12_000))
  if missed is some(dash) { _ = dashes.remove(dash) }

  dashes
}

// A pass that starts at the zero marker, and paints `spans` on one line.
pub fn pass_over(heading: Heading, spans: [Span], line: u8 = 0) -> Pass {
  pass_along(heading, going(heading, spans), line)
}

// Where a gun opens and closes, to paint `spans` while it moves up or down the road.
pub fn going(way: Heading, spans: [Span]) -> List<(Int, Int)> {
  spans
    .sorted_by(next => way.sign * next.start)
    .map(span => if way == :up { (span.start, span.end) } else { (span.end, span.start) })
}

// A pass that starts at the zero marker, and paints between each pair of positions in turn. It
// backs up wherever it has to.
pub fn pass_along(heading: Heading, moves: [(Int, Int)], line: u8 = 0) -> Pass {
  var events: List<Event> = [:assign(0, Assignment { line }), :marker(1)], here = 0
  for (from, to) in moves {
    events.extend([
      :roll(i32(heading.sign * (from - here))),
      :open(0),
      :roll(i32(heading.sign * (to - from))),
      :close(0),
    ])
    here = to
  }

  Pass { heading, calibration: 1_000_000, events }
}

// On reaching each spray, the truck first goes `length` the other way, and paints nothing.
pub fn with_run_ups(moves: [(Int, Int)], length: Int) -> List<(Int, Int)> {
  moves.flat_map(((from, to)) => {
    behind = from - (to - from).sign() * length
    [(from, from), (behind, behind), (from, to)]
  })
}

// The same pass, but it sees no marker, so it can't be placed.
pub fn lost(pass: Pass) -> Pass {
  Pass { ..pass, events: pass.events.filter(event => event is not :marker(_)) }
}
