// A truck paints real road, and logs it with a wrong calibration. These tests know where the paint
// really is, and nothing of how the program scales.
import ./log { Assignment, Calibration, Event, Heading, Log, Pass }
import ./paint { Span }
import ./survey
import ./test_helpers/fixtures { broken_from, road }
import ./test_helpers/printout { millimeters, report_of, rows_under }

const true_pulse_mm = 10
const markers = Map<u16, u32>.of_pairs([(1, 0), (2, 60_000), (3, 200_000)])

// Drives past all three markers, and paints spans that don't overlap.
fn worn_pass(spans: [Span], heading: Heading, calibration: Calibration, setback: i16) -> Pass {
  facing = if heading == :up { 1 } else { -1 }
  var cues: List<(Int, Event)> =
    markers.map((number, position) => (facing * position, Event.marker(number)))
  for span in spans {
    cues.push((min(facing * span.start, facing * span.end) + setback, :open(0)))
    cues.push((max(facing * span.start, facing * span.end) + setback, :close(0)))
  }

  cues.sort_by(cue => cue.0)
  var events: List<Event> = [:assign(0, Assignment { line: 0, setback })], here = cues[0].0
  for (at, event) in cues {
    events.extend([:roll(i32((at - here) / true_pulse_mm)), event])
    here = at
  }

  Pass { heading, calibration, events }
}

fn report_with_markers(passes: [Pass]) -> Text { report_of([road(passes, markers: markers)]) }

test "a setback isn't scaled with the wheel, so a second coat lands on the first" {
  passes = Heading.all.map(heading => worn_pass(broken_from(20_000), heading, 10_150_000, 4000))
  expect rows_under(report_with_markers(passes), "Stretches").map(row => row.join(" "))
    == ["center yellow broken 20.000 71.000 15.000 15.000"]
}

// A wheel that's up to 2% off, and a gun that's up to 20 m ahead or behind.
type WornCalibration = u32 where 9_800_000 <= it <= 10_200_000
type SetbackPulses = i16 where -2000 <= it <= 2000
data Truck { heading: Heading, calibration: WornCalibration, setback: SetbackPulses }

fn Truck.paint(self, spans: [Span]) -> Pass {
  worn_pass(spans, @heading, @calibration, @setback * true_pulse_mm)
}

// Where the dashes can begin, if the truck is to be between markers whenever it paints.
type StartPulses = Int where 2000 <= it <= 12_900

test "a worn wheel's paint is placed within a millimeter of where it really is" (
  truck: Truck,
  start: StartPulses,
) {
  dashes = broken_from(start * true_pulse_mm)
  surveyed = survey.survey(Log { roads: [road([truck.paint(dashes)], markers: markers)] })[0]
  placed = surveyed.placed_sprays().map(spray => spray.span).sorted_by(span => span.start)
  expect placed.size == dashes.size
  for at, dash in dashes {
    expect (placed[at].start - dash.start).abs() <= 1 and (placed[at].end - dash.end).abs() <= 1
  }
}

test "dashes that worn wheels paint again are billed once" (
  first: Truck,
  others: List<Truck>,
  start: StartPulses,
) {
  dashes = broken_from(start * true_pulse_mm)
  printed = report_with_markers([first.paint(dashes)] + others.map(truck => truck.paint(dashes)))
  rows = rows_under(printed, "Stretches")
  expect rows.map(row => row[2]) == ["broken"]
  expect rows_under(printed, "Gaps").is_empty()

  // Each of the ten ends may be a millimeter out.
  expect (millimeters(rows[0][5]) - 15_000).abs() <= 10
}

// Over the 140 m between two of the markers, 3% is more than 1 m plus 2%.
type LargeError = u32 where 300_000 <= it < 10_000_000

test "a wheel that's 3% off or more is set aside, and leaves the bill alone" (
  good: Truck,
  other: Truck,
  error: LargeError,
) {
  kept = good.paint(broken_from(20_000))
  calibration = each(10_000_000 - error, 10_000_000 + error)
  printed = report_with_markers([
    worn_pass(broken_from(90_000), other.heading, calibration, other.setback * true_pulse_mm),
    kept,
  ])
  expect rows_under(printed, "Passes not placed").map(row => row[1..6].join(" "))
    == ["1 {other.heading.name} its markers disagree"]
  for section in ["Quantities", "Stretches", "Gaps", "Breaks"] {
    expect rows_under(printed, section) == rows_under(report_with_markers([kept]), section)
  }
}
