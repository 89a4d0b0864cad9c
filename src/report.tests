// Compares the printed report with a model: a truck that moves one pulse at a time along a road
// which counts the coats on each millimeter. The model is written from FORMAT.md and NOTES.md.
import ./drawing
import ./fixtures {
  broken_from, center, edge, going, marks_at, pass_along, pass_over, road, road_with_jobs,
  with_run_ups,
}
import ./log { Assignment, Event, Heading, Job, Line, Pass }
import ./patterns
import ./printout { millimeters, report_of, rows_under }
import ./samples

type Pulses = i32 where -12 <= it <= 12
type PulseMillimeters = Int where 1 <= it <= 3
type PulseQuarters = Int where 1 <= it <= 11  // These often leave the wheel on a half millimeter.
type PulseNanometers = Int where 300_001 <= it <= 2_718_281
type Setback = i16 where -3 <= it <= 3
type ZeroOrOne = u8 where it <= 1

// A marker can't lie before the road's zero point, so trips start far from it.
type Start = Int where 1_000_000_000 <= it <= 1_000_000_030

// How far a marker is from where the wheel says: a little, or about as much as is allowed.
type Drift = Int where -6 <= it <= 6
type DriftMeters = Int where -1 <= it <= 1

type Step =
  | roll(Pulses)
  | stripe(gun: ZeroOrOne, pulses: Pulses)
  | toggle(gun: ZeroOrOne)
  | calibrate(PulseMillimeters)
  | calibrate_in_quarters(PulseQuarters)
  | calibrate_finely(PulseNanometers)
  | move_gun(gun: ZeroOrOne, line: ZeroOrOne, setback: Setback)
  | known_marker
  | drifted_marker(Drift)
  | doubtful_marker(DriftMeters, Drift)
  | unknown_marker

data Trip { start: Start, heading: Heading, steps: List<Step> }

// What's really on the road. `coats` is by line and millimeter, and `laid` has each coat in turn.
data World {
  coats: Map<(u8, Int), Int> = Map(),
  laid: List<Laid> = [],
  markers: Map<u16, u32> = Map(),
  set_aside: List<Text> = [],
}

// The millimeters that a leg or a coat painted on a line. `way` is 1 up the road, and -1 down it.
data Laid { line: u8, way: Int, millimeters: List<Int> }

// A millimeter of travel with a gun open, and a known marker, each where the wheel put the truck.
data Dab { gun: Assignment, from: Int, to: Int, leg: Size }
data Seen { by_wheel: Int, on_road: Int }

// `position` is the wheel's nearest millimeter, and the truck is `leftover` nanometers ahead of it.
// `legs` has 1 for each leg that it drove forward, and -1 for each that it backed.
data ModelTruck {
  position: Int,
  facing: Int,
  leftover: Int = 0,
  pulse: Int = 1_000_000,
  guns: [Assignment; 2] = [Assignment { line: 0 }, Assignment { line: 1 }],
  is_open: [Bool; 2] = [false, false],
  legs: List<Int> = [],
  painted: List<Dab> = [],
  seen: List<Seen> = [],
  events: List<Event> = [:assign(0, Assignment { line: 0 }), :assign(1, Assignment { line: 1 })],
}

fn ModelTruck.roll(edit self, pulses: Pulses) {
  @events.push(:roll(pulses))
  way = Int(pulses).sign()
  if way != 0 and @legs.last() != way { @legs.push(way) }
  for _ in 0..Int(pulses).abs() {
    @leftover += way * @pulse
    while not (-500_000 <= @leftover < 500_000) {
      @leftover -= way * 1_000_000
      @go_to(@position + @facing * way)
    }
  }
}

fn ModelTruck.go_to(edit self, next: Int) {
  for number, gun in @guns {
    if @is_open[number] {
      @painted.push(Dab { gun, from: @position, to: next, leg: @legs.size - 1 })
    }
  }

  @position = next
}

fn ModelTruck.calibrate(edit self, nanometers: Int) {
  @pulse = nanometers
  @events.push(:calibrate(u32(nanometers)))
}

fn ModelTruck.set_gun(edit self, gun: ZeroOrOne, is_open: Bool) {
  if @is_open[gun] != is_open {
    @events.push(if is_open { :open(gun) } else { :close(gun) })
  }

  @is_open[gun] = is_open
}

// Returns the markers to measure from, rearmost first, or none if the pass has to be set aside.
fn ModelTruck.trusted_markers(self) -> List<Seen>? {
  ordered = @seen.sorted_by(marker => @facing * marker.by_wheel)
  var trusted: List<Seen> = [try ordered.first()]
  for marker in ordered[1..] {
    last = trusted[trusted.size - 1]
    by_wheel = @facing * (marker.by_wheel - last.by_wheel)
    on_road = @facing * (marker.on_road - last.on_road)
    if 50 * ((by_wheel - on_road).abs() - 1000) > by_wheel { return none }
    if by_wheel > 0 and on_road > 0 { trusted.push(marker) }
  }

  trusted
}

fn ModelTruck.on_road(self, trusted: [Seen], by_wheel: Int) -> Int {
  behind = trusted.last_where(marker => @facing * marker.by_wheel < @facing * by_wheel)
  ahead = trusted.first_where(marker => @facing * marker.by_wheel >= @facing * by_wheel)
  (some(from), some(to)) = (behind, ahead) else {
    nearest = behind else trusted[0]
    return nearest.on_road + by_wheel - nearest.by_wheel
  }

  // Of the two millimeters beside the exact distance, take the nearer, or else the even one.
  whole = (to.by_wheel - from.by_wheel).abs()
  scaled = (to.on_road - from.on_road).abs() * (by_wheel - from.by_wheel).abs()
  choices = [scaled / whole, scaled / whole + 1].sorted_by(
    gone => ((gone * whole - scaled).abs(), gone % 2)
  )
  from.on_road + @facing * choices[0]
}

fn World.pass_marker(edit self, edit truck: ModelTruck, drift: Int) {
  on_road = truck.position + drift
  number = u16(1 + (@markers.values().find(u32(on_road)) else @markers.size))
  @markers[number] = u32(on_road)
  truck.events.push(:marker(number))
  truck.seen.push(Seen { by_wheel: truck.position, on_road })
}

fn World.add_paint(edit self, truck: ModelTruck) {
  trusted = truck.trusted_markers() else {
    reason = if truck.seen.is_empty() {
      "no known road marker"
    } else {
      "its markers disagree with its wheel or heading"
    }

    @set_aside.push("{reason} {meters(truck.painted.size)}")
    return
  }

  var by_leg = Map<(u8, Int), List<Int>>()
  for dab in truck.painted {
    (from, to) = (truck.on_road(trusted, dab.from), truck.on_road(trusted, dab.to))
    for at in min(from, to)..max(from, to) {
      millimeter = at - truck.facing * dab.gun.setback
      @coats.increment((dab.gun.line, millimeter))
      by_leg.get_or_insert((dab.gun.line, dab.leg), []).push(millimeter)
    }
  }

  var coats = List<Laid>()
  for (line, leg), painted in by_leg {
    way = truck.facing * truck.legs[leg]
    if coats.find_last_where(coat => coat.line == line) is some(latest)
        and coats[latest].way == way
        and painted.all(at => coats[latest].millimeters.all(earlier => way * at > way * earlier)) {
      coats[latest].millimeters.extend(painted)
    } else {
      coats.push(Laid { line, way, millimeters: painted })
    }
  }

  @laid.append(coats)
}

// Makes a trip, and returns what the truck logged.
fn World.drive(edit self, trip: Trip) -> Pass {
  var truck = ModelTruck { position: trip.start, facing: if trip.heading == :up { 1 } else { -1 } }
  for step in trip.steps {
    match step {
      :roll(pulses) => truck.roll(pulses)
      :stripe(gun, pulses) => {
        truck.set_gun(gun, true)
        truck.roll(pulses)
        truck.set_gun(gun, false)
      }
      :toggle(gun) => truck.set_gun(gun, not truck.is_open[gun])
      :calibrate(pulse) => truck.calibrate(pulse * 1_000_000)
      :calibrate_in_quarters(pulse) => truck.calibrate(pulse * 250_000)
      :calibrate_finely(pulse) => truck.calibrate(pulse)
      :move_gun(gun, line, setback) => {
        truck.set_gun(gun, false)
        truck.guns[gun] = Assignment { line, setback }
        truck.events.push(:assign(gun, truck.guns[gun]))
      }
      :known_marker => @pass_marker(edit truck, 0)
      :drifted_marker(drift) => @pass_marker(edit truck, drift)
      :doubtful_marker(far, drift) => @pass_marker(edit truck, far * 1000 + drift)
      :unknown_marker => truck.events.push(:marker(0))
    }
  }

  @add_paint(truck)
  Pass { heading: trip.heading, calibration: 1_000_000, events: truck.events }
}

const lines: List<Line> = [edge, center]

fn report_on(passes: [Pass], known: [Pattern] = drawing.known) -> Text {
  report_of([road(passes)], known)
}

fn expect_the_models_report(trips: [Trip]) {
  var world = World {}, passes = List<Pass>()
  for trip in trips { passes.push(world.drive(trip)) }
  jobs = passes.map(pass => Job { name: "job", passes: [pass] })
  logged = road_with_jobs(jobs, lines: lines, markers: world.markers)
  printed = report_of([logged], drawing.known)

  billed = world.coats.size
  sprayed = world.coats.values().sum()
  expect printed.contains(
    " {meters(billed)} billed + {meters(sprayed - billed)} repeated = {meters(sprayed)} sprayed\n"
  )

  for number, line in lines {
    coats = world.coats.filter_map(((on, _), count) => if on == number { count } else { none })
    rows = rows_under(printed, "Quantities").filter(row => row[0] == line.color.name)
    expect rows.sum(row => millimeters(row[2])) == coats.size
    expect rows.sum(row => millimeters(row[3])) == coats.sum() - coats.size

    for row in rows_under(printed, "Stretches").filter(row => row[0] == line.name) {
      inside = range_of(row[3], row[4]).filter_map(at => world.coats.get((u8(number), at)))
      expect millimeters(row[5]) == inside.size
        and millimeters(row[6]) == inside.sum() - inside.size
    }

    for row in rows_under(printed, "Gaps").filter(row => row[0] == line.name) {
      expect not range_of(row[3], row[4]).any(at => world.coats.has((u8(number), at)))
    }

    for row in rows_under(printed, "Breaks").filter(row => row[0] == line.name) {
      expect not range_of(row[2], row[3]).any(at => world.coats.has((u8(number), at)))
    }
  }

  expect rows_under(printed, "Passes not placed").map(row => row[3..].join(" ")) == world.set_aside

  surveyed = survey.survey(log.Log { roads: [logged] })[0]
  for number, coats in bill.coats_by_line(surveyed) {
    expect coats.map(coat => coat.flat_map(span => millimeters_in(span)).sorted())
      == world.laid.filter(coat => coat.line == number).map(coat => coat.millimeters.sorted())
  }
}

test "the report agrees with a count of each millimeter's coats" (trips: List<Trip>) {
  expect_the_models_report(trips)
}

test "the report rounds as the model does, on trips that all paint at an uneven pulse" (
  trips: List<(Trip, PulseQuarters, PulseNanometers)>,
) {
  is_fine = each(false, true)
  expect_the_models_report(trips.map(((trip, quarters, nanometers)) => {
    uneven: Step = if is_fine {
      :calibrate_finely(nanometers)
    } else {
      :calibrate_in_quarters(quarters)
    }

    Trip { ..trip, steps: [uneven, :toggle(0)] + trip.steps + [Step.known_marker] }
  }))
}

test "the report scales as the model does, on trips that paint from marker to marker" (
  trip: Trip,
  legs: List<(Pulses, DriftMeters?, Drift)>,
) {
  var steps: List<Step> = [:toggle(0), :known_marker]
  for (pulses, far, drift) in legs {
    steps.extend([:roll(pulses), :doubtful_marker(far else 0, drift)])
  }

  expect_the_models_report([trip, Trip { ..trip, steps: trip.steps + steps }])
}

test "a pass has the model's coats, on trips that keep turning back and coming on again" (
  trip: Trip,
  turns: List<(Step, Pulses, Drift, Pulses)>,
) {
  var steps: List<Step> = [:known_marker]
  for (other, away, drift, painted) in turns {
    steps.extend([other, :roll(away), :roll(-away), :roll(i32(drift)), :stripe(0, painted)])
  }

  expect_the_models_report([Trip { ..trip, steps }, trip])
}

test "the report agrees with the model on a long trip down the road" {
  leg: List<Step> = [:roll(12), :known_marker]
  first: List<Step> = [:calibrate(3), :toggle(0)]
  steps = first + List.filled(300, leg).flat_map(part => part) + [Step.doubtful_marker(-1, 4)]
  expect_the_models_report([Trip { start: 1_000_000_000, heading: :down, steps }])
}

fn range_of(from: Str, to: Str) -> List<Int> {
  millimeters_in(Span { start: millimeters(from), end: millimeters(to) })
}

fn millimeters_in(span: Span) -> List<Int> { List.filled_by(span.length(), at => span.start + at) }

// A length of line that's painted, and the bare road after it. These are near the patterns' sizes.
table Piece      | paint: Int | bare: Int {
  wide_dash      | 4          | 8
  close_dash     | 4          | 2
  before_a_miss  | 4          | 20
  short_dash     | 2          | 10
  solid          | 9          | 3
  speck          | 1          | 1
  before_a_break | 4          | 40
}

test "a line has the same stretches and gaps from either direction" (pieces: List<Piece>) {
  var out: List<Event> = [:assign(0, Assignment { line: 0 }), :marker(1)]
  var back: List<Event> = [:assign(0, Assignment { line: 0 })]
  for piece in pieces {
    out.extend([:open(0), :roll(i32(piece.paint)), :close(0), :roll(i32(piece.bare))])
  }

  for piece in pieces.reversed() {
    back.extend([:roll(i32(piece.bare)), :open(0), :roll(i32(piece.paint)), :close(0)])
  }

  back.push(:marker(1))

  up = report_on([Pass { heading: :up, calibration: 1_000_000, events: out }])
  down = report_on([Pass { heading: :down, calibration: 1_000_000, events: back }])
  section = each("Quantities", "Stretches", "Gaps", "Breaks")
  expect rows_under(up, section) == rows_under(down, section)
}

// A row of the stretches, and how many marks it has.
data Printed { pattern: Pattern?, from: Int, mark_count: Int }

fn Printed.explains(self, hole: Int) -> Bool {
  pattern = @pattern else return false
  (pattern.kind == :solid or @mark_count >= 2) and hole <= pattern.space + pattern.tolerance
}

test "each hole is a break, in order, unless it has a gap or a pattern explains it" (
  coats: List<(Shift, List<(Piece, Piece)>)>,
) {
  var passes = List<Pass>(), painted = Set<Int>()
  for (lead, pieces) in coats {
    var spans = List<Span>(), start = Int(lead)
    for (mark, hole) in pieces {
      spans.push(Span { start, end: start + mark.paint })
      start += mark.paint + hole.bare
    }

    passes.push(pass_over(:up, spans))
    painted.extend(spans.flat_map(span => millimeters_in(span)))
  }

  printed = report_on(passes)
  starts = painted.keys().filter(at => not painted.has(at - 1)).sorted()
  ends = painted.keys().map(at => at + 1).filter(at => not painted.has(at)).sorted()
  by_mark = rows_under(printed, "Stretches").flat_map(row => {
    from = millimeters(row[3])
    mark_count = starts.count(start => from <= start < millimeters(row[4]))
    pattern = drawing.known.first_where(known => known.name == row[2])
    List.filled(mark_count, Printed { pattern, from, mark_count })
  })

  gap_starts = rows_under(printed, "Gaps").map(row => millimeters(row[3]))
  var expected = List<(Int, Int)>()
  for at in 1..starts.size {
    (below, above, hole) = (by_mark[at - 1], by_mark[at], starts[at] - ends[at - 1])
    has_gap = gap_starts.any(start => ends[at - 1] <= start < starts[at])
    is_explained = if below != above {
      below.explains(hole) or above.explains(hole)
    } else if below.pattern is some(pattern) {
      pattern.kind == :solid or 2 * hole <= 3 * pattern.space
    } else {
      hole <= drawing.wide.paint + drawing.wide.space
    }

    if not has_gap and not is_explained { expected.push((ends[at - 1], starts[at])) }
  }

  expect rows_under(printed, "Breaks").map(row => (millimeters(row[2]), millimeters(row[3])))
    == expected
}

// The numbers here come from the whole range of each field.
test "any drive at all is reported, or refused for going too far" (
  heading: Heading,
  markers: [u32; 2],
  legs: List<(log.Calibration, i32, i16, ZeroOrOne?)>,
) {
  var events = List<Event>()
  for (calibration, pulses, setback, marker) in legs {
    events.extend([
      :calibrate(calibration),
      :assign(0, Assignment { line: 0, setback }),
      :open(0),
      :roll(pulses),
      :close(0),
    ])
    if marker is some(number) { events.push(:marker(number)) }
  }

  known = Map<u16, u32>.of_pairs([(0, markers[0]), (1, markers[1])])
  logged = road([Pass { heading, calibration: 1, events }], markers: known)
  _ = report_of([logged], drawing.known) catch survey.BadPass(bad) {
    expect bad.cause.fault == :too_far
    return
  }
}

// Returns the rows of the stretches, gaps and breaks that the sample patterns give.
fn findings(passes: [Pass]) -> List<Text> {
  printed = report_of([road(passes)])
  ["Stretches", "Gaps", "Breaks"].flat_map(
    section => rows_under(printed, section).map(row => "{section}: {row[2..].join(" ")}")
  )
}

test "a second coat of dashes is still dashes, however far out of step" {
  first = pass_over(:up, broken_from(0))
  expect findings([first, pass_over(:down, broken_from(2100))])
    == ["Stretches: broken 0.000 53.100 25.500 4.500"]
  expect findings([first, pass_over(:up, broken_from(200))])
    == ["Stretches: broken 0.000 51.200 16.000 14.000"]
  expect findings([first, pass_over(:down, broken_from(6000))])
    == ["Stretches: broken 0.000 57.000 30.000 0.000"]
}

test "a dash is a gap only if both coats missed it" {
  flawed = pass_over(:up, broken_from(0, missed: 2))
  expect findings([flawed, pass_over(:down, broken_from(200, missed: 2))])
    == ["Stretches: broken 0.000 51.200 12.800 11.200", "Gaps: broken 24.200 27.200 3.000"]
  expect findings([pass_over(:down, broken_from(2100)), flawed])
    == ["Stretches: broken 0.000 53.100 23.400 3.600"]
}

test "a dash that's touched up out of step is still a dash" {
  touch_up = pass_over(:down, [Span { start: 26_100, end: 29_100 }])
  expect findings([pass_over(:up, broken_from(0)), touch_up])
    == ["Stretches: broken 0.000 51.000 17.100 0.900"]
}

test "a solid line painted over dashes is solid" {
  solid = pass_over(:down, [Span { start: 24_000, end: 60_000 }])
  expect findings([pass_over(:up, broken_from(0)), solid])
    == ["Stretches: broken 0.000 15.000 6.000 0.000", "Stretches: solid 24.000 60.000 36.000 9.000"]
}

test "long marks that no pass shows to be dashes are solid" {
  marks = marks_at([0, 12_000, 24_000], 5100)
  expect findings([pass_over(:up, marks)]) == [
    "Stretches: solid 0.000 29.100 15.300 0.000",
    "Gaps: solid 5.100 12.000 6.900",
    "Gaps: solid 17.100 24.000 6.900",
  ]
}

test "dashes that are repainted after backing up are still dashes" {
  moves = going(:up, broken_from(0)) + going(:up, broken_from(2100))
  expect findings([pass_along(:up, moves)]) == ["Stretches: broken 0.000 53.100 25.500 4.500"]
}

test "dashes that are repainted in reverse are still dashes" {
  moves = going(:down, broken_from(21_000)) + going(:up, broken_from(20_700))
  expect findings([pass_along(:down, moves)]) == ["Stretches: broken 20.700 72.000 16.500 13.500"]
}

test "a pass that backs up for a run at each dash lays one coat" {
  passes =
    [0, 6000].map(start => pass_along(:up, with_run_ups(going(:up, broken_from(start)), 1500)))
  expect findings(passes) == ["Stretches: broken 0.000 57.000 30.000 0.000"]
}

test "a pass that repaints each dash before the next has no coat that shows them to be dashes" {
  expect findings([pass_over(:up, broken_from(0)[..2] + broken_from(2100)[..2])])
    == ["Stretches: solid 0.000 17.100 10.200 1.800", "Gaps: solid 5.100 12.000 6.900"]
}

test "dashes that are each laid against the way of the work are each a coat" {
  passes = [0, 6000].map(start => pass_along(:up, going(:up, broken_from(start)).reversed()))
  expect findings(passes[..1]) == ["Stretches: broken 0.000 51.000 15.000 0.000"]
  expect findings(passes) == ["Stretches: unrecognized 0.000 57.000 30.000 0.000"]
}

test "a dash in which the truck rolls back with its gun open is split among coats" {
  passes = [0, 2100].map(start => {
    rolled: List<(Int, Int)> = [(24_000, 25_500), (25_500, 25_490), (25_490, 27_000)]
    moves = going(:up, broken_from(start))
    pass_along(
      :up,
      moves[..2] + rolled.map(((from, to)) => (start + from, start + to)) + moves[3..],
    )
  })

  expect findings(passes[..1]) == ["Stretches: broken 0.000 51.000 15.000 0.020"]
  expect findings(passes) == [
    "Stretches: broken 0.000 17.100 10.200 1.800",
    "Stretches: solid 24.000 29.100 5.100 0.940",
    "Stretches: broken 36.000 53.100 10.200 1.800",
  ]
}

type Shift = Int where 0 <= it <= 40

// How far off a dash and the space after it are, in tolerances.
type Slip = Int where -1 <= it <= 1
data Dash { paint: Slip, space: Slip }

// A flawless run of dashes, which follows `lead` of bare road.
data Run { lead: Shift, first_two: [Dash; 2], others: List<Dash> }
data FlawlessCoat { heading: Heading, runs: List<Run> }

// Returns the dashes of each run.
fn FlawlessCoat.lay_out(self, pattern: Pattern) -> List<List<Span>> {
  var runs = List<List<Span>>(), start = 0
  for run in @runs {
    var dashes = List<Span>()
    start += run.lead
    for dash in run.first_two[..] + run.others {
      end = start + pattern.paint + dash.paint * pattern.tolerance
      dashes.push(Span { start, end })
      start = end + pattern.space + dash.space * pattern.tolerance
    }

    runs.push(dashes)
  }

  runs
}

fn FlawlessCoat.pass(self, pattern: Pattern) -> Pass {
  pass_over(@heading, @lay_out(pattern).flat_map(run => run))
}

test "flawless coats of one pattern are billed wholly as that pattern" (coats: List<FlawlessCoat>) {
  pattern = each(drawing.wide, drawing.close)
  printed = report_on(coats.map(coat => coat.pass(pattern)))
  expect rows_under(printed, "Quantities").filter(row => row[0] == "yellow").map(row => row[1])
    == if coats.all(coat => coat.runs.is_empty()) { [] } else { [pattern.name] }
}

test "nobody is sent to paint the spaces of a flawless coat" (coats: List<FlawlessCoat>) {
  pattern = each(drawing.wide, drawing.close)
  printed = report_on(coats.map(coat => coat.pass(pattern)))
  listed = rows_under(printed, "Gaps").map(row => (millimeters(row[3]), millimeters(row[4])))
  for run in coats.flat_map(coat => coat.lay_out(pattern)) {
    expect listed.all(((from, to)) => to <= run[0].start or run[run.size - 1].end <= from)
  }
}

// One coat, painted while moving `way`, with a run-up to each of its sprays.
data Stint { way: Heading, dashes: Run, then: List<Piece>, run_up: Shift }

// Every stint begins within the first two dashes of any other, so none continues another.
fn Stint.lay_out(self, pattern: Pattern) -> List<Span> {
  run = Run { ..@dashes, lead: @dashes.lead % pattern.cycle() }
  var spans = FlawlessCoat { heading: @way, runs: [run] }.lay_out(pattern)[0]
  for piece in @then {
    start = spans[spans.size - 1].end + piece.bare
    spans.push(Span { start, end: start + piece.paint })
  }

  spans
}

fn pass_of(stints: [Stint], heading: Heading, pattern: Pattern) -> Pass {
  moves =
    stints.flat_map(stint => with_run_ups(going(stint.way, stint.lay_out(pattern)), stint.run_up))
  pass_along(heading, moves)
}

test "a pass that repaints is reported as if each coat had its own pass, in any order" (
  ranked: List<(Stint, Shift)>,
  heading: Heading,
) {
  pattern = each(drawing.wide, drawing.close)
  together = report_on([pass_of(ranked.map(pair => pair.0), heading, pattern)])
  shuffled = ranked.sorted_by(pair => pair.1).map(pair => pair.0)
  apart = report_on(shuffled.map(stint => pass_over(stint.way, stint.lay_out(pattern))))
  for section in ["Quantities", "Stretches", "Gaps", "Breaks"] {
    expect rows_under(together, section) == rows_under(apart, section)
  }
}

test "flawless coats from one pass are billed as their pattern, with nothing to paint" (
  first: Stint,
  others: List<Stint>,
  heading: Heading,
) {
  pattern = each(drawing.wide, drawing.close)
  flawless = ([first] + others).map(stint => Stint { ..stint, then: [] })
  printed = report_on([pass_of(flawless, heading, pattern)])
  expect rows_under(printed, "Stretches").map(row => row[2]) == [pattern.name]
  expect rows_under(printed, "Gaps").is_empty() and rows_under(printed, "Breaks").is_empty()
}

test "a solid line is solid, whatever dashes are under it" (
  coats: List<FlawlessCoat>,
  start: Shift,
  extra: Shift,
) {
  pattern = each(drawing.wide, drawing.close)
  end = start + drawing.solid.paint + extra
  passes = coats.map(coat => coat.pass(pattern)) + [pass_over(:up, [Span { start, end }])]
  expect rows_under(report_on(passes), "Stretches")
    .any(row => row[2] == "solid" and millimeters(row[3]) <= start and end <= millimeters(row[4]))
}

type Length = Int where 1 <= it <= 8
type Tolerance = Int where 0 <= it <= 2
data Shape { paint: Length, space: Length, tolerance: Tolerance }

// A solid pattern, and each of the dashed ones that the program accepts beside those before it.
fn accepted_patterns(solid: Length, shapes: [Shape]) -> List<Pattern> {
  var text = "{samples.patterns.lines()[0]}\nsolid,solid,{solid},0,0,20\n"
  for number, shape in shapes {
    tolerance = min(shape.tolerance, min(shape.paint - 1, shape.space / 2))
    longer = "{text}p{number},dashed,{shape.paint},{shape.space},{tolerance},60\n"
    _ = patterns.parse(longer) catch _ { continue }
    text = longer
  }

  patterns.parse(text)
}

test "rules 6 and 8 hold of flawless coats, for any patterns that are accepted" (
  solid: Length,
  shapes: [Shape; 4],
  coats: List<(Heading, Run)>,
) {
  known = accepted_patterns(solid, shapes)
  pattern = known[each(1..known.size)]
  flawless = coats.map(((heading, run)) => FlawlessCoat { heading, runs: [run] })
  printed = report_on(flawless.map(coat => coat.pass(pattern)), known)
  expect rows_under(printed, "Stretches").all(row => row[2] == pattern.name)

  listed = rows_under(printed, "Gaps").map(row => (millimeters(row[3]), millimeters(row[4])))
  for run in flawless.flat_map(coat => coat.lay_out(pattern)) {
    expect listed.all(((from, to)) => to <= run[0].start or run[run.size - 1].end <= from)
  }
}

// Leaves out the dashes that are missed, but for any that it takes to keep a hole within max_gap.
fn without_missed(dashes: [Span], is_missed: [Bool], pattern: Pattern) -> List<Span> {
  var left = List<Span>()
  for at, dash in dashes {
    is_needed = left.last() is some(last)
      and dashes.get(at + 1) is some(next)
      and next.start - last.end > pattern.max_gap
    if is_needed or not is_missed[at] { left.push(dash) }
  }

  left
}

fn has_two_in_a_row(dashes: [Span], pattern: Pattern) -> Bool {
  for at in 1..dashes.size {
    errors = [
      dashes[at - 1].length() - pattern.paint,
      dashes[at].start - dashes[at - 1].end - pattern.space,
      dashes[at].length() - pattern.paint,
    ]
    if errors.all(error => error.abs() <= pattern.tolerance) { return true }
  }

  false
}

test "dashes within the tolerance keep their type when whole ones are missed" (
  solid: Length,
  shapes: [Shape; 2],
  heading: Heading,
  below: List<(Dash, Bool)>,
  pair: [Dash; 2],
  above: List<(Dash, Bool)>,
) {
  known = accepted_patterns(solid, shapes)
  pattern = known[each(1..known.size)]
  fates = below + pair.map(dash => (dash, false)) + above

  // A worn wheel puts everything off the same way.
  wear: Slip? = each(none, -1, 1)
  slips =
    fates.map(((dash, _)) => Dash { paint: wear else dash.paint, space: wear else dash.space })
  run = Run { lead: 0, first_two: [slips[0], slips[1]], others: slips[2..] }
  whole_line = FlawlessCoat { heading, runs: [run] }.lay_out(pattern)[0]
  dashes = without_missed(whole_line, fates.map(fate => fate.1), pattern)
  if known.any(other => other != pattern and has_two_in_a_row(dashes, other)) { return }

  printed = report_on([pass_over(heading, dashes)], known)
  expect rows_under(printed, "Stretches").map(row => row[2]) == [pattern.name]
}

type SolidLength = Int where 2 <= it <= 16

test "good dashes stay dashes under any coats that laid nothing long enough to be solid" (
  shortest_solid: SolidLength,
  run: Run,
  coats: List<(Heading, List<(Shift, Shift)>)>,
) {
  pattern = each(drawing.wide, drawing.close)
  good = FlawlessCoat { heading: :up, runs: [run] }
  var passes: List<Pass> = [good.pass(pattern)], other_paint = List<Span>()
  for (heading, pieces) in coats {
    var spans = List<Span>(), start = 0
    for (bare, painted) in pieces {
      start += 1 + bare % pattern.cycle()
      end = start + 1 + painted % (shortest_solid - 1)
      spans.push(Span { start, end })
      start = end
    }

    passes.push(pass_over(heading, spans))
    other_paint.extend(spans)
  }

  solid = Pattern { ..drawing.solid, paint: shortest_solid }
  printed = report_on(passes, [solid, pattern])
  dashes = good.lay_out(pattern)[0]
  expect dashes.all(dash => types_over(dash, printed, "Stretches") == [pattern.name])

  // Coats that together leave a solid mark in a space, clear of the dashes, do split the stretch.
  whole_run = Span { start: dashes[0].start, end: dashes[dashes.size - 1].end }
  has_solid_in_a_space = paint.merge(dashes + other_paint).any(
    mark => whole_run.holds(mark.span)
      and mark.span.length() >= shortest_solid
      and not dashes.any(dash => mark.span.holds(dash))
  )
  if has_solid_in_a_space { return }

  expect types_over(whole_run, printed, "Stretches") == [pattern.name]
  expect types_over(whole_run, printed, "Gaps").is_empty()
}

// The line type of each of a section's rows that has any part of the span.
fn types_over(span: Span, printed: Str, section: Str) -> List<Text> {
  rows_under(printed, section)
    .filter(row => millimeters(row[3]) < span.end and span.start < millimeters(row[4]))
    .map(row => row[2])
}
