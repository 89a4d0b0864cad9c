// Compares the printed report with a model: a truck that moves one pulse at a time along a road
// which counts the layers on each millimeter. The model is written from FORMAT.md and NOTES.md.
import ./log { Assignment, Event, Heading, Job, Line, Pass }
import ./paint { Span, meters }
import ./road_paint
import ./survey
import ./test_helpers/drawing
import ./test_helpers/fixtures { center, edge, millimeters_in, road_with_jobs }
import ./test_helpers/printout { millimeters, report_of, rows_under }

type Pulses = i32 where -12 <= it <= 12
type PulseMillimeters = Int where 1 <= it <= 3
type PulseQuarters = Int where 1 <= it <= 11  // These often leave the wheel on a half millimeter.
type PulseNanometers = Int where 300_001 <= it <= 2_718_281
type Setback = i16 where -3 <= it <= 3
type ZeroOrOne = u8 where it <= 1

// A marker can't lie before the road's zero point, so trips start far from it.
type Start = Int where 1_000_000_000 <= it <= 1_000_000_030

// How far a marker is from where the wheel says: a little, or about as much as is allowed.
type Drift = Int where -6 <= it <= 6
type DriftMeters = Int where -1 <= it <= 1

type Step =
  | roll(Pulses)
  | stripe(gun: ZeroOrOne, pulses: Pulses)
  | toggle(gun: ZeroOrOne)
  | calibrate(PulseMillimeters)
  | calibrate_in_quarters(PulseQuarters)
  | calibrate_finely(PulseNanometers)
  | move_gun(gun: ZeroOrOne, line: ZeroOrOne, setback: Setback)
  | known_marker
  | drifted_marker(Drift)
  | doubtful_marker(DriftMeters, Drift)
  | unknown_marker

data Trip { start: Start, heading: Heading, steps: List<Step> }

// What's really on the road. `layers` is by line and millimeter, and `coats` has each coat in turn.
data World {
  layers: Map<(u8, Int), Int> = Map(),
  coats: List<Laid> = [],
  markers: Map<u16, u32> = Map(),
  set_aside: List<Text> = [],
}

// The millimeters that a leg or a coat painted on a line. `way` is 1 up the road, and -1 down it.
data Laid { line: u8, way: Int, millimeters: List<Int> }

// A millimeter of travel with a gun open, and a known marker, each where the wheel put the truck.
data Dab { gun: Assignment, from: Int, to: Int, leg: Size }
data Seen { by_wheel: Int, on_road: Int }

// `position` is the wheel's nearest millimeter, and the truck is `leftover` nanometers ahead of it.
// `legs` has 1 for each leg that it drove forward, and -1 for each that it backed.
data ModelTruck {
  position: Int,
  facing: Int,
  leftover: Int = 0,
  pulse: Int = 1_000_000,
  guns: [Assignment; 2] = [Assignment { line: 0 }, Assignment { line: 1 }],
  is_open: [Bool; 2] = [false, false],
  legs: List<Int> = [],
  painted: List<Dab> = [],
  seen: List<Seen> = [],
  events: List<Event> = [:assign(0, Assignment { line: 0 }), :assign(1, Assignment { line: 1 })],
}

fn ModelTruck.roll(edit self, pulses: Pulses) {
  @events.push(:roll(pulses))
  way = Int(pulses).sign()
  if way != 0 and @legs.last() != way { @legs.push(way) }
  for _ in 0..Int(pulses).abs() {
    @leftover += way * @pulse
    while not (-500_000 <= @leftover < 500_000) {
      @leftover -= way * 1_000_000
      @go_to(@position + @facing * way)
    }
  }
}

fn ModelTruck.go_to(edit self, next: Int) {
  for number, gun in @guns {
    if @is_open[number] {
      @painted.push(Dab { gun, from: @position, to: next, leg: @legs.size - 1 })
    }
  }

  @position = next
}

fn ModelTruck.calibrate(edit self, nanometers: Int) {
  @pulse = nanometers
  @events.push(:calibrate(u32(nanometers)))
}

fn ModelTruck.set_gun(edit self, gun: ZeroOrOne, is_open: Bool) {
  if @is_open[gun] != is_open {
    @events.push(if is_open { :open(gun) } else { :close(gun) })
  }

  @is_open[gun] = is_open
}

// Returns the markers to measure from, rearmost first, or none if the pass has to be set aside.
fn ModelTruck.trusted_markers(self) -> List<Seen>? {
  ordered = @seen.sorted_by(marker => @facing * marker.by_wheel)
  var trusted: List<Seen> = [try ordered.first()]
  for marker in ordered[1..] {
    last = trusted[trusted.size - 1]
    by_wheel = @facing * (marker.by_wheel - last.by_wheel)
    on_road = @facing * (marker.on_road - last.on_road)
    if 50 * ((by_wheel - on_road).abs() - 1000) > by_wheel { return none }
    if by_wheel > 0 and on_road > 0 { trusted.push(marker) }
  }

  trusted
}

fn ModelTruck.on_road(self, trusted: [Seen], by_wheel: Int) -> Int {
  behind = trusted.last_where(marker => @facing * marker.by_wheel < @facing * by_wheel)
  ahead = trusted.first_where(marker => @facing * marker.by_wheel >= @facing * by_wheel)
  (some(from), some(to)) = (behind, ahead) else {
    nearest = behind else trusted[0]
    return nearest.on_road + by_wheel - nearest.by_wheel
  }

  // Of the two millimeters beside the exact distance, take the nearer, or else the even one.
  whole = (to.by_wheel - from.by_wheel).abs()
  scaled = (to.on_road - from.on_road).abs() * (by_wheel - from.by_wheel).abs()
  choices = [scaled / whole, scaled / whole + 1].sorted_by(
    gone => ((gone * whole - scaled).abs(), gone % 2)
  )
  from.on_road + @facing * choices[0]
}

fn World.pass_marker(edit self, edit truck: ModelTruck, drift: Int) {
  on_road = truck.position + drift
  number = u16(1 + (@markers.values().find(u32(on_road)) else @markers.size))
  @markers[number] = u32(on_road)
  truck.events.push(:marker(number))
  truck.seen.push(Seen { by_wheel: truck.position, on_road })
}

fn World.add_paint(edit self, truck: ModelTruck) {
  trusted = truck.trusted_markers() else {
    reason = if truck.seen.is_empty() {
      "no known road marker"
    } else {
      "its markers disagree with its wheel or heading"
    }

    @set_aside.push("{reason} {meters(truck.painted.size)}")
    return
  }

  var by_leg = Map<(u8, Int), List<Int>>()
  for dab in truck.painted {
    (from, to) = (truck.on_road(trusted, dab.from), truck.on_road(trusted, dab.to))
    for at in min(from, to)..max(from, to) {
      millimeter = at - truck.facing * dab.gun.setback
      @layers.increment((dab.gun.line, millimeter))
      by_leg.get_or_insert((dab.gun.line, dab.leg), []).push(millimeter)
    }
  }

  var coats = List<Laid>()
  for (line, leg), painted in by_leg {
    way = truck.facing * truck.legs[leg]
    if coats.find_last_where(coat => coat.line == line) is some(latest)
        and coats[latest].way == way
        and painted.all(at => coats[latest].millimeters.all(earlier => way * at > way * earlier)) {
      coats[latest].millimeters.extend(painted)
    } else {
      coats.push(Laid { line, way, millimeters: painted })
    }
  }

  @coats.append(coats)
}

// Makes a trip, and returns what the truck logged.
fn World.drive(edit self, trip: Trip) -> Pass {
  var truck = ModelTruck { position: trip.start, facing: if trip.heading == :up { 1 } else { -1 } }
  for step in trip.steps {
    match step {
      :roll(pulses) => truck.roll(pulses)
      :stripe(gun, pulses) => {
        truck.set_gun(gun, true)
        truck.roll(pulses)
        truck.set_gun(gun, false)
      }
      :toggle(gun) => truck.set_gun(gun, not truck.is_open[gun])
      :calibrate(pulse) => truck.calibrate(pulse * 1_000_000)
      :calibrate_in_quarters(pulse) => truck.calibrate(pulse * 250_000)
      :calibrate_finely(pulse) => truck.calibrate(pulse)
      :move_gun(gun, line, setback) => {
        truck.set_gun(gun, false)
        truck.guns[gun] = Assignment { line, setback }
        truck.events.push(:assign(gun, truck.guns[gun]))
      }
      :known_marker => @pass_marker(edit truck, 0)
      :drifted_marker(drift) => @pass_marker(edit truck, drift)
      :doubtful_marker(far, drift) => @pass_marker(edit truck, far * 1000 + drift)
      :unknown_marker => truck.events.push(:marker(0))
    }
  }

  @add_paint(truck)
  Pass { heading: trip.heading, calibration: 1_000_000, events: truck.events }
}

const lines: List<Line> = [edge, center]

fn expect_the_models_report(trips: [Trip]) {
  var world = World {}, passes = List<Pass>()
  for trip in trips { passes.push(world.drive(trip)) }
  jobs = passes.map(pass => Job { name: "job", passes: [pass] })
  logged = road_with_jobs(jobs, lines: lines, markers: world.markers)
  printed = report_of([logged], drawing.known)

  billed = world.layers.size
  sprayed = world.layers.values().sum()
  expect printed.contains(
    " {meters(billed)} billed + {meters(sprayed - billed)} repeated = {meters(sprayed)} sprayed\n"
  )

  for number, line in lines {
    layers = world.layers.filter_map(((on, _), count) => if on == number { count } else { none })
    rows = rows_under(printed, "Quantities").filter(row => row[0] == line.color.name)
    expect rows.sum(row => millimeters(row[2])) == layers.size
    expect rows.sum(row => millimeters(row[3])) == layers.sum() - layers.size

    for row in rows_under(printed, "Stretches").filter(row => row[0] == line.name) {
      inside = range_of(row[3], row[4]).filter_map(at => world.layers.get((u8(number), at)))
      expect millimeters(row[5]) == inside.size
        and millimeters(row[6]) == inside.sum() - inside.size
    }

    for row in rows_under(printed, "Gaps").filter(row => row[0] == line.name) {
      expect not range_of(row[3], row[4]).any(at => world.layers.has((u8(number), at)))
    }

    for row in rows_under(printed, "Breaks").filter(row => row[0] == line.name) {
      expect not range_of(row[2], row[3]).any(at => world.layers.has((u8(number), at)))
    }
  }

  expect rows_under(printed, "Passes not placed").map(row => row[3..].join(" ")) == world.set_aside

  surveyed = survey.survey(log.Log { roads: [logged] })[0]
  for number, coats in road_paint.coats_by_line(surveyed) {
    expect coats.map(coat => coat.flat_map(span => millimeters_in(span)).sorted())
      == world.coats.filter(coat => coat.line == number).map(coat => coat.millimeters.sorted())
  }
}

test "the report agrees with a count of each millimeter's layers" (trips: List<Trip>) {
  expect_the_models_report(trips)
}

test "the report rounds as the model does, on trips that all paint at an uneven pulse" (
  trips: List<(Trip, PulseQuarters, PulseNanometers)>,
) {
  is_fine = each(false, true)
  expect_the_models_report(trips.map(((trip, quarters, nanometers)) => {
    uneven: Step = if is_fine {
      :calibrate_finely(nanometers)
    } else {
      :calibrate_in_quarters(quarters)
    }

    Trip { ..trip, steps: [uneven, :toggle(0)] + trip.steps + [Step.known_marker] }
  }))
}

test "the report scales as the model does, on trips that paint from marker to marker" (
  trip: Trip,
  legs: List<(Pulses, DriftMeters?, Drift)>,
) {
  var steps: List<Step> = [:toggle(0), :known_marker]
  for (pulses, far, drift) in legs {
    steps.extend([:roll(pulses), :doubtful_marker(far else 0, drift)])
  }

  expect_the_models_report([trip, Trip { ..trip, steps: trip.steps + steps }])
}

test "a pass has the model's coats, on trips that keep turning back and coming on again" (
  trip: Trip,
  turns: List<(Step, Pulses, Drift, Pulses)>,
) {
  var steps: List<Step> = [:known_marker]
  for (other, away, drift, painted) in turns {
    steps.extend([other, :roll(away), :roll(-away), :roll(i32(drift)), :stripe(0, painted)])
  }

  expect_the_models_report([Trip { ..trip, steps }, trip])
}

test "the report agrees with the model on a long trip down the road" {
  leg: List<Step> = [:roll(12), :known_marker]
  first: List<Step> = [:calibrate(3), :toggle(0)]
  steps = first + List.filled(300, leg).flat_map(part => part) + [Step.doubtful_marker(-1, 4)]
  expect_the_models_report([Trip { start: 1_000_000_000, heading: :down, steps }])
}

fn range_of(from: Str, to: Str) -> List<Int> {
  millimeters_in(Span { start: millimeters(from), end: millimeters(to) })
}
