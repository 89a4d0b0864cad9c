// Follows a pass by its wheel alone. Positions here are millimeters ahead of where the pass began,
// and say nothing yet about where that is on the road.
part proofs/wheel

import ./log { Assignment, Calibration, Event, Gun, Pass, gun_count }
import ./paint { Span }
import ./travel { Nozzle, Spot, State }

const nanometers_per_mm = 1_000_000
const longest_road_mm = 4_294_967_295
const farthest_nanometers = longest_road_mm * nanometers_per_mm

pub type Offset = Int where -longest_road_mm <= it <= longest_road_mm
type Nanometers = Int where -farthest_nanometers <= it <= farthest_nanometers

// The part of a pass between changes of direction. A pass begins as if it were going forward. It
// has fewer turns than bytes, which a u32 counts.
pub data Leg { turns_before: u32 = 0 }

pub fn Leg.is_backing(self) -> Bool { @turns_before % 2 == 1 }

// Where the truck went while a gun painted a line, without closing or changing direction. The paint
// is `setback` behind that. The two are kept apart because only the span is measured by the wheel.
pub data Stroke { line: u8, setback: i16, span: Span, leg: Leg }

pub data Sighting { marker: u16, offset: Offset }
pub data Track { strokes: List<Stroke> = [], sightings: List<Sighting> = [] }

// How many of the strokes painted a spot.
pub spec fn layers_in(strokes: [Stroke], spot: Spot) -> Int {
  strokes.count(
    stroke => spot.is_under(stroke.line, stroke.setback, stroke.span.start, stroke.span.end)
  )
}

spec fn Track.seen(self) -> [(u16, Int)] {
  @sightings.map(sighting => (sighting.marker, Int(sighting.offset)))
}

// Each marker is where the truck was, and each millimeter has a stroke for every time that an open
// gun went over it, with that gun's setback.
pub spec fn Track.follows(self, pass: Pass) -> Bool {
  @seen() == travel.sightings(pass, pass.events.size) and every spot: Spot {
    layers_in(@strokes, spot) == travel.layers(pass, pass.events.size, spot)
  }
}

pub table Fault       | message: Str {
  too_far             | "the truck goes farther than the longest road"
  unknown_line        | "a gun is assigned to a line that the road doesn't have"
  assigned_while_open | "a gun is assigned while it's open"
  not_assigned        | "a gun opens before it's assigned"
  already_open        | "a gun opens while it's open"
  already_closed      | "a gun closes while it's closed"
}

// `event` counts from 1.
pub data BadEvent { event: Int, fault: Fault }

// The distance is kept exactly, and only rounded as it's read, so that rounding can't build up.
type Odometer { calibration: Calibration, nanometers: Nanometers = 0 }

fn Odometer.roll(edit self, pulses: i32) {
  // The calibration only applies to the new pulses.
  claim if succeeds {
    @nanometers == old @nanometers + Int(pulses) * Int(old @calibration)
  }

  claim fails
    == ((old @nanometers + Int(pulses) * Int(old @calibration)).abs() > farthest_nanometers)

  exact = i128(@nanometers) + i128(pulses) * i128(@calibration)
  @nanometers = Nanometers.of(exact) else fail Fault.too_far
}

fn Odometer.offset(self) -> Offset {
  claim (result * nanometers_per_mm - @nanometers).abs() <= nanometers_per_mm / 2

  (@nanometers + nanometers_per_mm / 2).floor_div(nanometers_per_mm)
}

type GunState = unassigned | closed(Assignment) | open(Assignment, since: Offset)

type Truck {
  odometer: Odometer,
  line_count: Size,
  guns: [GunState; gun_count] = [:unassigned; gun_count],
  leg: Leg = Leg {},
  track: Track = Track {},
}

// Records what an open gun has sprayed so far, and starts its next stroke here.
fn Truck.end_stroke(edit self, gun: Gun) {
  claim every spot: Spot { @layers(spot) == (old self).layers(spot) }

  :open(assignment, since) = @guns[gun] else return
  here = @odometer.offset()
  @guns[gun] = :open(assignment, since: here)
  if Span.between(since, here) is some(span) {
    @track.strokes.push(Stroke {
      line: assignment.line,
      setback: assignment.setback,
      span,
      leg: @leg,
    })
  }
}

fn Truck.end_strokes(edit self) {
  claim every spot: Spot { @layers(spot) == (old self).layers(spot) }

  claim every gun in 0..gun_count { @guns[gun] == (old @guns)[gun].restarted(@odometer.offset()) }
  claim @state() == (old self).state()
  claim @track.sightings == old @track.sightings

  for gun in 0..gun_count {
    invariant every spot: Spot { @layers(spot) == (old self).layers(spot) }

    @end_stroke(u8(gun))
  }
}

fn Truck.roll(edit self, pulses: i32) {
  proved require @has_not_turned()
  claim succeeds == (old self).state().allows(:roll(pulses), @line_count)
  claim if succeeds { @comes_after(old self, :roll(pulses)) }

  // An open gun that turns back paints over its own paint, which makes a second stroke.
  if pulses != 0 and (pulses < 0) != @leg.is_backing() {
    @end_strokes()
    @leg.turns_before += 1
  }

  spec from = @here()
  @odometer.roll(pulses)
  prove every spot: Spot {
    unfinished(@guns[..], @here(), spot)
      == unfinished(@guns[..], from, spot)
        + @state().guns.count(gun => gun.sweeps(from, @here(), spot))
  } by {
    strokes_grow(@guns[..], from, @here(), spot)
  }
}

fn Truck.apply(edit self, event: Event) {
  proved require @has_not_turned()
  claim succeeds == (old self).state().allows(event, @line_count)
  claim if succeeds { @comes_after(old self, event) }

  match event {
    :roll(pulses) => @roll(pulses)
    :calibrate(calibration) => @odometer.calibration = calibration
    :marker(marker) => @track.sightings.push(Sighting { marker, offset: @odometer.offset() })
    :assign(gun, assignment) => {
      if assignment.line >= @line_count { fail Fault.unknown_line }
      if @guns[gun] is :open(_, _) { fail Fault.assigned_while_open }
      @guns[gun] = :closed(assignment)
    }
    :open(gun) => match @guns[gun] {
      :unassigned => fail Fault.not_assigned
      :open(_, _) => fail Fault.already_open
      :closed(assignment) => @guns[gun] = :open(assignment, since: @odometer.offset())
    }
    :close(gun) => {
      :open(assignment, _) = @guns[gun] else fail Fault.already_closed
      @end_stroke(gun)
      @guns[gun] = :closed(assignment)
    }
  }
}

// Follows a pass on a road that has `line_count` lines.
pub fn follow(pass: Pass, line_count: Size) -> Track {
  // A pass is refused exactly when it has an event that no truck could log.
  claim succeeds == travel.is_possible(pass, line_count)
  claim if succeeds { result.follows(pass) }

  var truck = Truck { odometer: Odometer { calibration: pass.calibration }, line_count }
  for at, event in pass.events {
    invariant truck.state() == travel.state(pass, at)
      and truck.has_not_turned()
      and truck.line_count == line_count

    invariant every spot: Spot { truck.layers(spot) == travel.layers(pass, at, spot) }

    spec before = truck
    truck.apply(event) catch fault { fail BadEvent { event: at + 1, fault } }
    prove before.here() == travel.state(pass, at).offset()
    prove truck.here() == travel.state(pass, at + 1).offset()
  }

  truck.end_strokes()
  prove every spot: Spot { unfinished(truck.guns[..], truck.here(), spot) == 0 }

  truck.track
}
