// What a pass's events mean, written from FORMAT.md for claims to use. None of it runs, and it
// shares no code with wheel.stet, which is proved against it.
import ./log { Assignment, Event, Pass }

pub data Nozzle { assignment: Assignment?, is_open: Bool }

// The truck between two events. `nanometers` is how far it is ahead of where the pass began.
pub spec data State { nanometers: Int, calibration: Int, guns: List<Nozzle> }

pub spec fn State.after(self, event: Event) -> State {
  match event {
    :roll(pulses) => State { ..self, nanometers: @nanometers + pulses * @calibration }
    :calibrate(calibration) => State { ..self, calibration }
    :marker(_) => self
    :assign(gun, assignment) => @with_gun(gun, Nozzle { assignment, is_open: false })
    :open(gun) => @with_gun(gun, Nozzle { ..@gun(gun), is_open: true })
    :close(gun) => @with_gun(gun, Nozzle { ..@gun(gun), is_open: false })
  }
}

const unused = Nozzle { assignment: none, is_open: false }

spec fn State.gun(self, number: Int) -> Nozzle { @guns.get(number) else unused }

spec fn State.with_gun(self, number: Int, gun: Nozzle) -> State {
  if 0 <= number < @guns.size {
    State { ..self, guns: @guns.with_item_at(number, gun) }
  } else {
    self
  }
}

// The truck after the first `count` events of a pass.
pub spec fn state(pass: Pass, count: Int) -> State {
  claim result.guns.size == 16

  event = pass.events.get(count - 1) else return State {
    nanometers: 0,
    calibration: pass.calibration,
    guns: range_list(0, 16).map(_ => unused),
  }

  state(pass, count - 1).after(event)
}

// The nearest millimeter. A tie goes forward.
pub spec fn State.offset(self) -> Int { (@nanometers + 500_000).floor_div(1_000_000) }

pub spec fn State.allows(self, event: Event, line_count: Int) -> Bool {
  match event {
    :roll(_) => @after(event).nanometers.abs() <= 4_294_967_295 * 1_000_000
    :calibrate(_) | :marker(_) => true
    :assign(gun, assignment) => assignment.line < line_count and not @gun(gun).is_open
    :open(gun) => @gun(gun).assignment is not none and not @gun(gun).is_open
    :close(gun) => @gun(gun).is_open
  }
}

pub spec fn is_possible(pass: Pass, line_count: Int) -> Bool {
  every at, event in pass.events { state(pass, at).allows(event, line_count) }
}

// A millimeter of a line, ahead of where the pass began. If there's a `setback`, only the guns that
// have it count, so that a claim can tell a setback from a distance that the wheel measured.
pub spec data Spot { line: Int, millimeter: Int, setback: Int? }

// A gun like this goes over the spot as the truck moves between two offsets, either way.
pub spec fn Spot.is_under(self, line: Int, setback: Int, from: Int, to: Int) -> Bool {
  @line == line
    and (@setback is none or @setback == setback)
    and min(from, to) <= @millimeter + setback < max(from, to)
}

pub spec fn Nozzle.sweeps(self, from: Int, to: Int, spot: Spot) -> Bool {
  @is_open and @assignment is some(gun) and spot.is_under(gun.line, gun.setback, from, to)
}

// How often an open gun went over a spot, in the first `count` events.
pub spec fn layers(pass: Pass, count: Int, spot: Spot) -> Int {
  if count <= 0 { return 0 }

  before = state(pass, count - 1)
  layers(pass, count - 1, spot)
    + before.guns.count(gun => gun.sweeps(before.offset(), state(pass, count).offset(), spot))
}

// The number and the offset of each marker in the first `count` events.
pub spec fn sightings(pass: Pass, count: Int) -> [(u16, Int)] {
  event = pass.events.get(count - 1) else return []
  sightings(pass, count - 1)
    + if event is :marker(number) { [(number, state(pass, count).offset())] } else { [] }
}
