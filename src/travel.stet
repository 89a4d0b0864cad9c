// What a pass's events mean, written from FORMAT.md for claims to use. None of it runs, and it
// shares no code with wheel.stet, which is proved against it.
import ./log { Assignment, Event, Pass }

pub data Nozzle { assignment: Assignment?, is_open: Bool }

// The truck between two events. `nanometers` is how far it is ahead of where the pass began.
pub spec data State { nanometers: Int, calibration: Int, guns: List<Nozzle> }

pub spec fn State.after(self, event: Event) -> State {
  match event {
    :roll(pulses) => State { ..self, nanometers: @nanometers + pulses * @calibration }
    :calibrate(calibration) => State { ..self, calibration }
    :marker(_) => self
    :assign(gun, assignment) => @with_gun(gun, Nozzle { assignment, is_open: false })
    :open(gun) => @with_gun(gun, Nozzle { ..@gun(gun), is_open: true })
    :close(gun) => @with_gun(gun, Nozzle { ..@gun(gun), is_open: false })
  }
}

const unused = Nozzle { assignment: none, is_open: false }

spec fn State.gun(self, number: Int) -> Nozzle { @guns.get(number) else unused }

spec fn State.with_gun(self, number: Int, gun: Nozzle) -> State {
  if 0 <= number < @guns.size {
    State { ..self, guns: @guns.with_item_at(number, gun) }
  } else {
    self
  }
}

// The truck after the first `count` events of a pass.
pub spec fn state(pass: Pass, count: Int) -> State {
  claim result.guns.size == 16

  event = pass.events.get(count - 1) else return State {
    nanometers: 0,
    calibration: pass.calibration,
    guns: range_list(0, 16).map(_ => unused),
  }

  state(pass, count - 1).after(event)
}

// The nearest millimeter. A tie goes forward.
pub spec fn State.offset(self) -> Int { (@nanometers + 500_000).floor_div(1_000_000) }

pub spec fn State.allows(self, event: Event, line_count: Int) -> Bool {
  match event {
    :roll(_) => @after(event).nanometers.abs() <= 4_294_967_295 * 1_000_000
    :calibrate(_) | :marker(_) => true
    :assign(gun, assignment) => assignment.line < line_count and not @gun(gun).is_open
    :open(gun) => @gun(gun).assignment is not none and not @gun(gun).is_open
    :close(gun) => @gun(gun).is_open
  }
}

pub spec fn is_possible(pass: Pass, line_count: Int) -> Bool {
  every at, event in pass.events { state(pass, at).allows(event, line_count) }
}

// The gun sprays this millimeter of this line as the truck moves between two offsets, either way.
pub spec fn Nozzle.sweeps(self, from: Int, to: Int, line: Int, millimeter: Int) -> Bool {
  @is_open
    and @assignment is some(assigned)
    and assigned.line == line
    and min(from, to) <= millimeter + assigned.setback < max(from, to)
}

// How often an open gun went over a millimeter of a line, in the first `count` events.
pub spec fn coats(pass: Pass, count: Int, line: Int, millimeter: Int) -> Int {
  if count <= 0 { return 0 }

  before = state(pass, count - 1)
  coats(pass, count - 1, line, millimeter) + before.guns.count(
    gun => gun.sweeps(before.offset(), state(pass, count).offset(), line, millimeter)
  )
}

// The number and the offset of each marker in the first `count` events.
pub spec fn sightings(pass: Pass, count: Int) -> [(u16, Int)] {
  event = pass.events.get(count - 1) else return []
  sightings(pass, count - 1)
    + if event is :marker(number) { [(number, state(pass, count).offset())] } else { [] }
}
