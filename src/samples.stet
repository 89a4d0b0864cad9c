// Made-up logs and patterns to try the command on. The logs are laid out here in meters.
import ./log { Assignment, Calibration, Event, Gun, Heading, Job, Line, Log, Pass, Road }

pub const patterns = """
  name,kind,paint_mm,space_mm,tolerance_mm,max_gap_mm
  solid,solid,5000,0,50,20000
  broken,dashed,3000,9000,150,40000
  dotted,dashed,600,1800,100,10000

  """

// What was ordered of the shift. The south edge stops for a junction.
pub const plan = """
  road,line,type,from_m,to_m
  Route 9,north edge,solid,1000,1600
  Route 9,center,solid,1000,1201
  Route 9,center,broken,1201,1600
  Route 9,south edge,solid,1000,1270
  Route 9,south edge,solid,1320,1600

  """

// A marker's position has to fit in a u32 of millimeters.
pub type Kilometers = Int where 1 <= it <= 4294

const nanometers_per_meter = 1_000_000_000
const coarse_wheel = 10_000_000
const fine_wheel = 8_000_000

// Something that happens when the truck is at a position.
data Cue { at: Int, event: Event }

fn cue(at: Int, event: Event) -> List<Cue> { [Cue { at, event }] }

fn stripe(gun: Gun, from: Int, to: Int) -> List<Cue> {
  cue(from, :open(gun)) + cue(to, :close(gun))
}

// Dashes of 3 m that begin every 12 m, going from `from` toward `to`.
fn dashes(gun: Gun, from: Int, to: Int) -> List<Cue> {
  sign = (to - from).sign()
  var cues = List<Cue>()
  for gone in 0..(to - from).abs() by 12 {
    cues.append(stripe(gun, from + sign * gone, from + sign * (gone + 3)))
  }

  cues
}

// Puts cues in the order in which a truck meets them if it never backs up.
fn forward(heading: Heading, parts: [List<Cue>]) -> List<Cue> {
  parts.flat_map(part => part).sorted_by(next => heading.sign * next.at)
}

// Logs a truck that goes to each cue in turn. Gun 0 paints the first of `lines`, and so on.
fn drive(heading: Heading, lines: [u8], cues: [Cue]) -> Pass {
  var events = List<Event>()
  for gun, line in lines { events.push(:assign(u8(gun), Assignment { line })) }

  var here = cues[0].at, calibration: Calibration = coarse_wheel
  for next in cues {
    pulses = heading.sign * (next.at - here) * nanometers_per_meter / calibration
    if pulses != 0 { events.push(:roll(i32(pulses))) }
    if next.event is :calibrate(changed) { calibration = changed }
    events.push(next.event)
    here = next.at
  }

  Pass { heading, calibration: coarse_wheel, events }
}

const north_edge = 0
const center = 1
const south_edge = 2

fn two_lane_lines() -> List<Line> {
  [
    Line { name: "north edge", color: :white },
    Line { name: "center", color: :yellow },
    Line { name: "south edge", color: :white },
  ]
}

// Two days on 600 m of road, with one of each thing that the report has to allow for.
pub fn shift() -> Log {
  // The edge gun clogs twice, the center gun misses two dashes, and the wheel is changed halfway.
  outward = drive(:up, [north_edge, center], forward(:up, [
    cue(1000, :marker(10)),
    stripe(0, 1000, 1120),
    stripe(0, 1126, 1440),
    stripe(0, 1444, 1600),
    stripe(1, 1000, 1201),
    dashes(1, 1210, 1393),
    dashes(1, 1426, 1597),
    cue(1300, :calibrate(fine_wheel)),
    cue(1600, :marker(12)),
  ]))

  // The driver backs up 20 m to restart the line, and later leaves a junction bare.
  homeward = drive(
    :down,
    [south_edge],
    stripe(0, 1600, 1450) + stripe(0, 1470, 1320) + cue(1300, :marker(11)) + stripe(0, 1270, 1000),
  )

  // One clog is patched from the other direction, and 100 m of the center line gets a second coat.
  patching = drive(:down, [north_edge, center], forward(:down, [
    cue(1300, :marker(11)),
    stripe(0, 1130, 1115),
    stripe(1, 1200, 1100),
  ]))

  lost = drive(:up, [center], cue(0, :marker(99)) + dashes(0, 10, 130))

  road = Road {
    name: "Route 9",
    markers: Map.of_pairs([(10, 1_000_000), (11, 1_300_000), (12, 1_600_000)]),
    lines: two_lane_lines(),
    jobs: [
      Job { name: "Monday", passes: [outward, homeward] },
      Job { name: "Tuesday", passes: [patching, lost] },
    ],
  }

  Log { roads: [road] }
}

// A flawless job with a marker at each kilometer. The center line is painted in both directions.
pub fn highway(kilometers: Kilometers) -> Log {
  end = kilometers * 1000
  last_dash_end = (end - 3) / 12 * 12 + 3
  sightings = List.filled_by(kilometers + 1, km => Cue { at: km * 1000, event: :marker(u16(km)) })
  outward = forward(:up, [sightings, stripe(0, 0, end), dashes(1, 0, last_dash_end)])
  homeward = forward(:down, [sightings, stripe(0, end, 0), dashes(1, last_dash_end, 0)])
  passes = [drive(:up, [north_edge, center], outward), drive(:down, [south_edge, center], homeward)]
  road = Road {
    name: "Highway 1",
    markers: Map.of_pairs(List.filled_by(kilometers + 1, km => (u16(km), u32(km * 1_000_000)))),
    lines: two_lane_lines(),
    jobs: [Job { name: "Restriping", passes }],
  }

  Log { roads: [road] }
}
