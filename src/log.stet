// What a truck's log holds. FORMAT.md says what each part means.

pub type Name = Text where 1 <= it.size <= 255 and is_printable(it)

fn is_printable(name: Str) -> Bool {
  not name.is_blank() and not name.chars.any(character => character.is_unsafe_to_print())
}

pub data Log { roads: List<Road> }

// `markers` gives each known marker's position, in millimeters, by its number.
pub data Road { name: Name, markers: Map<u16, u32>, lines: List<Line>, jobs: List<Job> }

// A color belongs to the line and not to a gun, so a stretch can't be billed once in each color.
pub data Line { name: Name, color: Color }

pub type Color = white | yellow | red | blue

pub data Job { name: Name, passes: List<Pass> }
pub data Pass { heading: Heading, calibration: Calibration, events: List<Event> }

// `sign` is the way that positions change as the truck drives forward.
pub table Heading | sign: Int {
  up              | 1
  down            | -1
}

// Nanometers for each wheel pulse.
pub type Calibration = u32 where it > 0

pub const gun_count = 16

pub type Gun = u8 where it < gun_count

// `line` is an index into the road's lines, and `setback` is in millimeters.
pub data Assignment { line: u8, setback: i16 = 0 }

pub type Event =
  | roll(pulses: i32)
  | calibrate(Calibration)
  | marker(number: u16)
  | assign(Gun, Assignment)
  | open(Gun)
  | close(Gun)
