// Reads the bytes of a log, as FORMAT.md lays them out.
must not panic

import crc
import unicode
import ./log {
  Assignment, Calibration, Color, Event, Gun, Heading, Job, Line, Log, Name, Pass, Road,
}

pub const magic = "STRIPES"
pub const version: u8 = 1
const checksum_size = 4

pub table Fault    | message: Str {
  not_a_log        | "this isn't a striping log"
  unknown_version  | "this version of the format is unknown"
  bad_checksum     | "the checksum is wrong, so the log is damaged or cut short"
  cut_short        | "a record ends too soon"
  unexpected_tag   | "this kind of record doesn't belong here"
  bad_name         | "a name is blank, isn't UTF-8 or has a control character"
  bad_color        | "the color is unknown"
  bad_heading      | "the heading is neither up nor down"
  zero_calibration | "a calibration is zero"
  bad_gun          | "a gun's number is above 15"
  repeated_road    | "two roads have the same name"
  repeated_line    | "two lines of a road have the same name"
  repeated_marker  | "two markers of a road have the same number"
}

// `offset` is where the record that's at fault begins in the file.
pub data Damage { offset: Size, fault: Fault }

pub fn Damage.message(self) -> Text { "byte {@offset}: {@fault.message}" }

// The part of a chunk that's still to be read. It ends where `bytes` does, and `bytes` starts where
// the file does, so that `at` and `record_start` are offsets in the file.
type Reader { bytes: [u8], at: Size, record_start: Size } where at <= bytes.size

fn Reader.damage(self, fault: Fault) -> Damage { Damage { offset: @record_start, fault } }

// Starts the next record and returns its tag, or returns none at the end of the chunk.
fn Reader.next_tag(edit self) -> u8? {
  tag = try @bytes.get(@at)
  @record_start = @at
  @at += 1
  tag
}

// Moves past some bytes, and returns the offset of the first.
fn Reader.skip(edit self, count: Size) -> Size {
  claim identical(@bytes, old @bytes)
  claim if succeeds { result + count == @at }

  if count > @bytes.size - @at { fail @damage(:cut_short) }
  @at += count
  @at - count
}

fn Reader.u8(edit self) -> u8 {
  start = @skip(1)
  @bytes[start]
}

fn Reader.u16(edit self) -> u16 {
  start = @skip(2)
  @bytes.load_le16(start)
}

fn Reader.u32(edit self) -> u32 {
  start = @skip(4)
  @bytes.load_le32(start)
}

fn Reader.chunk(edit self) -> Reader {
  start = @skip(@u32())
  Reader { bytes: @bytes[..@at], at: start, record_start: @record_start }
}

fn Reader.name(edit self) -> Name {
  start = @skip(@u8())
  text = @bytes[start..@at].utf8() else fail @damage(:bad_name)
  Name.of(text) else fail @damage(:bad_name)
}

fn Reader.gun(edit self) -> Gun { Gun.of(@u8()) else fail @damage(:bad_gun) }

fn Reader.calibration(edit self) -> Calibration {
  Calibration.of(@u32()) else fail @damage(:zero_calibration)
}

fn has_right_checksum(file: [u8]) -> Bool {
  end = file.size - checksum_size
  end >= 0 and file.le32(end) == crc.crc32(0, file[..end])
}

pub fn decode(file: [u8]) -> Log {
  // Nothing is read from a file whose checksum is wrong.
  claim if succeeds {
    file.size >= 4 and file.le32(file.size - 4) == crc.crc32(0, file[..file.size - 4])
  }

  if not file.starts_with(magic) { fail Damage { offset: 0, fault: :not_a_log } }
  if file.size < magic.size + 1 + checksum_size { fail Damage { offset: 0, fault: :cut_short } }
  if file[magic.size] != version { fail Damage { offset: magic.size, fault: :unknown_version } }
  end = file.size - checksum_size
  if not has_right_checksum(file) { fail Damage { offset: end, fault: :bad_checksum } }

  var reader = Reader { bytes: file[..end], at: magic.size + 1, record_start: 0 }
  var roads = List<Road>(), names = Set<Text>()
  while reader.next_tag() is some(tag) {
    if tag != 'R' { fail reader.damage(:unexpected_tag) }
    road = read_road(reader.chunk())
    if not names.add(unicode.name_key(road.name)) { fail reader.damage(:repeated_road) }
    roads.push(road)
  }

  Log { roads }
}

fn read_road(take reader: Reader) -> Road {
  var road = Road { name: reader.name(), markers: Map(), lines: [], jobs: [] }
  var line_names = Set<Text>()
  while reader.next_tag() is some(tag) {
    match tag {
      'M' => {
        number = reader.u16()
        if road.markers.has(number) { fail reader.damage(:repeated_marker) }
        road.markers[number] = reader.u32()
      }
      'L' => {
        color = Color.all.get(reader.u8()) else fail reader.damage(:bad_color)
        name = reader.name()
        if not line_names.add(unicode.name_key(name)) { fail reader.damage(:repeated_line) }
        road.lines.push(Line { name, color })
      }
      'J' => road.jobs.push(read_job(reader.chunk()))
      else => fail reader.damage(:unexpected_tag)
    }
  }

  road
}

fn read_job(take reader: Reader) -> Job {
  var job = Job { name: reader.name(), passes: [] }
  while reader.next_tag() is some(tag) {
    if tag != 'P' { fail reader.damage(:unexpected_tag) }
    job.passes.push(read_pass(reader.chunk()))
  }

  job
}

fn read_pass(take reader: Reader) -> Pass {
  heading = Heading.all.get(reader.u8()) else fail reader.damage(:bad_heading)
  var pass = Pass { heading, calibration: reader.calibration(), events: [] }
  while reader.next_tag() is some(tag) { pass.events.push(read_event(edit reader, tag)) }

  pass
}

fn read_event(edit reader: Reader, tag: u8) -> Event {
  match tag {
    'w' => :roll(i32.wrap(reader.u32()))
    'k' => :calibrate(reader.calibration())
    'm' => :marker(reader.u16())
    'a' => :assign(reader.gun(), Assignment { line: reader.u8(), setback: i16.wrap(reader.u16()) })
    'o' => :open(reader.gun())
    'c' => :close(reader.gun())
    else => fail reader.damage(:unexpected_tag)
  }
}
