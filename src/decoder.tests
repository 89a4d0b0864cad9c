// The files here are put together by hand from FORMAT.md.

fn chunk(tag: Str, body: [u8]) -> List<u8> { concat([tag, u32(body.size).le_bytes(), body]) }

fn sealed(roads: [u8]) -> List<u8> {
  var file = concat(["STRIPES", [1], roads])
  file.put_le32(crc.crc32(0, file))
  file
}

fn road(records: [u8]) -> List<u8> { chunk("R", concat([[2], "A7", records])) }
fn job(records: [u8]) -> List<u8> { chunk("J", concat([[3], "Mon", records])) }
fn file_with_pass(body: [u8]) -> List<u8> { sealed(road(job(chunk("P", body)))) }
fn file_with_events(events: [u8]) -> List<u8> { file_with_pass(concat([[0, 1, 0, 0, 0], events])) }

fn roads_with_every_record() -> List<u8> {
  pass = concat([
    [1, 0x80, 0x96, 0x98, 0],
    ['a', 15, 0, 0xfe, 0xff],
    ['m', 1, 2],
    ['o', 15],
    ['w', 0xfd, 0xff, 0xff, 0xff],
    ['k', 9, 0, 0, 0],
    ['c', 15],
  ])
  road(concat([['M', 1, 2, 0x10, 0x27, 0, 0], ['L', 1, 4], "edge", job(chunk("P", pass))]))
}

test "every kind of record is read" {
  pass = Pass {
    heading: :down,
    calibration: 10_000_000,
    events: [
      :assign(15, Assignment { line: 0, setback: -2 }),
      :marker(513),
      :open(15),
      :roll(-3),
      :calibrate(9),
      :close(15),
    ],
  }

  expected = Road {
    name: "A7",
    markers: Map.of_pairs([(513, 10_000)]),
    lines: [Line { name: "edge", color: :yellow }],
    jobs: [Job { name: "Mon", passes: [pass] }],
  }

  expect decode(sealed(roads_with_every_record())) == Log { roads: [expected] }
  expect decode(sealed([])) == Log { roads: [] }
}

test "a file that's cut short or has any bit flipped is refused" {
  file = sealed(roads_with_every_record())
  for at in 0..file.size {
    expect decode(file[..at]) fails Damage { .. }
    for bit in 0..8 {
      var damaged = copy file
      damaged[at] ^= u8(1 << bit)
      expect decode(damaged) fails Damage { .. }
    }
  }
}

test "a fault in the envelope is named" {
  expect decode("name,kind") fails Damage { offset: 0, fault: :not_a_log }
  expect decode("STRIPES") fails Damage { offset: 0, fault: :cut_short }
  expect decode(concat(["STRIPES", [2, 0, 0, 0, 0]])) fails Damage {
    offset: 7,
    fault: :unknown_version,
  }

  expect decode(concat(["STRIPES", [1, 0, 0, 0, 0]])) fails Damage {
    offset: 8,
    fault: :bad_checksum,
  }

  expect decode(sealed(job([]))) fails Damage { offset: 8, fault: :unexpected_tag }
  expect decode(sealed(['R', 255, 255, 255, 255])) fails Damage { offset: 8, fault: :cut_short }
}

test "a fault in a road is named" {
  twice = concat([road([]), chunk("R", concat([[2], "a7"]))])
  expect decode(sealed(twice)) fails Damage { offset: 16, fault: :repeated_road }

  markers = concat([['M', 1, 0, 0, 0, 0, 0], ['M', 1, 0, 9, 0, 0, 0]])
  expect decode(sealed(road(markers))) fails Damage { offset: 23, fault: :repeated_marker }

  lines = concat([['L', 0, 1, 'x'], ['L', 1, 1, 'X']])
  expect decode(sealed(road(lines))) fails Damage { offset: 20, fault: :repeated_line }
  padded = concat([['L', 0, 1, 'x'], ['L', 1, 2, 'x', ' ']])
  expect decode(sealed(road(padded))) fails Damage { offset: 20, fault: :repeated_line }
  expect decode(sealed(road(['L', 4, 1, 'x']))) fails Damage { offset: 16, fault: :bad_color }
  expect decode(sealed(road(['L', 0, 0]))) fails Damage { offset: 16, fault: :bad_name }
  expect decode(sealed(road(['L', 0, 1, each(u8(' '), 27, 255)]))) fails Damage {
    fault: :bad_name,
    ..,
  }

  // A right-to-left mark, and a line separator.
  expect decode(sealed(road(['L', 0, 4, 'x', 0xe2, 0x80, each(u8(0x8f), 0xa8)]))) fails Damage {
    fault: :bad_name,
    ..,
  }

  expect decode(sealed(road("P"))) fails Damage { offset: 16, fault: :unexpected_tag }
  expect decode(sealed(road(job("M")))) fails Damage { offset: 25, fault: :unexpected_tag }
}

test "a fault in a pass is named" {
  expect decode(file_with_pass([2, 1, 0, 0, 0])) fails Damage { offset: 25, fault: :bad_heading }
  expect decode(file_with_pass([0, 0, 0, 0, 0])) fails Damage {
    offset: 25,
    fault: :zero_calibration,
  }

  expect decode(file_with_events(['k', 0, 0, 0, 0])) fails Damage {
    offset: 35,
    fault: :zero_calibration,
  }

  expect decode(file_with_events(['o', 16])) fails Damage { offset: 35, fault: :bad_gun }
  expect decode(file_with_events("z")) fails Damage { offset: 35, fault: :unexpected_tag }
}

test "a record can't run on past its chunk" {
  passes = concat([chunk("P", [0, 1, 0, 0, 0, 'w', 1]), chunk("P", [0, 1, 0, 0, 0])])
  expect decode(sealed(road(job(passes)))) fails Damage { offset: 35, fault: :cut_short }
}
