// Writes the bytes of a log, as FORMAT.md lays them out.
import crc
import ./decoder { magic, version }
import ./log { Event, Job, Log, Name, Pass, Road }

// Each road has to fit in a chunk, which holds 4 GB.
pub fn encode(log: Log) -> List<u8> {
  var file = concat([magic, [version]])
  for road in log.roads { put_chunk(edit file, 'R', road_body(road)) }
  file.put_le32(crc.crc32(0, file))
  file
}

fn put_chunk(edit out: List<u8>, tag: u8, body: [u8]) {
  out.push(tag)
  out.put_le32(u32(body.size))
  out.extend(body)
}

fn name_bytes(name: Name) -> List<u8> { concat([[u8(name.size)], name]) }

fn road_body(road: Road) -> List<u8> {
  var body = name_bytes(road.name)
  for number, position in road.markers {
    body.push('M')
    body.put_le16(number)
    body.put_le32(position)
  }

  for line in road.lines {
    body.extend(concat([['L', u8(Int(line.color))], name_bytes(line.name)]))
  }

  for job in road.jobs { put_chunk(edit body, 'J', job_body(job)) }

  body
}

fn job_body(job: Job) -> List<u8> {
  var body = name_bytes(job.name)
  for pass in job.passes { put_chunk(edit body, 'P', pass_body(pass)) }

  body
}

fn pass_body(pass: Pass) -> List<u8> {
  var body: List<u8> = [u8(Int(pass.heading))]
  body.put_le32(pass.calibration)
  for event in pass.events { put_event(edit body, event) }

  body
}

fn put_event(edit out: List<u8>, event: Event) {
  match event {
    :roll(pulses) => {
      out.push('w')
      out.put_le32(u32.wrap(pulses))
    }
    :calibrate(calibration) => {
      out.push('k')
      out.put_le32(calibration)
    }
    :marker(number) => {
      out.push('m')
      out.put_le16(number)
    }
    :assign(gun, assignment) => {
      out.extend(['a', gun, assignment.line])
      out.put_le16(u16.wrap(assignment.setback))
    }
    :open(gun) => out.extend(['o', gun])
    :close(gun) => out.extend(['c', gun])
  }
}
