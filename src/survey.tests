import ./log { Job, Pass }
import ./samples

test "each pass of the sample is numbered in its job, measured and placed" {
  passes = survey(samples.shift())[0].passes
  expect passes.map(pass => (pass.job, pass.number, pass.by_wheel, pass.placement is :placed(_)))
    == [
      ("Monday", 1, 884_000, true),
      ("Monday", 2, 570_000, true),
      ("Tuesday", 1, 115_000, true),
      ("Tuesday", 2, 30_000, false),
    ]
}

test "a bad event is traced to its road, job and pass" {
  idle = Pass { heading: :up, calibration: 1, events: [] }
  job = Job { name: "Monday", passes: [idle, Pass { ..idle, events: [:roll(1), :close(0)] }] }
  _ = survey(Log {
    roads: [Road { name: "A7", markers: Map(), lines: [], jobs: [job] }],
  }) catch bad {
    expect bad.message() == "A7, job Monday, pass 2, event 2: a gun closes while it's closed"
    return
  }

  panic("the log was accepted")
}
