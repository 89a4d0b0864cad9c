// These tests run the real main on a simulated machine.
import server/scenarios {
  CommandResult, check_all_or_nothing, read_file, read_file_bytes, run_command, write_file,
}
import ./log { Assignment, Heading, Line, Pass, Road }
import ./paint { Span }
import ./test_helpers/fixtures {
  broken_from, edge, log_of, lost, marks_at, pass_along, pass_over, road,
}

fn with_tool(scene: fn()) {
  scenarios.run(main, autostart: false, files: [("notes", "mine")], scene)
}

test "a sample is a log that can be decoded" with scenarios {
  with_tool(() => {
    expect run_command("sample shift -o a") == CommandResult {}
    expect decoder.decode(read_file_bytes("a") else panic("it was saved")) == samples.shift()
    expect run_command("sample highway --km 2 -o b") == CommandResult {}
    expect decoder.decode(read_file_bytes("b") else panic("it was saved")) == samples.highway(2)
  })
}

test "a sample never replaces a file" with scenarios {
  with_tool(() => {
    expect run_command(each("sample shift -o notes", "sample plan -o notes"))
      == CommandResult { exit_code: 2, stderr: "stripes: \"notes\": it already exists\n" }
    expect read_file("notes") == "mine"
  })
}

test "whatever fails, a sample is whole or missing" with scenarios {
  with_tool(() => check_all_or_nothing("sample shift -o a"))
}

test "a wrong command line is refused" with scenarios {
  with_tool(() => {
    expect run_command(
      each("", "sample shift", "sample lane -o a", "sample highway --km 4295 -o a")
    ).exit_code == 2
    expect run_command("--help").stdout.contains("usage")
  })
}

// The log of a road that has just an edge line, and its marker at 5 m.
fn edge_log(passes: [Pass]) -> List<u8> {
  log_of([road(passes, "A7", [edge], "Monday", Map.of_pairs([(1, 5000)]))])
}

// A pass that sees a marker, and then paints 2 m with a gun that's half a meter behind.
fn short_pass(marker: u16) -> Pass {
  gun = Assignment { line: 0, setback: 500 }
  Pass {
    heading: :down,
    calibration: 10_000_000,
    events: [:assign(0, gun), :marker(marker), :open(0), :roll(200), :close(0)],
  }
}

test "sprays lists what was placed, and apart from it what wasn't" with scenarios {
  with_tool(() => {
    write_file("log", edge_log([short_pass(1), short_pass(2)]))
    expect run_command("sprays log") == CommandResult {
      stdout: """
        == A7 (meters) ==

        Sprays
          job     pass  heading  line  color   from     to  length
          Monday  1     down     edge  white  3.500  5.500   2.000

        Passes not placed or billed
          job     pass  heading  reason                by wheel
          Monday  2     down     no known road marker     2.000

        """,
    }
  })
}

test "sprays allows for setbacks, backing up and new calibrations" with scenarios {
  with_tool(() => {
    backing = Pass {
      heading: :up,
      calibration: 25_000_000,
      events: [
        :assign(0, Assignment { line: 0, setback: 1024 }),
        :marker(1),
        :open(0),
        :roll(240),
        :calibrate(1),
        :roll(-1_500_000_000),
      ],
    }

    recalibrated = Pass {
      ..backing,
      heading: :down,
      events: [
        :assign(0, Assignment { line: 1, setback: 1024 }),
        :marker(1),
        :roll(320),
        :open(0),
        :roll(120),
        :calibrate(16_777_216),
        :roll(100),
      ],
    }

    passes = [backing, recalibrated, lost(pass_along(:up, [(0, 2500)]))]
    lines = [Line { name: "curb", color: :red }, Line { name: "bay", color: :blue }]
    write_file("log", log_of([
      road(passes, "Route 9", lines, "Monday", Map.of_pairs([(1, 10_000)])),
    ]))
    expect run_command("sprays log") == CommandResult {
      stdout: """
        == Route 9 (meters) ==

        Sprays
          job     pass  heading  line  color    from      to  length
          Monday  1     up       curb  red     8.976  14.976   6.000
          Monday  1     up       curb  red    13.476  14.976   1.500
          Monday  2     down     bay   blue   -1.654   3.024   4.678

        Passes not placed or billed
          job     pass  heading  reason                by wheel
          Monday  3     up       no known road marker     2.500

        """,
    }
  })
}

test "a log that's missing or wrong prints only the reason" with scenarios {
  with_tool(() => {
    expect run_command("sprays log")
      == CommandResult { exit_code: 2, stderr: "stripes: \"log\": no such file or folder\n" }
    expect run_command("sprays notes") == CommandResult {
      exit_code: 1,
      stderr: "stripes: notes: byte 0: this isn't a striping log\n",
    }

    write_file("log", edge_log([Pass { heading: :up, calibration: 1, events: [:open(3)] }]))
    reason = "A7, job Monday, pass 1, event 1: a gun opens before it's assigned"
    expect run_command("sprays log")
      == CommandResult { exit_code: 1, stderr: "stripes: log: {reason}\n" }
  })
}

// The log of a road whose two markers are 72 m apart.
fn route_9_log(passes: [Pass]) -> List<u8> {
  log_of([road(passes, "Route 9", [edge], "Monday", Map.of_pairs([(1, 0), (2, 72_000)]))])
}

// Paints from one of those markers to the other, at 25 mm a pulse.
fn marker_to_marker(heading: Heading, pulses: i32 = 2880) -> Pass {
  (first, last) = if heading == :up { (u16(1), u16(2)) } else { (2, 1) }
  Pass {
    heading,
    calibration: 25_000_000,
    events: [
      :assign(0, Assignment { line: 0 }),
      :marker(first),
      :open(0),
      :roll(pulses),
      :marker(last),
    ],
  }
}

test "a wheel that's a little off is scaled, and one that's far off is set aside" with scenarios {
  with_tool(() => {
    passes = [
      marker_to_marker(:up, 2979),
      marker_to_marker(:down, 2840),
      marker_to_marker(:up, 2980),
    ]
    write_file("log", route_9_log(passes))
    write_file("patterns", samples.patterns)
    expect run_command("report log -p patterns") == CommandResult {
      stdout: """
        == Route 9 (meters) ==

        Quantities
          color  type   billed  repeated
          white  solid  72.000    72.000
          72.000 billed + 72.000 repeated = 144.000 sprayed

        Stretches
          line  color  type    from      to  billed  repeated
          edge  white  solid  0.000  72.000  72.000    72.000

        Gaps that need another pass: none

        Breaks to check against the plan: none

        Passes placed
          job     pass  heading  by wheel  sprayed
          Monday  1     up         74.475   72.000
          Monday  2     down       71.000   72.000

        Passes not placed or billed
          job     pass  heading  reason                                          by wheel
          Monday  3     up       its markers disagree with its wheel or heading    74.500

        """,
    }
  })
}

test "no bill is made from a log with a changed byte or one impossible event" with scenarios {
  with_tool(() => {
    sound = marker_to_marker(:up)
    (log, reason) = each(
      (
        route_9_log([sound]).replace("Route 9", "Route 8"),
        "byte 82: the checksum is wrong, so the log is damaged or cut short",
      ),
      (
        route_9_log([sound, Pass { ..sound, events: [:close(0)] }]),
        "Route 9, job Monday, pass 2, event 1: a gun closes while it's closed",
      ),
    )
    write_file("log", log)
    write_file("patterns", samples.patterns)
    expect run_command("report log -p patterns")
      == CommandResult { exit_code: 1, stderr: "stripes: log: {reason}\n" }
  })
}

const shift_report: [u8] = embed "../test/shift.report"

test "the report on the sample shift" with scenarios {
  with_tool(() => {
    expect run_command("sample shift -o log") == CommandResult {}
    expect run_command("sample patterns -o patterns") == CommandResult {}
    expect run_command("report log -p patterns")
      == CommandResult { stdout: shift_report.utf8_lossy() }
  })
}

test "--by-job adds one table to the report on the sample shift" with scenarios {
  with_tool(() => {
    expect run_command("sample shift -o log") == CommandResult {}
    expect run_command("sample patterns -o patterns") == CommandResult {}
    jobs = """
      Quantities by job
        job      color   type      billed  repeated
        Monday   white   solid   1140.000    20.000
        Monday   yellow  broken    93.000     0.000
        Monday   yellow  solid    201.000     0.000
        Tuesday  white   solid      6.000     9.000
        Tuesday  yellow  solid      0.000   100.000
      """
    expect run_command("report log -p patterns --by-job") == CommandResult {
      stdout: shift_report.utf8_lossy().replace("Stretches", "{jobs}\n\nStretches"),
    }
  })
}

test "no other command has --by-job" with scenarios {
  with_tool(() => {
    command = each("sprays log", "check log -p patterns --plan plan", "sample shift -o log")
    refused = run_command("{command} --by-job")
    expect refused.exit_code == 2 and refused.stdout == "" and refused.stderr.contains("by-job")
  })
}

test "the same positions on two roads aren't repeats, and the roads are added up" with scenarios {
  with_tool(() => {
    first = samples.highway(1).roads[0]
    write_file("log", log_of([first, Road { ..first, name: "Highway 2" }]))
    write_file("patterns", samples.patterns)
    expect run_command("report log -p patterns").stdout.ends_with("""
      == All roads (meters) ==

      Quantities
        color   type      billed  repeated
        white   solid   4000.000     0.000
        yellow  broken   504.000   504.000
        4504.000 billed + 504.000 repeated = 5008.000 sprayed

      """)
  })
}

test "a log with nothing placed bills nothing" with scenarios {
  with_tool(() => {
    write_file("patterns", samples.patterns)
    write_file("log", log_of([]))
    expect run_command("report log -p patterns")
      == CommandResult { stdout: "The log has no roads.\n" }

    write_file("log", edge_log([short_pass(2)]))
    printed = run_command("report log -p patterns").stdout
    expect printed.contains("Quantities: none\n  0.000 billed + 0.000 repeated = 0.000 sprayed\n")
    expect printed.ends_with("Monday  1     down     no known road marker     2.000\n")
  })
}

test "wrong patterns print only the reason" with scenarios {
  with_tool(() => {
    write_file("log", edge_log([short_pass(1)]))
    write_file("patterns", samples.patterns.replace("3000", "3 m"))
    expect run_command("report log -p patterns") == CommandResult {
      exit_code: 1,
      stderr: "stripes: patterns: paint_mm: must be a whole number, on line 3\n",
    }

    expect run_command("report log -p log")
      == CommandResult { exit_code: 1, stderr: "stripes: log: the patterns aren't UTF-8 text\n" }
    expect run_command("report log -p missing").exit_code == 2
  })
}

// Five dashes of 10 feet.
fn ten_foot_dashes(start: Int, space: Int) -> List<Span> {
  marks_at(List.filled_by(5, dash => start + dash * (3048 + space)), 3048)
}

test "no bill is made from patterns that would both fit the same dashes" with scenarios {
  with_tool(() => {
    // Both coats are flawless for the new pattern, and the first also fits `broken`.
    write_file("patterns", samples.patterns + "ten-thirty,dashed,3048,9144,150,40000\n")
    write_file("log", edge_log([
      pass_over(:up, ten_foot_dashes(0, 9144)),
      pass_over(:down, ten_foot_dashes(2100, 9160)),
    ]))

    reason = "the same dashes and spaces would fit both broken and ten-thirty"
    expect run_command("report log -p patterns") == CommandResult {
      exit_code: 1,
      stderr: "stripes: patterns: {reason}, so one needs a smaller tolerance_mm or other lengths\n",
    }
  })
}

const shift_check: [u8] = embed "../test/shift.check"
const check_command = "check log -p patterns --plan plan.csv"

test "the check of the sample shift" with scenarios {
  with_tool(() => {
    expect run_command("sample shift -o log") == CommandResult {}
    expect run_command("sample patterns -o patterns") == CommandResult {}
    expect run_command("sample plan -o plan.csv") == CommandResult {}
    expect run_command(check_command) == CommandResult { stdout: shift_check.utf8_lossy() }
  })
}

fn run_check(log: [u8], rows: Str) -> CommandResult {
  write_file("log", log)
  write_file("patterns", samples.patterns)
  write_file("plan.csv", "road,line,type,from_m,to_m\n" + rows)
  run_command(check_command)
}

test "a wrong plan prints only the reason, even if the fault is on another road" with scenarios {
  with_tool(() => {
    (rows, reason) = each(
      (
        "A7,edge,solid,0,50\nRoute 12,center,solid,0,100\nRoute 12,Center,broken,99.999,200\n",
        "Route 12, center: the rows from 0.000 to 100.000 and from 99.999 to 200.000 overlap",
      ),
      ("Route 9,edge,zigzag,0,50\n", "Route 9, edge, 0.000 to 50.000: the type zigzag is unknown"),
      (
        "Route 9,edge,solid,0,49.9995\n",
        "to_m: must be meters, with up to three decimals, within 10,000 km of zero, on line 2",
      ),
    )
    expect run_check(edge_log([short_pass(1)]), rows)
      == CommandResult { exit_code: 1, stderr: "stripes: plan.csv: {reason}\n" }
  })
}

test "check needs a sound log, and a plan that it can read" with scenarios {
  with_tool(() => {
    expect run_check("mine", "")
      == CommandResult { exit_code: 1, stderr: "stripes: log: byte 0: this isn't a striping log\n" }

    write_file("log", edge_log([short_pass(1)]))
    expect run_command("check log -p patterns --plan log")
      == CommandResult { exit_code: 1, stderr: "stripes: log: the plan isn't UTF-8 text\n" }
    expect run_command("check log -p patterns --plan missing").exit_code == 2
    expect run_command("check log -p patterns").exit_code == 2
  })
}

test "rows that aren't in the log keep the plan's order and spelling" with scenarios {
  with_tool(() => {
    no_roads = log_of([])
    expect run_check(no_roads, "") == CommandResult { stdout: "The log has no roads.\n" }
    expect run_check(no_roads, "a7,Edge,SOLID,5,9\nA7,edge,solid,-1,5\n") == CommandResult {
      stdout: """
        == Not in this log (meters) ==

        Plan
          road  line  type     from     to
          a7    Edge  SOLID   5.000  9.000
          A7    edge  solid  -1.000  5.000

        """,
    }
  })
}

test "the warning needs both a gap and an unplaced pass that sprayed" with scenarios {
  with_tool(() => {
    dry_pass = Pass { heading: :up, calibration: 10_000_000, events: [:roll(200)] }
    (second, end, is_warned) = each(
      (short_pass(2), "9", true),
      (short_pass(2), "5.5", false),
      (short_pass(1), "9", false),
      (dry_pass, "9", false),
    )
    printed = run_check(edge_log([short_pass(1), second]), "A7,edge,solid,3.5,{end}").stdout
    expect printed.contains("Gaps that need another pass: none") == (end == "5.5")
    expect printed.contains("may have painted") == is_warned
  })
}

test "blank rows and unused columns are ignored in the plan and the patterns" with scenarios {
  with_tool(() => {
    write_file("log", log_of([road([pass_over(:up, broken_from(0))])]))
    write_file("patterns", " \n" + samples.patterns.replace("\n", ",note,note\n") + " \n")
    write_file(
      "plan.csv",
      " \n,,\nroad,line,type,from_m,to_m,note,note\n\t\nR,center,broken,0,51,day,dry\n , , , , \n \n",
    )
    expect run_command(check_command) == CommandResult {
      stdout: """
        == R (meters) ==

        Quantities
          color   type    as planned  wrong type  unplanned
          yellow  broken      15.000       0.000      0.000
          15.000 as planned + 0.000 wrong type + 0.000 unplanned = 15.000 billed

        Plan
          line    color   type     from      to  as planned  wrong type
          center  yellow  broken  0.000  51.000      15.000       0.000

        Paint that differs from the plan: none

        Gaps that need another pass: none

        Passes not placed or billed: none

        """,
    }
  })
}

test "a row that has text only in an unused column is ignored" with scenarios {
  with_tool(() => {
    write_file("log", route_9_log([marker_to_marker(:up)]))
    write_file("patterns", samples.patterns)
    write_file(
      "plan.csv",
      "road,line,type,from_m,to_m,note\n,,,,,night work only\nRoute 9,edge,solid,0,80,\n",
    )
    expect run_command(check_command) == CommandResult {
      stdout: """
        == Route 9 (meters) ==

        Quantities
          color  type   as planned  wrong type  unplanned
          white  solid      72.000       0.000      0.000
          72.000 as planned + 0.000 wrong type + 0.000 unplanned = 72.000 billed

        Plan
          line  color  type    from      to  as planned  wrong type
          edge  white  solid  0.000  80.000      72.000       0.000

        Paint that differs from the plan: none

        Gaps that need another pass
          line  color  type     from      to  to paint
          edge  white  solid  72.000  80.000     8.000

        Passes not placed or billed: none

        """,
    }
  })
}

test "a message counts the lines of blank rows" with scenarios {
  with_tool(() => {
    write_file("log", log_of([road([pass_over(:up, broken_from(0))])]))
    write_file("patterns", samples.patterns)
    write_file(
      "plan.csv",
      "road,line,type,from_m,to_m,note,note\n \n , , , , , , \n,center,broken,0,51,,\n",
    )
    expect run_command(check_command)
      == CommandResult { exit_code: 1, stderr: "stripes: plan.csv: road: isn't valid, on line 4\n" }
  })
}
