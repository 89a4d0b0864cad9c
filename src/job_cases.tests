// The owner's cases for `--by-job`, with all that each prints. The paint is given in meters.
import ./log { Heading, Job, Line, Name, Pass, Road }
import ./patterns
import ./printout { pass_along, zero_marker }
import ./samples

const center = 0
const edge = 1

fn road(name: Name, jobs: List<Job>) -> Road {
  lines: List<Line> = [
    Line { name: "center", color: :yellow },
    Line { name: "edge", color: :white },
  ]
  Road { name, markers: zero_marker, lines, jobs }
}

fn job(name: Name, passes: List<Pass>) -> Job { Job { name, passes } }

fn on(line: u8, moves: [(Int, Int)], heading: Heading = :up) -> Pass {
  pass_along(heading, moves.map(((from, to)) => (from * 1000, to * 1000)), line)
}

fn lost(line: u8, length: Int) -> Pass {
  pass = on(line, [(0, length)])
  Pass { ..pass, events: pass.events.filter(event => event is not :marker(_)) }
}

fn report_of(roads: [Road]) -> Text {
  printout.report_of(roads, patterns.parse(samples.patterns), by_job: true)
}

test "two jobs that meet on one line share its stretch" {
  roads = [
    road("Route 9", [
      job("West", [on(edge, [(0, 30)])]),
      job("East", [on(edge, [(72, 30)], :down)]),
    ]),
  ]
  expect report_of(roads) == """
    == Route 9 (meters) ==

    Quantities
      color  type   billed  repeated
      white  solid  72.000     0.000
      72.000 billed + 0.000 repeated = 72.000 sprayed

    Quantities by job
      job   color  type   billed  repeated
      West  white  solid  30.000     0.000
      East  white  solid  42.000     0.000

    Stretches
      line  color  type    from      to  billed  repeated
      edge  white  solid  0.000  72.000  72.000     0.000

    Gaps that need another pass: none

    Breaks to check against the plan: none

    Passes placed
      job   pass  heading  by wheel  sprayed
      West  1     up         30.000   30.000
      East  1     down       42.000   42.000

    Passes not placed or billed: none

    """
}

test "a job has a row for each color and type, with its own repeats" {
  west = job("West", [
    on(center, [(0, 3), (12, 15), (24, 27)]),
    on(edge, [(0, 30)]),
    on(edge, [(40, 20)], :down),
  ])
  roads = [road("Route 9", [west, job("East", [on(center, [(36, 60)])])])]
  expect report_of(roads) == """
    == Route 9 (meters) ==

    Quantities
      color   type    billed  repeated
      white   solid   40.000    10.000
      yellow  broken   9.000     0.000
      yellow  solid   24.000     0.000
      73.000 billed + 10.000 repeated = 83.000 sprayed

    Quantities by job
      job   color   type    billed  repeated
      West  white   solid   40.000    10.000
      West  yellow  broken   9.000     0.000
      East  yellow  solid   24.000     0.000

    Stretches
      line    color   type      from      to  billed  repeated
      center  yellow  broken   0.000  27.000   9.000     0.000
      center  yellow  solid   36.000  60.000  24.000     0.000
      edge    white   solid    0.000  40.000  40.000    10.000

    Gaps that need another pass: none

    Breaks to check against the plan: none

    Passes placed
      job   pass  heading  by wheel  sprayed
      West  1     up          9.000    9.000
      West  2     up         30.000   30.000
      West  3     down       20.000   20.000
      East  1     up         24.000   24.000

    Passes not placed or billed: none

    """
}

test "a patch has the type of its stretch" {
  first =
    job("Main", [on(edge, [(0, 20), (22, 50)]), on(center, [(0, 3), (12, 15), (36, 39), (48, 51)])])
  patch = job("Patch", [on(edge, [(20, 22)]), on(center, [(27, 24)], :down)])
  roads = [road("Route 9", [first, patch])]
  expect report_of(roads) == """
    == Route 9 (meters) ==

    Quantities
      color   type    billed  repeated
      white   solid   50.000     0.000
      yellow  broken  15.000     0.000
      65.000 billed + 0.000 repeated = 65.000 sprayed

    Quantities by job
      job    color   type    billed  repeated
      Main   white   solid   48.000     0.000
      Main   yellow  broken  12.000     0.000
      Patch  white   solid    2.000     0.000
      Patch  yellow  broken   3.000     0.000

    Stretches
      line    color   type     from      to  billed  repeated
      center  yellow  broken  0.000  51.000  15.000     0.000
      edge    white   solid   0.000  50.000  50.000     0.000

    Gaps that need another pass: none

    Breaks to check against the plan: none

    Passes placed
      job    pass  heading  by wheel  sprayed
      Main   1     up         48.000   48.000
      Main   2     up         12.000   12.000
      Patch  1     up          2.000    2.000
      Patch  2     down        3.000    3.000

    Passes not placed or billed: none

    """
}

test "jobs whose names match are one job" {
  roads = [
    road("Route 9", [
      job("West", [on(edge, [(0, 20)])]),
      job("East", [on(center, [(40, 60)])]),
      job("WEST", [on(edge, [(20, 35)])]),
    ]),
  ]
  expect report_of(roads) == """
    == Route 9 (meters) ==

    Quantities
      color   type   billed  repeated
      white   solid  35.000     0.000
      yellow  solid  20.000     0.000
      55.000 billed + 0.000 repeated = 55.000 sprayed

    Quantities by job
      job   color   type   billed  repeated
      West  white   solid  35.000     0.000
      East  yellow  solid  20.000     0.000

    Stretches
      line    color   type     from      to  billed  repeated
      center  yellow  solid  40.000  60.000  20.000     0.000
      edge    white   solid   0.000  35.000  35.000     0.000

    Gaps that need another pass: none

    Breaks to check against the plan: none

    Passes placed
      job   pass  heading  by wheel  sprayed
      West  1     up         20.000   20.000
      East  1     up         20.000   20.000
      WEST  1     up         15.000   15.000

    Passes not placed or billed: none

    """
}

test "a pass that isn't placed still gives its job's place and spelling" {
  roads = [
    road("Route 9", [
      job("West", [lost(edge, 9)]),
      job("Lost", [lost(center, 8)]),
      job("East", [on(edge, [(40, 50), (51, 52)])]),
      job("west", [on(edge, [(0, 10)])]),
    ]),
  ]
  expect report_of(roads) == """
    == Route 9 (meters) ==

    Quantities
      color  type          billed  repeated
      white  solid         20.000     0.000
      white  unrecognized   1.000     0.000
      21.000 billed + 0.000 repeated = 21.000 sprayed

    Quantities by job
      job   color  type          billed  repeated
      West  white  solid         10.000     0.000
      East  white  solid         10.000     0.000
      East  white  unrecognized   1.000     0.000

    Stretches
      line  color  type            from      to  billed  repeated
      edge  white  solid          0.000  10.000  10.000     0.000
      edge  white  solid         40.000  50.000  10.000     0.000
      edge  white  unrecognized  51.000  52.000   1.000     0.000

    Gaps that need another pass: none

    Breaks to check against the plan
      line  color    from      to  length
      edge  white  10.000  40.000  30.000
      edge  white  50.000  51.000   1.000

    Passes placed
      job   pass  heading  by wheel  sprayed
      East  1     up         11.000   11.000
      west  1     up         10.000   10.000

    Passes not placed or billed
      job   pass  heading  reason                by wheel
      West  1     up       no known road marker     9.000
      Lost  1     up       no known road marker     8.000

    """
}

test "a job's roads are added up under its first spelling" {
  county = job("COUNTY", [on(edge, [(0, 10)]), on(edge, [(15, 5)], :down)])
  roads = [
    road("Route 9", [job("County", [on(edge, [(0, 20)])])]),
    road("Mill Road", [job("City", [on(center, [(0, 3), (12, 15)])]), county]),
  ]
  expect report_of(roads) == """
    == Route 9 (meters) ==

    Quantities
      color  type   billed  repeated
      white  solid  20.000     0.000
      20.000 billed + 0.000 repeated = 20.000 sprayed

    Quantities by job
      job     color  type   billed  repeated
      County  white  solid  20.000     0.000

    Stretches
      line  color  type    from      to  billed  repeated
      edge  white  solid  0.000  20.000  20.000     0.000

    Gaps that need another pass: none

    Breaks to check against the plan: none

    Passes placed
      job     pass  heading  by wheel  sprayed
      County  1     up         20.000   20.000

    Passes not placed or billed: none

    == Mill Road (meters) ==

    Quantities
      color   type    billed  repeated
      white   solid   15.000     5.000
      yellow  broken   6.000     0.000
      21.000 billed + 5.000 repeated = 26.000 sprayed

    Quantities by job
      job     color   type    billed  repeated
      City    yellow  broken   6.000     0.000
      COUNTY  white   solid   15.000     5.000

    Stretches
      line    color   type     from      to  billed  repeated
      center  yellow  broken  0.000  15.000   6.000     0.000
      edge    white   solid   0.000  15.000  15.000     5.000

    Gaps that need another pass: none

    Breaks to check against the plan: none

    Passes placed
      job     pass  heading  by wheel  sprayed
      City    1     up          6.000    6.000
      COUNTY  1     up         10.000   10.000
      COUNTY  2     down       10.000   10.000

    Passes not placed or billed: none

    == All roads (meters) ==

    Quantities
      color   type    billed  repeated
      white   solid   35.000     5.000
      yellow  broken   6.000     0.000
      41.000 billed + 5.000 repeated = 46.000 sprayed

    Quantities by job
      job     color   type    billed  repeated
      County  white   solid   35.000     5.000
      City    yellow  broken   6.000     0.000

    """
}

test "a road with no placed paint has no jobs' rows" {
  roads = [road("Route 9", [job("West", [lost(edge, 9)])])]
  expect report_of(roads) == """
    == Route 9 (meters) ==

    Quantities: none
      0.000 billed + 0.000 repeated = 0.000 sprayed

    Quantities by job: none

    Stretches: none

    Gaps that need another pass: none

    Breaks to check against the plan: none

    Passes placed: none

    Passes not placed or billed
      job   pass  heading  reason                by wheel
      West  1     up       no known road marker     9.000

    """
}
