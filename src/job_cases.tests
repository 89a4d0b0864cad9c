// The owner's cases for `--by-job`, with all that each prints. The paint is given in millimeters.
import ./log { Heading, Job, Name, Pass }
import ./test_helpers/fixtures { lost, pass_along, road_with_jobs }
import ./test_helpers/printout { report_of }

// The numbers of two of the road's lines.
const center = 0
const edge = 2

fn job(name: Name, passes: List<Pass>) -> Job { Job { name, passes } }

fn on(line: u8, moves: [(Int, Int)], heading: Heading = :up) -> Pass {
  pass_along(heading, moves, line)
}

test "two jobs that meet on one line share its stretch" {
  jobs = [
    job("West", [on(edge, [(0, 30_000)])]),
    job("East", [on(edge, [(72_000, 30_000)], :down)]),
  ]
  expect report_of([road_with_jobs(jobs, "Route 9")], by_job: true) == """
    == Route 9 (meters) ==

    Quantities
      color  type   billed  repeated
      white  solid  72.000     0.000
      72.000 billed + 0.000 repeated = 72.000 sprayed

    Quantities by job
      job   color  type   billed  repeated
      West  white  solid  30.000     0.000
      East  white  solid  42.000     0.000

    Stretches
      line  color  type    from      to  billed  repeated
      edge  white  solid  0.000  72.000  72.000     0.000

    Gaps that need another pass: none

    Breaks to check against the plan: none

    Passes placed
      job   pass  heading  by wheel  sprayed
      West  1     up         30.000   30.000
      East  1     down       42.000   42.000

    Passes not placed or billed: none

    """
}

test "a job has a row for each color and type, with its own repeats" {
  west = job("West", [
    on(center, [(0, 3000), (12_000, 15_000), (24_000, 27_000)]),
    on(edge, [(0, 30_000)]),
    on(edge, [(40_000, 20_000)], :down),
  ])
  roads = [road_with_jobs([west, job("East", [on(center, [(36_000, 60_000)])])], "Route 9")]
  expect report_of(roads, by_job: true) == """
    == Route 9 (meters) ==

    Quantities
      color   type    billed  repeated
      white   solid   40.000    10.000
      yellow  broken   9.000     0.000
      yellow  solid   24.000     0.000
      73.000 billed + 10.000 repeated = 83.000 sprayed

    Quantities by job
      job   color   type    billed  repeated
      West  white   solid   40.000    10.000
      West  yellow  broken   9.000     0.000
      East  yellow  solid   24.000     0.000

    Stretches
      line    color   type      from      to  billed  repeated
      center  yellow  broken   0.000  27.000   9.000     0.000
      center  yellow  solid   36.000  60.000  24.000     0.000
      edge    white   solid    0.000  40.000  40.000    10.000

    Gaps that need another pass: none

    Breaks to check against the plan: none

    Passes placed
      job   pass  heading  by wheel  sprayed
      West  1     up          9.000    9.000
      West  2     up         30.000   30.000
      West  3     down       20.000   20.000
      East  1     up         24.000   24.000

    Passes not placed or billed: none

    """
}

test "a patch has the type of its stretch" {
  first = job("Main", [
    on(edge, [(0, 20_000), (22_000, 50_000)]),
    on(center, [(0, 3000), (12_000, 15_000), (36_000, 39_000), (48_000, 51_000)]),
  ])
  patch = job("Patch", [on(edge, [(20_000, 22_000)]), on(center, [(27_000, 24_000)], :down)])
  roads = [road_with_jobs([first, patch], "Route 9")]
  expect report_of(roads, by_job: true) == """
    == Route 9 (meters) ==

    Quantities
      color   type    billed  repeated
      white   solid   50.000     0.000
      yellow  broken  15.000     0.000
      65.000 billed + 0.000 repeated = 65.000 sprayed

    Quantities by job
      job    color   type    billed  repeated
      Main   white   solid   48.000     0.000
      Main   yellow  broken  12.000     0.000
      Patch  white   solid    2.000     0.000
      Patch  yellow  broken   3.000     0.000

    Stretches
      line    color   type     from      to  billed  repeated
      center  yellow  broken  0.000  51.000  15.000     0.000
      edge    white   solid   0.000  50.000  50.000     0.000

    Gaps that need another pass: none

    Breaks to check against the plan: none

    Passes placed
      job    pass  heading  by wheel  sprayed
      Main   1     up         48.000   48.000
      Main   2     up         12.000   12.000
      Patch  1     up          2.000    2.000
      Patch  2     down        3.000    3.000

    Passes not placed or billed: none

    """
}

test "jobs whose names match are one job" {
  jobs = [
    job("West", [on(edge, [(0, 20_000)])]),
    job("East", [on(center, [(40_000, 60_000)])]),
    job("WEST", [on(edge, [(20_000, 35_000)])]),
  ]
  expect report_of([road_with_jobs(jobs, "Route 9")], by_job: true) == """
    == Route 9 (meters) ==

    Quantities
      color   type   billed  repeated
      white   solid  35.000     0.000
      yellow  solid  20.000     0.000
      55.000 billed + 0.000 repeated = 55.000 sprayed

    Quantities by job
      job   color   type   billed  repeated
      West  white   solid  35.000     0.000
      East  yellow  solid  20.000     0.000

    Stretches
      line    color   type     from      to  billed  repeated
      center  yellow  solid  40.000  60.000  20.000     0.000
      edge    white   solid   0.000  35.000  35.000     0.000

    Gaps that need another pass: none

    Breaks to check against the plan: none

    Passes placed
      job   pass  heading  by wheel  sprayed
      West  1     up         20.000   20.000
      East  1     up         20.000   20.000
      WEST  1     up         15.000   15.000

    Passes not placed or billed: none

    """
}

test "a pass that isn't placed still gives its job's place and spelling" {
  jobs = [
    job("West", [lost(on(edge, [(0, 9000)]))]),
    job("Lost", [lost(on(center, [(0, 8000)]))]),
    job("East", [on(edge, [(40_000, 50_000), (51_000, 52_000)])]),
    job("west", [on(edge, [(0, 10_000)])]),
  ]
  expect report_of([road_with_jobs(jobs, "Route 9")], by_job: true) == """
    == Route 9 (meters) ==

    Quantities
      color  type          billed  repeated
      white  solid         20.000     0.000
      white  unrecognized   1.000     0.000
      21.000 billed + 0.000 repeated = 21.000 sprayed

    Quantities by job
      job   color  type          billed  repeated
      West  white  solid         10.000     0.000
      East  white  solid         10.000     0.000
      East  white  unrecognized   1.000     0.000

    Stretches
      line  color  type            from      to  billed  repeated
      edge  white  solid          0.000  10.000  10.000     0.000
      edge  white  solid         40.000  50.000  10.000     0.000
      edge  white  unrecognized  51.000  52.000   1.000     0.000

    Gaps that need another pass: none

    Breaks to check against the plan
      line  color    from      to  length
      edge  white  10.000  40.000  30.000
      edge  white  50.000  51.000   1.000

    Passes placed
      job   pass  heading  by wheel  sprayed
      East  1     up         11.000   11.000
      west  1     up         10.000   10.000

    Passes not placed or billed
      job   pass  heading  reason                by wheel
      West  1     up       no known road marker     9.000
      Lost  1     up       no known road marker     8.000

    """
}

test "a job's roads are added up under its first spelling" {
  county = job("COUNTY", [on(edge, [(0, 10_000)]), on(edge, [(15_000, 5000)], :down)])
  roads = [
    road_with_jobs([job("County", [on(edge, [(0, 20_000)])])], "Route 9"),
    road_with_jobs([job("City", [on(center, [(0, 3000), (12_000, 15_000)])]), county], "Mill Road"),
  ]
  expect report_of(roads, by_job: true) == """
    == Route 9 (meters) ==

    Quantities
      color  type   billed  repeated
      white  solid  20.000     0.000
      20.000 billed + 0.000 repeated = 20.000 sprayed

    Quantities by job
      job     color  type   billed  repeated
      County  white  solid  20.000     0.000

    Stretches
      line  color  type    from      to  billed  repeated
      edge  white  solid  0.000  20.000  20.000     0.000

    Gaps that need another pass: none

    Breaks to check against the plan: none

    Passes placed
      job     pass  heading  by wheel  sprayed
      County  1     up         20.000   20.000

    Passes not placed or billed: none

    == Mill Road (meters) ==

    Quantities
      color   type    billed  repeated
      white   solid   15.000     5.000
      yellow  broken   6.000     0.000
      21.000 billed + 5.000 repeated = 26.000 sprayed

    Quantities by job
      job     color   type    billed  repeated
      City    yellow  broken   6.000     0.000
      COUNTY  white   solid   15.000     5.000

    Stretches
      line    color   type     from      to  billed  repeated
      center  yellow  broken  0.000  15.000   6.000     0.000
      edge    white   solid   0.000  15.000  15.000     5.000

    Gaps that need another pass: none

    Breaks to check against the plan: none

    Passes placed
      job     pass  heading  by wheel  sprayed
      City    1     up          6.000    6.000
      COUNTY  1     up         10.000   10.000
      COUNTY  2     down       10.000   10.000

    Passes not placed or billed: none

    == All roads (meters) ==

    Quantities
      color   type    billed  repeated
      white   solid   35.000     5.000
      yellow  broken   6.000     0.000
      41.000 billed + 5.000 repeated = 46.000 sprayed

    Quantities by job
      job     color   type    billed  repeated
      County  white   solid   35.000     5.000
      City    yellow  broken   6.000     0.000

    """
}

test "a road with no placed paint has no jobs' rows" {
  roads = [road_with_jobs([job("West", [lost(on(edge, [(0, 9000)]))])], "Route 9")]
  expect report_of(roads, by_job: true) == """
    == Route 9 (meters) ==

    Quantities: none
      0.000 billed + 0.000 repeated = 0.000 sprayed

    Quantities by job: none

    Stretches: none

    Gaps that need another pass: none

    Breaks to check against the plan: none

    Passes placed: none

    Passes not placed or billed
      job   pass  heading  reason                by wheel
      West  1     up       no known road marker     9.000

    """
}
