// The owner's cases for `check`, with all that each prints. The paint is given in millimeters.
import ./test_helpers/fixtures {
  broken_from, center, edge, going, lane, lost, marks_at, pass_along, pass_over, road,
}
import ./test_helpers/printout { check_of }

test "paint is cut where the plan changes type and where it ends" {
  moves = [(30_000, 100_000)] + going(:up, broken_from(109_000, 10)) + [(229_000, 320_000)]
  roads = [road([pass_along(:up, moves, line: 0)], "Route 9", [center])]
  rows = """
    Route 9,center,solid,0,134
    Route 9,center,broken,134,229
    Route 9,center,solid,229,300
    """
  expect check_of(roads, rows) == """
    == Route 9 (meters) ==

    Quantities
      color   type    as planned  wrong type  unplanned
      yellow  broken      23.000       7.000      0.000
      yellow  solid      141.000       0.000     20.000
      164.000 as planned + 7.000 wrong type + 20.000 unplanned = 191.000 billed

    Plan
      line    color   type       from       to  as planned  wrong type
      center  yellow  solid     0.000  134.000      70.000       7.000
      center  yellow  broken  134.000  229.000      23.000       0.000
      center  yellow  solid   229.000  300.000      71.000       0.000

    Paint that differs from the plan
      line    color   type    planned     from       to  billed
      center  yellow  broken  solid    109.000  134.000   7.000
      center  yellow  solid   -        300.000  320.000  20.000

    Gaps that need another pass
      line    color   type      from       to  to paint
      center  yellow  solid    0.000   30.000    30.000
      center  yellow  solid  100.000  109.000     9.000

    Passes not placed or billed: none

    """
}

test "a junction isn't a gap, and an unpainted line or row is" {
  moves = [(0, 100_000), (115_000, 200_000), (212_000, 300_000), (350_000, 400_000)]
  passes = [pass_along(:up, moves, line: 0), pass_over(:up, broken_from(0, 4), line: 2)]
  roads = [road(passes, "Route 9", [edge, center, lane])]
  rows = """
    Route 9,edge,solid,0,100
    Route 9,edge,solid,115,200
    Route 9,edge,dotted,200,212
    Route 9,edge,solid,212,400
    Route 9,center,broken,0,99
    Route 9,center,solid,108,400
    Route 9,lane,broken,0,15
    Route 9,lane,dotted,17,22.4
    Route 9,lane,broken,24,39
    """
  expect check_of(roads, rows) == """
    == Route 9 (meters) ==

    Quantities
      color  type    as planned  wrong type  unplanned
      white  broken      12.000       0.000      0.000
      white  solid      323.000       0.000      0.000
      335.000 as planned + 0.000 wrong type + 0.000 unplanned = 335.000 billed

    Plan
      line    color   type       from       to  as planned  wrong type
      edge    white   solid     0.000  100.000     100.000       0.000
      edge    white   solid   115.000  200.000      85.000       0.000
      edge    white   dotted  200.000  212.000       0.000       0.000
      edge    white   solid   212.000  400.000     138.000       0.000
      center  yellow  broken    0.000   99.000       0.000       0.000
      center  yellow  solid   108.000  400.000       0.000       0.000
      lane    white   broken    0.000   15.000       6.000       0.000
      lane    white   dotted   17.000   22.400       0.000       0.000
      lane    white   broken   24.000   39.000       6.000       0.000

    Paint that differs from the plan: none

    Gaps that need another pass
      line    color   type       from       to  to paint
      edge    white   dotted  200.000  212.000     3.000
      edge    white   solid   300.000  350.000    50.000
      center  yellow  broken    0.000   99.000    27.000
      center  yellow  solid   108.000  400.000   292.000
      lane    white   dotted   17.000   22.400     1.800

    Passes not placed or billed: none

    """
}

test "a dashed row's gaps are the report's, or else counted in whole cycles" {
  flawed = broken_from(0, 2) + marks_at([24_000], 1000) + broken_from(36_000, 2)
  passes = [
    pass_over(:up, flawed + broken_from(96_000, 2) + broken_from(168_000, 2), line: 0),
    pass_over(:up, broken_from(0, 3) + broken_from(42_000, 3), line: 1),
  ]
  roads = [road(passes, "Route 9", [center, lane])]
  rows = """
    Route 9,center,broken,0,65
    Route 9,center,broken,90,194.85
    Route 9,lane,broken,0,80.849
    """
  expect check_of(roads, rows) == """
    == Route 9 (meters) ==

    Quantities
      color   type    as planned  wrong type  unplanned
      white   broken      18.000       0.000      0.000
      yellow  broken      25.000       0.000      0.000
      43.000 as planned + 0.000 wrong type + 0.000 unplanned = 43.000 billed

    Plan
      line    color   type      from       to  as planned  wrong type
      center  yellow  broken   0.000   65.000      13.000       0.000
      center  yellow  broken  90.000  194.850      12.000       0.000
      lane    white   broken   0.000   80.849      18.000       0.000

    Paint that differs from the plan: none

    Gaps that need another pass
      line    color   type       from       to  to paint
      center  yellow  broken   25.000   27.000     2.000
      center  yellow  broken   51.000   65.000     3.000
      center  yellow  broken  111.000  168.000    12.000
      center  yellow  broken  183.000  194.850     3.000

    Passes not placed or billed: none

    """
}

test "touching rows are one however they're spelled, and unrecognized paint differs" {
  passes = [
    pass_along(:up, [(0, 40_000), (40_075, 72_000)], line: 0),
    pass_along(:down, [(72_000, 52_000)], line: 0),
    pass_along(:up, [(10_000, 11_000), (30_000, 31_500)], line: 1),
  ]
  roads = [road(passes, "Route 9", [edge, center])]
  rows = """
    route 9,EDGE,Solid,40.04,72.05
    route 9,center,solid,0,20
    route 9,edge,solid,-0.051,40.04
    """
  expect check_of(roads, rows) == """
    == Route 9 (meters) ==

    Quantities
      color   type          as planned  wrong type  unplanned
      white   solid             71.925       0.000      0.000
      yellow  unrecognized       0.000       1.000      1.500
      71.925 as planned + 1.000 wrong type + 1.500 unplanned = 74.425 billed

    Plan
      line    color   type     from      to  as planned  wrong type
      edge    white   solid  -0.051  40.040      40.000       0.000
      edge    white   solid  40.040  72.050      31.925       0.000
      center  yellow  solid   0.000  20.000       0.000       1.000

    Paint that differs from the plan
      line    color   type          planned    from      to  billed
      center  yellow  unrecognized  solid    10.000  11.000   1.000
      center  yellow  unrecognized  -        30.000  31.500   1.500

    Gaps that need another pass
      line    color   type     from      to  to paint
      edge    white   solid  -0.051   0.000     0.051
      edge    white   solid  40.000  40.075     0.075
      center  yellow  solid   0.000  10.000    10.000
      center  yellow  solid  11.000  20.000     9.000

    Passes not placed or billed: none

    """
}

test "several roads, a lost pass, and rows that aren't in the log" {
  placed = pass_along(:up, [(0, 50_000)], line: 0)
  roads = [
    road([placed, lost(placed)], "Route 9", [edge], job: "Monday"),
    road([pass_over(:up, broken_from(0, 3), line: 0)], "Mill Lane", [center]),
  ]
  rows = """
    Route 12,edge,solid,0,500
    Route 9,edge,solid,0,100
    Mill Lane,centre,broken,0,27
    """
  expect check_of(roads, rows) == """
    == Route 9 (meters) ==

    Quantities
      color  type   as planned  wrong type  unplanned
      white  solid      50.000       0.000      0.000
      50.000 as planned + 0.000 wrong type + 0.000 unplanned = 50.000 billed

    Plan
      line  color  type    from       to  as planned  wrong type
      edge  white  solid  0.000  100.000      50.000       0.000

    Paint that differs from the plan: none

    Gaps that need another pass
      line  color  type     from       to  to paint
      edge  white  solid  50.000  100.000    50.000
      Passes that weren't placed may have painted some of these.

    Passes not placed or billed
      job     pass  heading  reason                by wheel
      Monday  2     up       no known road marker    50.000

    == Mill Lane (meters) ==

    Quantities
      color   type    as planned  wrong type  unplanned
      yellow  broken       0.000       0.000      9.000
      0.000 as planned + 0.000 wrong type + 9.000 unplanned = 9.000 billed

    Plan: none

    Paint that differs from the plan
      line    color   type    planned   from      to  billed
      center  yellow  broken  -        0.000  27.000   9.000

    Gaps that need another pass: none

    Passes not placed or billed: none

    == All roads (meters) ==

    Quantities
      color   type    as planned  wrong type  unplanned
      white   solid       50.000       0.000      0.000
      yellow  broken       0.000       0.000      9.000
      50.000 as planned + 0.000 wrong type + 9.000 unplanned = 59.000 billed

    == Not in this log (meters) ==

    Plan
      road       line    type     from       to
      Route 12   edge    solid   0.000  500.000
      Mill Lane  centre  broken  0.000   27.000

    """
}

test "a row that ends or begins in a missing dash has a gap for its part, if over the tolerance" {
  passes = [
    pass_over(:up, broken_from(0, 3) + broken_from(48_000, 3), line: 0),
    pass_over(:up, broken_from(0, 3) + broken_from(60_000, 2), line: 1),
    pass_over(:up, broken_from(0, 3) + broken_from(48_000, 3), line: 2),
  ]
  rows = """
    R,center,broken,0,38
    R,lane,broken,37,75
    R,edge,broken,0,36.15
    """
  expect check_of([road(passes, "R", [center, lane, edge])], rows) == """
    == R (meters) ==

    Quantities
      color   type    as planned  wrong type  unplanned
      white   broken      15.000       0.000     18.000
      yellow  broken       9.000       0.000      9.000
      24.000 as planned + 0.000 wrong type + 27.000 unplanned = 51.000 billed

    Plan
      line    color   type      from      to  as planned  wrong type
      center  yellow  broken   0.000  38.000       9.000       0.000
      lane    white   broken  37.000  75.000       6.000       0.000
      edge    white   broken   0.000  36.150       9.000       0.000

    Paint that differs from the plan
      line    color   type    planned    from      to  billed
      center  yellow  broken  -        48.000  75.000   9.000
      lane    white   broken  -         0.000  27.000   9.000
      edge    white   broken  -        48.000  75.000   9.000

    Gaps that need another pass
      line    color   type      from      to  to paint
      center  yellow  broken  36.000  38.000     2.000
      lane    white   broken  37.000  51.000     5.000

    Passes not placed or billed: none

    """
}
