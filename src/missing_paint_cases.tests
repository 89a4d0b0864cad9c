// Cases of lines that lack some of their paint, which is given in millimeters. A case that's about
// what a second coat does goes in repainting_cases.tests.
import ./test_helpers/fixtures {
  broken_at, marks_at, pass_along, pass_over, road, warning_patterns,
}
import ./test_helpers/printout {
  Listed, ends_under, listed_under, report_of, report_on, rows_under, stretches_of,
}

test "a hole in a solid line is a gap from over the tolerance up to max_gap, and then a break" {
  length = each(50, 51, 20_000, 20_001)
  hole = Listed { from: 5000, to: 5000 + length, length }
  printed = report_on([pass_along(:up, [(0, hole.from), (hole.to, hole.to + 5000)])])
  expect listed_under(printed, "Gaps") == if length is 51 | 20_000 { [hole] } else { [] }
  expect listed_under(printed, "Breaks") == if length == 20_001 { [hole] } else { [] }
}

test "a dash whose remains look just like another pattern is read as that, with no gap" {
  printed = report_on([
    pass_along(:up, [
      (0, 3000),
      (12_000, 15_000),
      (24_000, 24_600),
      (26_400, 27_000),
      (36_000, 39_000),
      (48_000, 51_000),
    ]),
  ])
  expect rows_under(printed, "Stretches").map(row => row[2]) == ["broken", "dotted", "broken"]
  expect rows_under(printed, each("Gaps", "Breaks")).is_empty()
}

test "a hole between specks is a break if it's longer than every pattern's cycle" {
  printed =
    report_on([pass_along(:up, [(0, 200), (12_200, 12_400), (24_425, 24_625), (63_625, 63_825)])])
  expect stretches_of(printed) == ["unrecognized 0.000 63.825 0.800 0.000"]
  expect rows_under(printed, "Gaps").is_empty()
  expect ends_under(printed, "Breaks") == [(12_400, 24_425), (24_625, 63_625)]
}

test "a lone dash that's long enough to be solid is still a dash when the spaces are a little off" {
  roads = [road([pass_over(:up, marks_at([0, 9100, 27_300, 45_500, 63_700, 72_800], 6000))])]
  expect report_of(roads, warning_patterns) == """
    == R (meters) ==

    Quantities
      color   type     billed  repeated
      yellow  warning  36.000     0.000
      36.000 billed + 0.000 repeated = 36.000 sprayed

    Stretches
      line    color   type      from      to  billed  repeated
      center  yellow  warning  0.000  78.800  36.000     0.000

    Gaps that need another pass
      line    color   type       from      to  to paint
      center  yellow  warning  18.100  24.100     6.000
      center  yellow  warning  36.300  42.300     6.000
      center  yellow  warning  54.500  60.500     6.000

    Breaks to check against the plan: none

    Passes placed
      job  pass  heading  by wheel  sprayed
      J    1     up         36.000   36.000

    Passes not placed or billed: none

    """
}

test "a lone dash joins its line if each missing dash and space is within the tolerance" {
  roads = [
    road([pass_over(:up, broken_at([0, 12_100, 24_200, 48_400, 72_600, 84_700, 96_800]))], "A"),
    road(
      [
        pass_over(:up, broken_at([0, 12_000, 36_450])),
        pass_over(:up, broken_at([0, 12_000, 36_475]), line: 1),
        pass_over(:up, broken_at([0, 35_250, 47_250]), line: 2),
        pass_over(:up, broken_at([0, 35_225, 47_225]), line: 3),
      ],
      "B",
    ),
  ]
  expect report_of(roads) == """
    == A (meters) ==

    Quantities
      color   type    billed  repeated
      yellow  broken  21.000     0.000
      21.000 billed + 0.000 repeated = 21.000 sprayed

    Stretches
      line    color   type     from      to  billed  repeated
      center  yellow  broken  0.000  99.800  21.000     0.000

    Gaps that need another pass
      line    color   type      from      to  to paint
      center  yellow  broken  36.200  39.200     3.000
      center  yellow  broken  60.400  63.400     3.000

    Breaks to check against the plan: none

    Passes placed
      job  pass  heading  by wheel  sprayed
      J    1     up         21.000   21.000

    Passes not placed or billed: none

    == B (meters) ==

    Quantities
      color   type          billed  repeated
      white   broken        21.000     0.000
      white   unrecognized   6.000     0.000
      yellow  broken         9.000     0.000
      36.000 billed + 0.000 repeated = 36.000 sprayed

    Stretches
      line    color   type            from      to  billed  repeated
      center  yellow  broken         0.000  39.450   9.000     0.000
      lane    white   broken         0.000  15.000   6.000     0.000
      lane    white   unrecognized  36.475  39.475   3.000     0.000
      edge    white   broken         0.000  50.250   9.000     0.000
      turn    white   unrecognized   0.000   3.000   3.000     0.000
      turn    white   broken        35.225  50.225   6.000     0.000

    Gaps that need another pass
      line    color   type      from      to  to paint
      center  yellow  broken  24.000  27.000     3.000
      edge    white   broken  12.000  27.000     6.000

    Breaks to check against the plan
      line  color    from      to  length
      lane  white  15.000  36.475  21.475
      turn  white   3.000  35.225  32.225

    Passes placed
      job  pass  heading  by wheel  sprayed
      J    1     up          9.000    9.000
      J    2     up          9.000    9.000
      J    3     up          9.000    9.000
      J    4     up          9.000    9.000

    Passes not placed or billed: none

    == All roads (meters) ==

    Quantities
      color   type          billed  repeated
      white   broken        21.000     0.000
      white   unrecognized   6.000     0.000
      yellow  broken        30.000     0.000
      57.000 billed + 0.000 repeated = 57.000 sprayed

    """
}

test "a hole with no gap is a break if it's longer than one and a half spaces" {
  passes = [
    pass_over(:up, broken_at([0, 12_000, 24_000, 36_000, 60_000, 72_000, 84_000])),
    pass_over(:up, broken_at([5000, 17_000, 29_000, 41_000])),
    pass_over(:up, broken_at([0, 12_000, 28_500, 40_500]), line: 1),
    pass_over(:up, broken_at([0, 12_000, 28_525, 40_525]), line: 2),
  ]
  expect report_on(passes) == """
    == R (meters) ==

    Quantities
      color   type    billed  repeated
      white   broken  24.000     0.000
      yellow  broken  33.000     0.000
      57.000 billed + 0.000 repeated = 57.000 sprayed

    Stretches
      line    color   type     from      to  billed  repeated
      center  yellow  broken  0.000  87.000  33.000     0.000
      lane    white   broken  0.000  43.500  12.000     0.000
      edge    white   broken  0.000  43.525  12.000     0.000

    Gaps that need another pass: none

    Breaks to check against the plan
      line    color     from      to  length
      center  yellow  44.000  60.000  16.000
      edge    white   15.000  28.525  13.525

    Passes placed
      job  pass  heading  by wheel  sprayed
      J    1     up         21.000   21.000
      J    2     up         12.000   12.000
      J    3     up         12.000   12.000
      J    4     up         12.000   12.000

    Passes not placed or billed: none

    """
}
