// Cases of dashes that are painted over, by another pass or the same one. Paint is in millimeters.
import ./log { Pass }
import ./paint { Span }
import ./test_helpers/fixtures {
  broken_at, broken_from, going, marks_at, pass_along, pass_over, warning_patterns, with_run_ups,
}
import ./test_helpers/printout {
  Listed, ends_under, listed_under, report_on, rows_under, stretches_of,
}

// Returns the rows of the stretches, gaps and breaks that the sample patterns give.
fn findings(passes: [Pass]) -> List<Text> {
  printed = report_on(passes)
  ["Stretches", "Gaps", "Breaks"].flat_map(
    section => rows_under(printed, section).map(row => "{section}: {row[2..].join(" ")}")
  )
}

test "a second coat of dashes is still dashes, however far out of step" {
  first = pass_over(:up, broken_from(0))
  expect findings([first, pass_over(:down, broken_from(2100))])
    == ["Stretches: broken 0.000 53.100 25.500 4.500"]
  expect findings([first, pass_over(:up, broken_from(200))])
    == ["Stretches: broken 0.000 51.200 16.000 14.000"]
  expect findings([first, pass_over(:down, broken_from(6000))])
    == ["Stretches: broken 0.000 57.000 30.000 0.000"]
}

test "a dash is a gap only if both coats missed it" {
  flawed = pass_over(:up, broken_from(0, missed: 2))
  expect findings([flawed, pass_over(:down, broken_from(200, missed: 2))])
    == ["Stretches: broken 0.000 51.200 12.800 11.200", "Gaps: broken 24.200 27.200 3.000"]
  expect findings([pass_over(:down, broken_from(2100)), flawed])
    == ["Stretches: broken 0.000 53.100 23.400 3.600"]
}

test "a dash that's touched up out of step is still a dash" {
  touch_up = pass_over(:down, [Span { start: 26_100, end: 29_100 }])
  expect findings([pass_over(:up, broken_from(0)), touch_up])
    == ["Stretches: broken 0.000 51.000 17.100 0.900"]
}

test "a solid line painted over dashes is solid" {
  solid = pass_over(:down, [Span { start: 24_000, end: 60_000 }])
  expect findings([pass_over(:up, broken_from(0)), solid])
    == ["Stretches: broken 0.000 15.000 6.000 0.000", "Stretches: solid 24.000 60.000 36.000 9.000"]
}

test "long marks that no pass shows to be dashes are solid" {
  marks = marks_at([0, 12_000, 24_000], 5100)
  expect findings([pass_over(:up, marks)]) == [
    "Stretches: solid 0.000 29.100 15.300 0.000",
    "Gaps: solid 5.100 12.000 6.900",
    "Gaps: solid 17.100 24.000 6.900",
  ]
}

test "dashes that are repainted after backing up are still dashes" {
  moves = going(:up, broken_from(0)) + going(:up, broken_from(2100))
  expect findings([pass_along(:up, moves)]) == ["Stretches: broken 0.000 53.100 25.500 4.500"]
}

test "dashes that are repainted in reverse are still dashes" {
  moves = going(:down, broken_from(21_000)) + going(:up, broken_from(20_700))
  expect findings([pass_along(:down, moves)]) == ["Stretches: broken 20.700 72.000 16.500 13.500"]
}

test "a pass that backs up for a run at each dash lays one coat" {
  passes =
    [0, 6000].map(start => pass_along(:up, with_run_ups(going(:up, broken_from(start)), 1500)))
  expect findings(passes) == ["Stretches: broken 0.000 57.000 30.000 0.000"]
}

test "a pass that repaints each dash before the next has no coat that shows them to be dashes" {
  expect findings([pass_over(:up, broken_from(0)[..2] + broken_from(2100)[..2])])
    == ["Stretches: solid 0.000 17.100 10.200 1.800", "Gaps: solid 5.100 12.000 6.900"]
}

test "dashes that are each laid against the way of the work are each a coat" {
  passes = [0, 6000].map(start => pass_along(:up, going(:up, broken_from(start)).reversed()))
  expect findings(passes[..1]) == ["Stretches: broken 0.000 51.000 15.000 0.000"]
  expect findings(passes) == ["Stretches: unrecognized 0.000 57.000 30.000 0.000"]
}

test "a dash in which the truck rolls back with its gun open is split among coats" {
  passes = [0, 2100].map(start => {
    rolled: List<(Int, Int)> = [(24_000, 25_500), (25_500, 25_490), (25_490, 27_000)]
    moves = going(:up, broken_from(start))
    pass_along(
      :up,
      moves[..2] + rolled.map(((from, to)) => (start + from, start + to)) + moves[3..],
    )
  })

  expect findings(passes[..1]) == ["Stretches: broken 0.000 51.000 15.000 0.020"]
  expect findings(passes) == [
    "Stretches: broken 0.000 17.100 10.200 1.800",
    "Stretches: solid 24.000 29.100 5.100 0.940",
    "Stretches: broken 36.000 53.100 10.200 1.800",
  ]
}

test "patching what's listed leaves no new gap where the first coat restarted out of step" {
  first_coat = pass_over(:up, broken_at([0, 12_000, 53_000, 65_000, 101_000, 113_000]))
  expect ends_under(report_on([first_coat]), "Gaps") == [(24_000, 39_000), (77_000, 92_000)]

  patched = report_on([first_coat, pass_over(:down, broken_at([24_000, 36_000, 77_000, 89_000]))])
  expect rows_under(patched, "Gaps").is_empty()
  expect ends_under(patched, "Breaks") == [(39_000, 53_000)]
}

test "a hole in a solid line is listed on both sides of an old dash that shows through" {
  printed = report_on([
    pass_over(:up, broken_at([0, 12_000, 24_000, 36_000, 48_000, 60_000, 72_000, 84_000, 96_000])),
    pass_over(:up, [Span { start: 0, end: 44_000 }, Span { start: 56_000, end: 100_000 }]),
  ])
  expect stretches_of(printed) == [
    "solid 0.000 44.000 44.000 12.000",
    "broken 48.000 51.000 3.000 0.000",
    "solid 56.000 100.000 44.000 12.000",
  ]
  expect rows_under(printed, "Gaps").is_empty()
  expect ends_under(printed, "Breaks") == [(44_000, 48_000), (51_000, 56_000)]
}

test "a coat's own hole counts only where its known dash makes that end of the mark" {
  (touch_up, hole) = each((15_000, (18_000, 34_000)), (31_000, (15_000, 31_000)))
  printed = report_on([
    pass_over(:up, broken_at([0, 12_000, 34_000, 46_000])),
    pass_over(:up, broken_at([touch_up])),
  ])
  expect stretches_of(printed) == ["broken 0.000 49.000 15.000 0.000"]
  expect rows_under(printed, "Gaps").is_empty()
  expect ends_under(printed, "Breaks") == [hole]
}

test "where several coats make one end, the longest of their holes counts, in any order" {
  passes = [
    pass_over(:up, broken_at([8000, 20_000, 44_000, 56_000])),
    pass_over(:up, broken_at([0, 12_000, 39_000, 51_000])),
    pass_over(:up, broken_at([8000, 20_000, 39_000, 51_000])),
  ]
  order = each([0, 1, 2], [0, 2, 1], [1, 0, 2], [1, 2, 0], [2, 0, 1], [2, 1, 0])
  printed = report_on(order.map(at => passes[at]))
  expect stretches_of(printed) == ["broken 0.000 59.000 24.000 12.000"]
  expect listed_under(printed, "Gaps") == [Listed { from: 32_000, to: 35_000, length: 3000 }]
  expect ends_under(printed, "Breaks").is_empty()
}

test "a coat's own hole lies between dashes of one pattern" {
  printed = report_on([
    pass_along(:up, [(8000, 11_000), (20_000, 23_000), (47_000, 47_600), (49_400, 50_000)]),
    pass_over(:up, broken_at([0, 12_000, 36_000])),
  ])
  expect stretches_of(printed)
    == ["broken 0.000 39.000 15.000 0.000", "dotted 47.000 50.000 1.200 0.000"]
  expect rows_under(printed, each("Gaps", "Breaks")).is_empty()
}

test "a second coat's long piece leaves a dash a dash, unless it's long enough to be solid" {
  passes = [
    pass_over(:up, broken_at([0, 12_000, 24_000, 36_000, 48_000])),
    pass_over(:up, marks_at([1900, 13_900, 25_900, 37_900, 49_900], 3200)),
    pass_over(:up, broken_at([0, 12_000, 24_000]), line: 1),
    pass_over(:up, marks_at([24_000], 4975), line: 1),
    pass_over(:up, broken_at([0, 12_000, 24_000]), line: 2),
    pass_over(:up, marks_at([24_000], 5000), line: 2),
  ]
  expect report_on(passes) == """
    == R (meters) ==

    Quantities
      color   type    billed  repeated
      white   broken  16.975     3.000
      white   solid    5.000     3.000
      yellow  broken  25.500     5.500
      47.475 billed + 11.500 repeated = 58.975 sprayed

    Stretches
      line    color   type      from      to  billed  repeated
      center  yellow  broken   0.000  53.100  25.500     5.500
      lane    white   broken   0.000  28.975  10.975     3.000
      edge    white   broken   0.000  15.000   6.000     0.000
      edge    white   solid   24.000  29.000   5.000     3.000

    Gaps that need another pass: none

    Breaks to check against the plan: none

    Passes placed
      job  pass  heading  by wheel  sprayed
      J    1     up         15.000   15.000
      J    2     up         16.000   16.000
      J    3     up          9.000    9.000
      J    4     up          4.975    4.975
      J    5     up          9.000    9.000
      J    6     up          5.000    5.000

    Passes not placed or billed: none

    """
}

test "a long dash that two coats missed is a break where they're too far out of step for a gap" {
  passes = [
    pass_over(:up, marks_at([0, 9000, 18_000, 36_000, 45_000, 54_000], 6000)),
    pass_over(:up, marks_at([3100, 12_100, 21_100, 39_100, 48_100, 57_100], 6000)),
  ]
  expect report_on(passes, warning_patterns) == """
    == R (meters) ==

    Quantities
      color   type     billed  repeated
      yellow  warning  54.200    17.800
      54.200 billed + 17.800 repeated = 72.000 sprayed

    Stretches
      line    color   type      from      to  billed  repeated
      center  yellow  warning  0.000  63.100  54.200    17.800

    Gaps that need another pass: none

    Breaks to check against the plan
      line    color     from      to  length
      center  yellow  27.100  36.000   8.900

    Passes placed
      job  pass  heading  by wheel  sprayed
      J    1     up         36.000   36.000
      J    2     up         36.000   36.000

    Passes not placed or billed: none

    """
}
