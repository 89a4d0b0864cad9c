import ./log { Log }
import ./road_paint
import ./samples
import ./survey
import ./test_helpers/fixtures { sample_patterns }

fn rows_of(sample: Log) -> List<(Color, Text, Int, Int)> {
  lines = road_paint.painted_lines(survey.survey(sample)[0], sample_patterns)
  quantities(lines).map(row => (row.color, row.line_type, row.tally.billed, row.tally.repeated))
}

// White is 596 m of north edge and 550 m of south edge. The patch overlaps 9 m, and the restart 20.
// The broken line has 31 dashes, and the lost pass adds none.
test "the sample shift's quantities" {
  expect rows_of(samples.shift()) == [
    (:white, "solid", 1_146_000, 29_000),
    (:yellow, "broken", 93_000, 0),
    (:yellow, "solid", 201_000, 100_000),
  ]
}

test "dashes painted in both directions are billed once" {
  expect rows_of(samples.highway(3))
    == [(:white, "solid", 6_000_000, 0), (:yellow, "broken", 750_000, 750_000)]
}
