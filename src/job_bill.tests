import ./log { Color }
import ./road_paint
import ./samples
import ./test_helpers/fixtures { sample_patterns }

// Tuesday's patch closes a hole of 6 m and overlaps 9, and its center line is all a second coat.
test "where two jobs of the sample shift painted, only the first is billed" {
  road = survey.survey(samples.shift())[0]
  jobs = by_job(by_pass(road, road_paint.painted_lines(road, sample_patterns)))
  expect jobs == [
    JobBill {
      job: "Monday",
      rows: [
        row(:white, "solid", 1140, 20),
        row(:yellow, "broken", 93, 0),
        row(:yellow, "solid", 201, 0),
      ],
    },
    JobBill { job: "Tuesday", rows: [row(:white, "solid", 6, 9), row(:yellow, "solid", 0, 100)] },
  ]
}

fn row(color: Color, line_type: Text, billed_m: Int, repeated_m: Int) -> Quantity {
  Quantity {
    color,
    line_type,
    tally: Tally { billed: billed_m * 1000, repeated: repeated_m * 1000 },
  }
}
