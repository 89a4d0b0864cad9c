import ./decoder { decode }
import ./log { Color, Line }

test "what's written reads back the same" (
  markers: Map<u16, u32>,
  colors: List<Color>,
  jobs: List<List<Pass>>,
) {
  road = Road {
    name: "Côte d'Or",
    markers,
    lines: List.filled_by(colors.size, i => Line { name: "line {i}", color: colors[i] }),
    jobs: jobs.map(passes => Job { name: "x".repeat(255), passes }),
  }

  written = Log { roads: [road, Road { ..road, name: "A7" }] }
  expect decode(encode(written)) == written
}
