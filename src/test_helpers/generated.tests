// The paint and the patterns that tests can take as generated parameters.
import ../log { Heading, Pass }
import ../paint { Span }
import ../patterns { Pattern }
import ../samples
import ./fixtures { pass_over, sample_patterns }

// Picks a length from a range, from 0 for the least to 100 for the most.
pub type Percent = Int where 0 <= it <= 100

pub fn pick(percent: Percent, least: Int, most: Int) -> Int {
  least + (most - least) * percent / 100
}

// The sample's patterns, in their order.
pub type SampleType = solid | broken | dotted

pub fn SampleType.pattern(self) -> Pattern { sample_patterns[Int(self)] }

// A mark and the hole after it. Their lengths are near those of the patterns in drawing.tests.
pub table Stride | paint: Int | bare: Int {
  wide_dash      | 4          | 8
  close_dash     | 4          | 2
  before_a_miss  | 4          | 20
  short_dash     | 2          | 10
  solid          | 9          | 3
  speck          | 1          | 1
  before_a_break | 4          | 40
}

pub type Shift = Int where 0 <= it <= 40

// How far off a dash and the space after it are, in tolerances.
pub type Slip = Int where -1 <= it <= 1
pub data Dash { paint: Slip, space: Slip }

// A flawless run of dashes, which follows `lead` of bare road.
pub data Run { lead: Shift, first_two: [Dash; 2], others: List<Dash> }
pub data FlawlessCoat { heading: Heading, runs: List<Run> }

// Returns the dashes of each run.
pub fn FlawlessCoat.lay_out(self, pattern: Pattern) -> List<List<Span>> {
  var runs = List<List<Span>>(), start = 0
  for run in @runs {
    var dashes = List<Span>()
    start += run.lead
    for dash in run.first_two[..] + run.others {
      end = start + pattern.paint + dash.paint * pattern.tolerance
      dashes.push(Span { start, end })
      start = end + pattern.space + dash.space * pattern.tolerance
    }

    runs.push(dashes)
  }

  runs
}

pub fn FlawlessCoat.pass(self, pattern: Pattern) -> Pass {
  pass_over(@heading, @lay_out(pattern).flat_map(run => run))
}

pub type Length = Int where 1 <= it <= 8
pub type Tolerance = Int where 0 <= it <= 2
pub data Shape { paint: Length, space: Length, tolerance: Tolerance }

// A solid pattern, and each of the dashed ones that the program accepts beside those before it.
pub fn accepted_patterns(solid: Length, shapes: [Shape]) -> List<Pattern> {
  var text = "{samples.patterns.lines()[0]}\nsolid,solid,{solid},0,0,20\n"
  for number, shape in shapes {
    tolerance = min(shape.tolerance, min(shape.paint - 1, shape.space / 2))
    longer = "{text}p{number},dashed,{shape.paint},{shape.space},{tolerance},60\n"
    _ = patterns.parse(longer) catch _ { continue }
    text = longer
  }

  patterns.parse(text)
}
