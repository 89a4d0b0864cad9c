// Gathers a road's placed sprays into painted lines, and adds them up by color and line type.
import ./log { Color, Line }
import ./paint { Coat, Mark, Span }
import ./patterns { Pattern }
import ./stretches { Stretch }
import ./survey { SurveyedRoad }
import ./wheel { Spray }

pub data PaintedLine { line: Line, stretches: List<Stretch> }

pub data Tally { billed: Int = 0, repeated: Int = 0 }
pub data Quantity { color: Color, line_type: Text, tally: Tally }

pub spec fn sprayed_on(marks: [Mark]) -> Int {
  marks.sum(mark => mark.span.length() + mark.repeated)
}

pub spec fn PaintedLine.sprayed(self) -> Int {
  @stretches.sum(stretch => sprayed_on(stretch.marks))
}

// The line's marks don't overlap, and cover just what the sprays do.
pub spec fn PaintedLine.is_painted_once_by(self, sprays: [Span]) -> Bool {
  marks = @stretches.flat_map(stretch => stretch.marks)
  (every i in 0..marks.size, j in 0..i { marks[j].span.end < marks[i].span.start })
    and every millimeter: Int {
      paint.is_marked(marks, millimeter) == paint.is_sprayed(sprays, millimeter)
    }
}

pub spec fn spans_on(sprays: [Spray], line: Int) -> [Span] {
  sprays.filter(spray => spray.line == line).map(spray => spray.span)
}

pub fn painted_lines(road: SurveyedRoad, known: [Pattern]) -> List<PaintedLine> {
  // The lines account for all the spray of the placed passes, and for no other.
  claim result.sum(line => line.sprayed()) == road.placed_sprays().sum(spray => spray.span.length())

  // Each line is made of its own sprays, whichever pass, job or heading they came from.
  claim result.size == road.lines.size
  claim every at in 0..result.size {
    result[at].line == road.lines[at]
      and result[at].is_painted_once_by(spans_on(road.placed_sprays(), at))
  }

  by_line = coats_by_line(road)
  var painted = List<PaintedLine>()
  for at, coats in by_line {
    invariant painted.size == at

    painted.push(paint_line(road.lines[at], coats, known))
  }

  painted
}

spec fn spans_in(coats: [Coat]) -> [Span] { coats.flat_map(coat => coat) }
spec fn length_of(coats: [Coat]) -> Int { spans_in(coats).sum(span => span.length()) }

fn coats_by_line(road: SurveyedRoad) -> List<List<Coat>> {
  claim result.sum(coats => length_of(coats))
    == road.placed_sprays().sum(spray => spray.span.length())
  claim result.size == road.lines.size
  claim every line in 0..result.size {
    spans_in(result[line]) == spans_on(road.placed_sprays(), line)
  }

  var by_line = List.filled(road.lines.size, List<Coat>())
  for at, pass in road.passes {
    invariant by_line.sum(coats => length_of(coats))
      == survey.placed_by(road.passes[..at]).sum(spray => spray.span.length())
    invariant every line in 0..by_line.size {
      spans_in(by_line[line]) == spans_on(survey.placed_by(road.passes[..at]), line)
    }

    if pass.placement is :placed(placed) { add_pass(edit by_line, placed) }
  }

  by_line
}

// Adds a coat to each line that a pass painted.
fn add_pass(edit by_line: [List<Coat>], sprays: [Spray]) {
  claim by_line.sum(coats => length_of(coats))
    == (old by_line).sum(coats => length_of(coats)) + sprays.sum(spray => spray.span.length())
  claim every line in 0..by_line.size {
    spans_in(by_line[line]) == spans_in((old by_line)[line]) + spans_on(sprays, line)
  }

  groups = sprays.group_by(spray => spray.line)
  proof sum_by_groups(sprays, spray => spray.line, groups, spray => spray.span.length())
  for line, on_line in groups {
    invariant by_line.sum(coats => length_of(coats))
        + _rest.entry_list().sum(entry => entry.value.sum(spray => spray.span.length()))
      == (old by_line).sum(coats => length_of(coats)) + sprays.sum(spray => spray.span.length())
    invariant every other in 0..by_line.size {
      spans_in(by_line[other])
        == spans_in((old by_line)[other])
          + if _rest.has(other) { [] } else { spans_on(sprays, other) }
    }

    by_line[line].push(on_line.map(spray => spray.span))
  }
}

fn paint_line(line: Line, coats: [Coat], known: [Pattern]) -> PaintedLine {
  claim result.sprayed() == length_of(coats)
  claim result.line == line and result.is_painted_once_by(spans_in(coats))

  found = stretches.recognize(coats, known)
  proof sum_by_stretch(found)
  PaintedLine { line, stretches: found }
}

proof fn sum_by_stretch(found: [Stretch]) {
  claim found.sum(stretch => sprayed_on(stretch.marks))
    == sprayed_on(found.flat_map(stretch => stretch.marks))
}

pub fn tally(marks: [Mark]) -> Tally {
  claim result.billed == marks.sum(mark => mark.span.length())
  claim result.billed + result.repeated == sprayed_on(marks)

  Tally {
    billed: marks.sum(mark => mark.span.length()),
    repeated: marks.sum(mark => mark.repeated),
  }
}

// Returns a row for each color and line type that was painted.
pub fn quantities(lines: [PaintedLine]) -> List<Quantity> {
  // The marks are what's billed, and the rest of the spray is repeated.
  claim result.sum(row => row.tally.billed) == lines.sum(
    line => line.stretches.sum(stretch => stretch.marks.sum(mark => mark.span.length()))
  )
  claim result.sum(row => row.tally.billed + row.tally.repeated)
    == lines.sum(line => line.sprayed())

  var rows = List<Quantity>()
  for painted in lines {
    for stretch in painted.stretches {
      add_to_row(edit rows, Quantity {
        color: painted.line.color,
        line_type: stretch.line_type(),
        tally: tally(stretch.marks),
      })
    }
  }

  rows.sorted_by(row => (Int(row.color), row.line_type == patterns.unrecognized, row.line_type[..]))
}

fn add_to_row(edit rows: List<Quantity>, take added: Quantity) {
  if rows.find_where(row => row.color == added.color and row.line_type == added.line_type)
      is some(at) {
    rows[at].tally.billed += added.tally.billed
    rows[at].tally.repeated += added.tally.repeated
  } else {
    rows.push(added)
  }
}
