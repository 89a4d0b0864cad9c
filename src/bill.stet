// Gathers a road's placed sprays into painted lines, and adds them up by color and line type.
import ./log { Color, Line }
import ./paint { Mark, Span }
import ./patterns { Pattern }
import ./stretches { Stretch }
import ./survey { SurveyedRoad }
import ./wheel { Spray }

pub data PaintedLine { line: Line, stretches: List<Stretch> }

pub data Tally { billed: Int = 0, repeated: Int = 0 }
pub data Quantity { color: Color, line_type: Text, tally: Tally }

pub spec fn sprayed_on(marks: [Mark]) -> Int {
  marks.sum(mark => mark.span.length() + mark.repeated)
}

pub spec fn PaintedLine.sprayed(self) -> Int {
  @stretches.sum(stretch => sprayed_on(stretch.marks))
}

// The line's marks don't overlap, and cover just what the sprays do.
pub spec fn PaintedLine.is_painted_once_by(self, sprays: [Span]) -> Bool {
  marks = @stretches.flat_map(stretch => stretch.marks)
  (every i in 0..marks.size, j in 0..i { marks[j].span.end < marks[i].span.start })
    and every millimeter: Int {
      paint.is_marked(marks, millimeter) == paint.is_sprayed(sprays, millimeter)
    }
}

pub spec fn spans_on(sprays: [Spray], line: Int) -> [Span] {
  sprays.filter(spray => spray.line == line).map(spray => spray.span)
}

pub fn painted_lines(road: SurveyedRoad, known: [Pattern]) -> List<PaintedLine> {
  // The lines account for all the spray of the placed passes, and for no other.
  claim result.sum(line => line.sprayed()) == road.placed_sprays().sum(spray => spray.span.length())

  // Each line is made of its own sprays, whichever pass, job or heading they came from.
  claim result.size == road.lines.size
  claim every at in 0..result.size {
    result[at].line == road.lines[at]
      and result[at].is_painted_once_by(spans_on(road.placed_sprays(), at))
  }

  by_line = spans_by_line(road.placed_sprays(), road.lines.size)
  var painted = List<PaintedLine>()
  for at, spans in by_line {
    invariant painted.size == at

    painted.push(paint_line(road.lines[at], spans, known))
  }

  painted
}

fn spans_by_line(sprays: [Spray], line_count: Size) -> List<List<Span>> {
  claim result.sum(spans => spans.sum(span => span.length()))
    == sprays.sum(spray => spray.span.length())
  claim result.size == line_count
  claim every line in 0..line_count { result[line] == spans_on(sprays, line) }

  var by_line = List.filled(line_count, List<Span>())
  for spray in sprays { by_line[spray.line].push(spray.span) }

  by_line
}

fn paint_line(line: Line, sprays: [Span], known: [Pattern]) -> PaintedLine {
  claim result.sprayed() == sprays.sum(span => span.length())
  claim result.line == line and result.is_painted_once_by(sprays)

  found = stretches.recognize(paint.merge(sprays), known)
  proof sum_by_stretch(found)
  PaintedLine { line, stretches: found }
}

proof fn sum_by_stretch(found: [Stretch]) {
  claim found.sum(stretch => sprayed_on(stretch.marks))
    == sprayed_on(found.flat_map(stretch => stretch.marks))
}

pub fn tally(marks: [Mark]) -> Tally {
  claim result.billed == marks.sum(mark => mark.span.length())
  claim result.billed + result.repeated == sprayed_on(marks)

  Tally {
    billed: marks.sum(mark => mark.span.length()),
    repeated: marks.sum(mark => mark.repeated),
  }
}

// Returns a row for each color and line type that was painted.
pub fn quantities(lines: [PaintedLine]) -> List<Quantity> {
  // The marks are what's billed, and the rest of the spray is repeated.
  claim result.sum(row => row.tally.billed) == lines.sum(
    line => line.stretches.sum(stretch => stretch.marks.sum(mark => mark.span.length()))
  )
  claim result.sum(row => row.tally.billed + row.tally.repeated)
    == lines.sum(line => line.sprayed())

  var rows = List<Quantity>()
  for painted in lines {
    for stretch in painted.stretches {
      add_to_row(edit rows, Quantity {
        color: painted.line.color,
        line_type: stretch.line_type(),
        tally: tally(stretch.marks),
      })
    }
  }

  rows.sorted_by(row => (Int(row.color), row.line_type == patterns.unrecognized, row.line_type[..]))
}

fn add_to_row(edit rows: List<Quantity>, take added: Quantity) {
  if rows.find_where(row => row.color == added.color and row.line_type == added.line_type)
      is some(at) {
    rows[at].tally.billed += added.tally.billed
    rows[at].tally.repeated += added.tally.repeated
  } else {
    rows.push(added)
  }
}
