// Gathers a road's placed sprays into painted lines, and adds them up by color and line type.
import ./legs
import ./log { Color, Heading, Line }
import ./paint { Coat, Mark, Span }
import ./patterns { Pattern }
import ./placing { Spray }
import ./recognizing
import ./stretches { Stretch }
import ./survey { SurveyedRoad }

pub data PaintedLine { line: Line, stretches: List<Stretch> }

pub data Tally { billed: Int = 0, repeated: Int = 0 }
pub data Quantity { color: Color, line_type: Text, tally: Tally }

pub spec fn sprayed_on(marks: [Mark]) -> Int {
  marks.sum(mark => mark.span.length() + mark.repeated)
}

pub spec fn PaintedLine.sprayed(self) -> Int {
  @stretches.sum(stretch => sprayed_on(stretch.paint()))
}

// The line's marks don't overlap, cover just what the sprays do, and each has its own repeats.
pub spec fn PaintedLine.is_painted_once_by(self, sprays: [Span]) -> Bool {
  marks = stretches.paint_on(@stretches)
  (every i in 0..marks.size, j in 0..i { marks[j].span.end < marks[i].span.start })
    and every millimeter: Int {
      paint.is_marked(marks, millimeter) == paint.is_sprayed(sprays, millimeter)
    }
    and every mark in marks {
      mark.span.length() + mark.repeated == paint.sprayed_in(mark.span, sprays)
    }
}

pub spec fn spans_on(sprays: [Spray], line: Int) -> [Span] {
  sprays.filter(spray => spray.line == line).map(spray => spray.span)
}

pub fn painted_lines(road: SurveyedRoad, known: [Pattern]) -> List<PaintedLine> {
  // The lines account for all the spray of the placed passes, and for no other.
  claim result.sum(line => line.sprayed()) == road.placed_sprays().sum(spray => spray.span.length())

  // Each line is made of its own sprays, whichever pass, job or heading they came from.
  claim result.size == road.lines.size
  claim every at in 0..result.size {
    result[at].line == road.lines[at]
      and result[at].is_painted_once_by(spans_on(road.placed_sprays(), at))
  }

  by_line = coats_by_line(road)
  var painted = List<PaintedLine>()
  for at, coats in by_line {
    invariant painted.size == at

    painted.push(paint_line(road.lines[at], coats, known))
  }

  painted
}

spec fn spans_in(coats: [Coat]) -> [Span] { coats.flat_map(coat => coat) }
spec fn length_of(coats: [Coat]) -> Int { spans_in(coats).sum(span => span.length()) }

pub fn coats_by_line(road: SurveyedRoad) -> List<List<Coat>> {
  claim result.sum(coats => length_of(coats))
    == road.placed_sprays().sum(spray => spray.span.length())
  claim result.size == road.lines.size
  claim every line in 0..result.size {
    spans_in(result[line]) == spans_on(road.placed_sprays(), line)
  }

  var by_line = List.filled(road.lines.size, List<Coat>())
  for at, pass in road.passes {
    invariant by_line.sum(coats => length_of(coats))
      == survey.placed_by(road.passes[..at]).sum(spray => spray.span.length())
    invariant every line in 0..by_line.size {
      spans_in(by_line[line]) == spans_on(survey.placed_by(road.passes[..at]), line)
    }

    if pass.placement is :placed(placed) { add_pass(edit by_line, placed, pass.heading) }
  }

  by_line
}

// Adds a pass's coats to each line that it painted.
fn add_pass(edit by_line: [List<Coat>], sprays: [Spray], heading: Heading) {
  claim by_line.sum(coats => length_of(coats))
    == (old by_line).sum(coats => length_of(coats)) + sprays.sum(spray => spray.span.length())
  claim every line in 0..by_line.size {
    spans_in(by_line[line]) == spans_in((old by_line)[line]) + spans_on(sprays, line)
  }

  groups = sprays.group_by(spray => Size(spray.line))
  proof sum_by_groups(sprays, spray => Size(spray.line), groups, spray => spray.span.length())
  for line, on_line in groups {
    invariant by_line.sum(coats => length_of(coats))
        + _rest.entry_list().sum(entry => entry.value.sum(spray => spray.span.length()))
      == (old by_line).sum(coats => length_of(coats)) + sprays.sum(spray => spray.span.length())
    invariant every other in 0..by_line.size {
      spans_in(by_line[other])
        == spans_in((old by_line)[other])
          + if _rest.has(other) { [] } else { spans_on(sprays, other) }
    }

    coats = legs.into_coats(on_line, heading)
    prove length_of(coats) == on_line.sum(spray => spray.span.length())
    prove every earlier in by_line {
      length_of(earlier + coats) == length_of(earlier) + length_of(coats)
    }

    by_line[line].append(coats)
  }
}

fn paint_line(line: Line, coats: [Coat], known: [Pattern]) -> PaintedLine {
  claim result.sprayed() == length_of(coats)
  claim result.line == line and result.is_painted_once_by(spans_in(coats))

  found = recognizing.recognize(coats, known)
  proof sum_by_stretch(found)
  PaintedLine { line, stretches: found }
}

proof fn sum_by_stretch(found: [Stretch]) {
  claim found.sum(stretch => sprayed_on(stretch.paint())) == sprayed_on(stretches.paint_on(found))
}

pub fn tally(stretch: Stretch) -> Tally {
  claim result.billed == stretch.marks.sum(mark => mark.paint.span.length())
  claim result.billed + result.repeated == sprayed_on(stretch.paint())

  Tally {
    billed: stretch.marks.sum(mark => mark.paint.span.length()),
    repeated: stretch.marks.sum(mark => mark.paint.repeated),
  }
}

// What a length's price depends on.
pub spec data Price { color: Color, line_type: Text }

spec fn Quantity.has(self, price: Price) -> Bool {
  @color == price.color and @line_type == price.line_type
}

// The line type is named here from the pattern, and not by the code's own `Stretch.line_type`.
pub spec fn Price.applies_to(self, line: Line, stretch: Stretch) -> Bool {
  @color == line.color
    and if stretch.pattern is some(pattern) {
      @line_type == pattern.name
    } else {
      @line_type == "unrecognized"
    }
}

pub spec fn Price.billed_on(self, painted: PaintedLine) -> Int {
  painted.stretches.sum(stretch => if @applies_to(painted.line, stretch) {
    stretch.marks.sum(mark => mark.paint.span.length())
  } else {
    0
  })
}

spec fn Price.repeated_on(self, painted: PaintedLine) -> Int {
  painted.stretches.sum(stretch => if @applies_to(painted.line, stretch) {
    stretch.marks.sum(mark => mark.paint.repeated)
  } else {
    0
  })
}

pub spec fn Price.billed_in(self, rows: [Quantity]) -> Int {
  rows.sum(row => if row.has(self) { row.tally.billed } else { 0 })
}

spec fn Price.repeated_in(self, rows: [Quantity]) -> Int {
  rows.sum(row => if row.has(self) { row.tally.repeated } else { 0 })
}

spec fn has_no_price_twice(rows: [Quantity]) -> Bool {
  every i in 0..rows.size, j in 0..i {
    rows[i].color != rows[j].color or rows[i].line_type != rows[j].line_type
  }
}

// Returns a row for each color and line type that was painted.
pub fn quantities(lines: [PaintedLine]) -> List<Quantity> {
  // The marks are what's billed, and the rest of the spray is repeated.
  claim result.sum(row => row.tally.billed) == lines.sum(
    line => line.stretches.sum(stretch => stretch.marks.sum(mark => mark.paint.span.length()))
  )
  claim result.sum(row => row.tally.billed + row.tally.repeated)
    == lines.sum(line => line.sprayed())

  // Each length is in the one row for its line's color and its stretch's line type.
  claim has_no_price_twice(result)
  claim every price: Price {
    price.billed_in(result) == lines.sum(line => price.billed_on(line))
  }

  claim every price: Price {
    price.repeated_in(result) == lines.sum(line => price.repeated_on(line))
  }

  var rows = List<Quantity>()
  for at, painted in lines {
    invariant has_no_price_twice(rows)
    invariant rows.sum(row => row.tally.billed) == lines[..at].sum(
      line => line.stretches.sum(stretch => stretch.marks.sum(mark => mark.paint.span.length()))
    )
    invariant rows.sum(row => row.tally.billed + row.tally.repeated)
      == lines[..at].sum(line => line.sprayed())
    invariant every price: Price {
      price.billed_in(rows) == lines[..at].sum(line => price.billed_on(line))
    }

    invariant every price: Price {
      price.repeated_in(rows) == lines[..at].sum(line => price.repeated_on(line))
    }

    add_line(edit rows, painted)
  }

  in_table_order(rows)
}

// Returns one row for each color and line type that the rows have.
pub fn added_up(rows: [Quantity]) -> List<Quantity> {
  claim result.sum(row => row.tally.billed) == rows.sum(row => row.tally.billed)
  claim result.sum(row => row.tally.repeated) == rows.sum(row => row.tally.repeated)

  var totals = List<Quantity>()
  for row in rows { add_to_row(edit totals, row) }

  in_table_order(totals)
}

fn in_table_order(rows: [Quantity]) -> List<Quantity> {
  rows.sorted_by(row => (Int(row.color), row.line_type == patterns.unrecognized, row.line_type[..]))
}

fn add_line(edit rows: List<Quantity>, painted: PaintedLine) {
  proved require has_no_price_twice(rows)
  claim has_no_price_twice(rows)
  claim rows.sum(row => row.tally.billed)
    == (old rows).sum(row => row.tally.billed)
      + painted.stretches.sum(stretch => stretch.marks.sum(mark => mark.paint.span.length()))
  claim rows.sum(row => row.tally.billed + row.tally.repeated)
    == (old rows).sum(row => row.tally.billed + row.tally.repeated) + painted.sprayed()
  claim every price: Price {
    price.billed_in(rows) == price.billed_in(old rows) + price.billed_on(painted)
  }

  claim every price: Price {
    price.repeated_in(rows) == price.repeated_in(old rows) + price.repeated_on(painted)
  }

  for stretch in painted.stretches {
    add_to_row(edit rows, Quantity {
      color: painted.line.color,
      line_type: stretch.line_type(),
      tally: tally(stretch),
    })
  }
}

pub fn add_to_row(edit rows: List<Quantity>, take added: Quantity) {
  if rows.find_where(row => row.color == added.color and row.line_type == added.line_type)
      is some(at) {
    rows[at].tally.billed += added.tally.billed
    rows[at].tally.repeated += added.tally.repeated
  } else {
    rows.push(added)
  }
}
