// Adds up painted lines by color and line type.
import ./log { Color, Line }
import ./patterns
import ./road_paint { PaintedLine }
import ./stretches { Stretch }

pub data Tally { billed: Int = 0, repeated: Int = 0 }
pub data Quantity { color: Color, line_type: Text, tally: Tally }

pub fn tally(stretch: Stretch) -> Tally {
  claim result.billed == stretch.billed() and result.repeated == stretch.repeated()
  claim result.billed + result.repeated == road_paint.sprayed_on(stretch.paint())

  Tally {
    billed: stretch.marks.sum(mark => mark.paint.span.length()),
    repeated: stretch.marks.sum(mark => mark.paint.repeated),
  }
}

// What a length's price depends on.
pub spec data Price { color: Color, line_type: Text }

spec fn Quantity.has(self, price: Price) -> Bool {
  @color == price.color and @line_type == price.line_type
}

// The line type is named here from the pattern, and not by the code's own `Stretch.line_type`.
pub spec fn Price.applies_to(self, line: Line, stretch: Stretch) -> Bool {
  @color == line.color
    and if stretch.pattern is some(pattern) {
      @line_type == pattern.name
    } else {
      @line_type == "unrecognized"
    }
}

pub spec fn Price.billed_on(self, painted: PaintedLine) -> Int {
  painted.stretches.sum(stretch => if @applies_to(painted.line, stretch) {
    stretch.billed()
  } else {
    0
  })
}

spec fn Price.repeated_on(self, painted: PaintedLine) -> Int {
  painted.stretches.sum(stretch => if @applies_to(painted.line, stretch) {
    stretch.repeated()
  } else {
    0
  })
}

pub spec fn Price.billed_in(self, rows: [Quantity]) -> Int {
  rows.sum(row => if row.has(self) { row.tally.billed } else { 0 })
}

spec fn Price.repeated_in(self, rows: [Quantity]) -> Int {
  rows.sum(row => if row.has(self) { row.tally.repeated } else { 0 })
}

spec fn has_no_price_twice(rows: [Quantity]) -> Bool {
  every i in 0..rows.size, j in 0..i {
    rows[i].color != rows[j].color or rows[i].line_type != rows[j].line_type
  }
}

// Returns a row for each color and line type that was painted.
pub fn quantities(lines: [PaintedLine]) -> List<Quantity> {
  // The marks are what's billed, and the rest of the spray is repeated.
  claim result.sum(row => row.tally.billed) == lines.sum(line => line.billed())
  claim result.sum(row => row.tally.billed + row.tally.repeated)
    == lines.sum(line => line.sprayed())

  // Each length is in the one row for its line's color and its stretch's line type.
  claim has_no_price_twice(result)
  claim every price: Price {
    price.billed_in(result) == lines.sum(line => price.billed_on(line))
  }

  claim every price: Price {
    price.repeated_in(result) == lines.sum(line => price.repeated_on(line))
  }

  var rows = List<Quantity>()
  for at, painted in lines {
    invariant has_no_price_twice(rows)
    invariant rows.sum(row => row.tally.billed) == lines[..at].sum(line => line.billed())
    invariant rows.sum(row => row.tally.billed + row.tally.repeated)
      == lines[..at].sum(line => line.sprayed())
    invariant every price: Price {
      price.billed_in(rows) == lines[..at].sum(line => price.billed_on(line))
    }

    invariant every price: Price {
      price.repeated_in(rows) == lines[..at].sum(line => price.repeated_on(line))
    }

    add_line(edit rows, painted)
  }

  in_table_order(rows)
}

// Returns one row for each color and line type that the rows have.
pub fn added_up(rows: [Quantity]) -> List<Quantity> {
  claim result.sum(row => row.tally.billed) == rows.sum(row => row.tally.billed)
  claim result.sum(row => row.tally.repeated) == rows.sum(row => row.tally.repeated)

  var totals = List<Quantity>()
  for row in rows { add_to_row(edit totals, row) }

  in_table_order(totals)
}

fn in_table_order(rows: [Quantity]) -> List<Quantity> {
  rows.sorted_by(row => (Int(row.color), row.line_type == patterns.unrecognized, row.line_type[..]))
}

fn add_line(edit rows: List<Quantity>, painted: PaintedLine) {
  proved require has_no_price_twice(rows)
  claim has_no_price_twice(rows)
  claim rows.sum(row => row.tally.billed)
    == (old rows).sum(row => row.tally.billed) + painted.billed()
  claim rows.sum(row => row.tally.billed + row.tally.repeated)
    == (old rows).sum(row => row.tally.billed + row.tally.repeated) + painted.sprayed()
  claim every price: Price {
    price.billed_in(rows) == price.billed_in(old rows) + price.billed_on(painted)
  }

  claim every price: Price {
    price.repeated_in(rows) == price.repeated_in(old rows) + price.repeated_on(painted)
  }

  for stretch in painted.stretches {
    add_to_row(edit rows, Quantity {
      color: painted.line.color,
      line_type: stretch.line_type(),
      tally: tally(stretch),
    })
  }
}

pub fn add_to_row(edit rows: List<Quantity>, take added: Quantity) {
  if rows.find_where(row => row.color == added.color and row.line_type == added.line_type)
      is some(at) {
    rows[at].tally.billed += added.tally.billed
    rows[at].tally.repeated += added.tally.repeated
  } else {
    rows.push(added)
  }
}
