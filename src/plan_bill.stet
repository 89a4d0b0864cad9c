// Cuts a line's billed paint at the ends of the plan's rows, and says which parts were ordered.
import ./bill { PaintedLine }
import ./log { Color }
import ./paint { Position, Span }
import ./patterns { Pattern }
import ./plan { Order, Plan }
import ./stretches { Stretch }
import ./survey { SurveyedRoad }

// Only the Plan table goes by `rows`. In `orders`, touching rows of one type are joined.
pub data PlannedLine { painted: PaintedLine, rows: List<Order>, orders: List<Order> }

pub fn planned_lines(road: SurveyedRoad, known: [Pattern], work: Plan) -> List<PlannedLine> {
  var lines = List<PlannedLine>()
  for painted in take bill.painted_lines(road, known) {
    rows = work.orders_on(plan.key_of(road.name, painted.line.name))
    lines.push(PlannedLine { painted, orders: plan.joined(rows), rows })
  }

  lines
}

pub type Verdict = as_planned | wrong_type | unplanned

// An order, by its index, or all the unplanned road up to the next one.
pub data Zone { order: Size?, end: Position }

fn zone_at(orders: [Order], position: Position) -> Zone {
  at = orders.partition_point(order => order.span.end <= position)
  next = orders.get(at) else return Zone { order: none, end: paint.farthest }
  if position < next.span.start { return Zone { order: none, end: next.span.start } }

  Zone { order: at, end: next.span.end }
}

fn Zone.verdict(self, orders: [Order], painted: Pattern?) -> Verdict {
  at = @order else return :unplanned
  if painted == orders[at].pattern { :as_planned } else { :wrong_type }
}

// A stretch's paint in one zone. `span` runs from its first millimeter to its last.
pub data Portion { zone: Zone, verdict: Verdict, span: Span, billed: Int }

// Returns a portion for each zone in which the stretch has paint, in order of position.
pub fn portions_of(stretch: Stretch, orders: [Order]) -> List<Portion> {
  var portions = List<Portion>()
  for mark in stretch.marks { add_mark(edit portions, mark.span, stretch.pattern, orders) }

  portions
}

fn add_mark(edit portions: List<Portion>, mark: Span, painted: Pattern?, orders: [Order]) {
  var start = mark.start
  while start < mark.end {
    zone = zone_at(orders, start)
    span = Span { start, end: min(mark.end, zone.end) }
    verdict = zone.verdict(orders, painted)
    add_portion(edit portions, Portion { zone, verdict, span, billed: span.length() })
    start = span.end
  }
}

fn add_portion(edit portions: List<Portion>, added: Portion) {
  if portions.last() is some(last) and last.zone == added.zone {
    portions[portions.size - 1] = Portion {
      ..added,
      span: Span { start: last.span.start, end: added.span.end },
      billed: last.billed + added.billed,
    }
  } else {
    portions.push(added)
  }
}

// A billed length, by verdict.
pub data Split { as_planned: Int = 0, wrong_type: Int = 0, unplanned: Int = 0 }

fn Split.add(edit self, portion: Portion) {
  match portion.verdict {
    :as_planned => @as_planned += portion.billed
    :wrong_type => @wrong_type += portion.billed
    :unplanned => @unplanned += portion.billed
  }
}

// Returns the paint in each of the line's rows.
pub fn PlannedLine.paint_by_row(self) -> List<Split> {
  var splits = List.filled(@rows.size, Split {})
  for stretch in @painted.stretches {
    for portion in portions_of(stretch, @rows) {
      if portion.zone.order is some(at) { splits[at].add(portion) }
    }
  }

  splits
}

// `billed` is the report's own figure.
pub data Quantity { color: Color, line_type: Text, billed: Int, split: Split }

// Splits each row of the report's quantities.
pub fn quantities(lines: [PlannedLine]) -> List<Quantity> {
  bill.quantities(lines.map(line => line.painted)).map(row => Quantity {
    color: row.color,
    line_type: row.line_type,
    billed: row.tally.billed,
    split: split_of(lines, row.color, row.line_type),
  })
}

fn split_of(lines: [PlannedLine], color: Color, line_type: Text) -> Split {
  var split = Split {}
  for line in lines {
    for stretch in line.painted.stretches {
      if line.painted.line.color != color or stretch.line_type() != line_type { continue }
      for portion in portions_of(stretch, line.orders) { split.add(portion) }
    }
  }

  split
}
