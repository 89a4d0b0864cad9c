// Cuts a line's billed paint at the ends of the plan's rows, and says which parts were ordered.
part proofs/plan_bill

import ./bill { Price, Quantity }
import ./log { Color }
import ./paint { Position, Span }
import ./patterns { Pattern }
import ./plan { Order, Plan }
import ./road_paint { PaintedLine }
import ./stretches { Stretch }
import ./survey { SurveyedRoad }

pub data PlannedLine {
  painted: PaintedLine,
  orders: List<Order>,  // one for each of the line's rows, which only the Plan table goes by
  joined: List<Order>,  // the same, but those of one type that touch are one
}

pub fn planned_lines(road: SurveyedRoad, known: [Pattern], work: Plan) -> List<PlannedLine> {
  // Each line has its own sprays, and its own rows of the plan.
  claim result.size == road.lines.size
  claim every at, line in result {
    line.painted.line == road.lines[at]
      and line.painted.is_painted_once_by(road_paint.spans_on(road.placed_sprays(), at))
  }

  claim every line in result {
    plan.are_orders_on(plan.key_of(road.name, line.painted.line.name), line.orders, work.rows)
      and plan.are_joined(line.joined)
      and plan.ask_the_same(line.joined, line.orders)
  }

  var lines = List<PlannedLine>()
  for painted in take road_paint.painted_lines(road, known) {
    orders = work.orders_on(plan.key_of(road.name, painted.line.name))
    lines.push(PlannedLine { painted, joined: plan.joined(orders), orders })
  }

  lines
}

pub type Verdict = as_planned | wrong_type | unplanned

// This is the owner's rule for one millimeter of paint.
spec fn verdict_at(millimeter: Int, painted: Pattern?, orders: [Order]) -> Verdict {
  if painted is some(pattern) and plan.asks_for(orders, pattern, millimeter) { return :as_planned }
  if orders.any(order => order.span.covers(millimeter)) { :wrong_type } else { :unplanned }
}

// Counts the millimeters from `start` up to `end` that get this verdict.
spec fn Verdict.count(self, start: Int, end: Int, painted: Pattern?, orders: [Order]) -> Int {
  decreases end - start

  if end <= start { return 0 }
  @count(start, end - 1, painted, orders)
    + if verdict_at(end - 1, painted, orders) == self { 1 } else { 0 }
}

spec fn Verdict.count_in(self, stretch: Stretch, orders: [Order]) -> Int {
  stretch.marks.sum(
    mark => @count(mark.paint.span.start, mark.paint.span.end, stretch.pattern, orders)
  )
}

spec fn Verdict.count_on(self, line: PlannedLine, price: Price) -> Int {
  line.painted.stretches.sum(stretch => if price.applies_to(line.painted.line, stretch) {
    @count_in(stretch, line.joined)
  } else {
    0
  })
}

// An order, by its index, or all the unplanned road up to the next one.
pub data Zone { order: Size?, end: Position }

fn zone_at(orders: [Order], position: Position) -> Zone {
  claim if plan.are_in_order(orders) {
    every index in 0..orders.size, millimeter: Int {
      if position <= millimeter < result.end {
        orders[index].span.covers(millimeter) == (result.order == index)
      }
    }
  }

  at = orders.partition_point(order => order.span.end <= position)
  next = orders.get(at) else return Zone { order: none, end: paint.farthest }
  if position < next.span.start { return Zone { order: none, end: next.span.start } }

  Zone { order: at, end: next.span.end }
}

fn Zone.verdict(self, orders: [Order], painted: Pattern?) -> Verdict {
  at = @order else return :unplanned
  if painted == orders[at].pattern { :as_planned } else { :wrong_type }
}

// A stretch's paint in one zone. `span` runs from its first millimeter to its last.
pub data Portion { zone: Zone, verdict: Verdict, span: Span, billed: Int }

spec fn Verdict.billed_in(self, portions: [Portion]) -> Int {
  portions.sum(portion => if portion.verdict == self { portion.billed } else { 0 })
}

// Returns a portion for each zone in which the stretch has paint, in order of position.
pub fn portions_of(stretch: Stretch, orders: [Order]) -> List<Portion> {
  claim result.sum(portion => portion.billed) == stretch.billed()
  claim if plan.are_in_order(orders) {
    every verdict: Verdict {
      verdict.billed_in(result) == verdict.count_in(stretch, orders)
    }
  }

  var portions = List<Portion>()
  for mark in stretch.marks {
    add_mark(edit portions, mark.paint.span, stretch.pattern, orders)
  }

  portions
}

fn add_mark(edit portions: List<Portion>, mark: Span, painted: Pattern?, orders: [Order]) {
  claim portions.sum(portion => portion.billed)
    == (old portions).sum(portion => portion.billed) + mark.length()
  claim if plan.are_in_order(orders) {
    every asked: Verdict {
      asked.billed_in(portions)
        == asked.billed_in(old portions) + asked.count(mark.start, mark.end, painted, orders)
    }
  }

  var start = mark.start
  while start < mark.end {
    invariant if plan.are_in_order(orders) {
      every asked: Verdict {
        asked.billed_in(portions)
          == asked.billed_in(old portions) + asked.count(mark.start, start, painted, orders)
      }
    }

    zone = zone_at(orders, start)
    span = Span { start, end: min(mark.end, zone.end) }
    verdict = zone.verdict(orders, painted)
    proof count_a_run(verdict, mark.start, start, span.end, painted, orders)
    add_portion(edit portions, Portion { zone, verdict, span, billed: span.length() })
    start = span.end
  }
}

fn add_portion(edit portions: List<Portion>, added: Portion) {
  if portions.last() is some(last) and last.zone == added.zone and last.verdict == added.verdict {
    portions[portions.size - 1] = Portion {
      ..added,
      span: Span { start: last.span.start, end: added.span.end },
      billed: last.billed + added.billed,
    }
  } else {
    portions.push(added)
  }
}

// A billed length, by verdict.
pub data Split { as_planned: Int = 0, wrong_type: Int = 0, unplanned: Int = 0 }

spec fn Split.of(self, verdict: Verdict) -> Int {
  match verdict {
    :as_planned => @as_planned
    :wrong_type => @wrong_type
    :unplanned => @unplanned
  }
}

spec fn Split.total(self) -> Int { @as_planned + @wrong_type + @unplanned }

fn Split.add(edit self, portion: Portion) {
  match portion.verdict {
    :as_planned => @as_planned += portion.billed
    :wrong_type => @wrong_type += portion.billed
    :unplanned => @unplanned += portion.billed
  }
}

// Returns the paint in each of the line's `orders`.
pub fn PlannedLine.paint_by_order(self) -> List<Split> {
  var splits = List.filled(@orders.size, Split {})
  for stretch in @painted.stretches {
    for portion in portions_of(stretch, @orders) {
      if portion.zone.order is some(at) { splits[at].add(portion) }
    }
  }

  splits
}

// One of the report's quantities, with its billed length split by verdict.
pub data SplitQuantity { color: Color, line_type: Text, billed: Int, split: Split }

spec fn SplitQuantity.price(self) -> Price { Price { color: @color, line_type: @line_type } }

// Splits each row of the report's quantities.
pub fn quantities(lines: [PlannedLine]) -> List<SplitQuantity> {
  // The three lengths add up to what the report bills for that color and line type.
  claim every row in result {
    row.split.total() == row.billed
      and row.billed == lines.sum(line => row.price().billed_on(line.painted))
  }

  // No paint is left out, and no color and line type has two rows.
  claim result.sum(row => row.billed) == lines.sum(line => line.painted.billed())
  claim every i in 0..result.size, j in 0..i { result[i].price() != result[j].price() }

  // Each of them counts just the millimeters that get its verdict.
  claim if lines.all(line => plan.are_in_order(line.joined)) {
    every row in result, verdict: Verdict {
      row.split.of(verdict) == lines.sum(line => verdict.count_on(line, row.price()))
    }
  }

  billed = bill.quantities(lines.map(line => line.painted))

  // A price has just one row, so that row bills all of the price's paint.
  prove every at in 0..billed.size {
    price_of(billed[at]).billed_in(billed) == billed[at].tally.billed
  }

  billed.map(row => SplitQuantity {
    color: row.color,
    line_type: row.line_type,
    billed: row.tally.billed,
    split: split_of(lines, row.color, row.line_type),
  })
}

fn split_of(lines: [PlannedLine], color: Color, line_type: Text) -> Split {
  spec price = Price { color, line_type }
  claim result.total() == lines.sum(line => price.billed_on(line.painted))
  claim if lines.all(line => plan.are_in_order(line.joined)) {
    every verdict: Verdict {
      result.of(verdict) == lines.sum(line => verdict.count_on(line, price))
    }
  }

  var split = Split {}
  for line in lines { split.add_line(line, color, line_type) }

  split
}

fn Split.add_line(edit self, line: PlannedLine, color: Color, line_type: Text) {
  spec price = Price { color, line_type }
  claim @total() == (old self).total() + price.billed_on(line.painted)
  claim if plan.are_in_order(line.joined) {
    every verdict: Verdict {
      @of(verdict) == (old self).of(verdict) + verdict.count_on(line, price)
    }
  }

  for stretch in line.painted.stretches {
    if line.painted.line.color == color and stretch.line_type() == line_type {
      @add_all(portions_of(stretch, line.joined))
    }
  }
}

fn Split.add_all(edit self, portions: [Portion]) {
  claim @total() == (old self).total() + portions.sum(portion => portion.billed)
  claim every verdict: Verdict {
    @of(verdict) == (old self).of(verdict) + verdict.billed_in(portions)
  }

  for portion in portions { @add(portion) }
}
