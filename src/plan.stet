// The work that was ordered, which the user supplies as a CSV file.
part proofs/plan

import csv
import unicode
import ./log { Name }
import ./paint { Meters, Span }
import ./patterns { Pattern }
import ./sheet

// A pattern that's asked for on part of a line, by one row or by several that were joined.
pub data Order { pattern: Pattern, span: Span }

// A row of the file, with the names spelled as they are there.
pub data Row { road: Name, line: Name, line_type: Name, key: LineKey, order: Order }

// The same for every spelling of a road and a line.
pub type LineKey = (Text, Text)

pub fn key_of(road: Str, line: Str) -> LineKey { (unicode.name_key(road), unicode.name_key(line)) }

pub spec fn are_in_order(orders: [Order]) -> Bool {
  every i in 0..orders.size, j in 0..i { orders[j].span.end <= orders[i].span.start }
}

pub spec fn are_joined(orders: [Order]) -> Bool {
  are_in_order(orders) and every i in 0..orders.size, j in 0..i {
    orders[j].span.end != orders[i].span.start or orders[j].pattern != orders[i].pattern
  }
}

pub spec fn asks_for(orders: [Order], pattern: Pattern, millimeter: Int) -> Bool {
  any order in orders { order.pattern == pattern and order.span.covers(millimeter) }
}

pub spec fn ask_the_same(one: [Order], other: [Order]) -> Bool {
  every pattern: Pattern, millimeter: Int {
    asks_for(one, pattern, millimeter) == asks_for(other, pattern, millimeter)
  }
}

// The orders are those of the line's rows, and none overlap.
pub spec fn are_orders_on(line: LineKey, orders: [Order], rows: [Row]) -> Bool {
  are_in_order(orders) and every order: Order {
    orders.has(order) == any row in rows { row.key == line and row.order == order }
  }
}

// `rows` are in the file's order.
pub type Plan { pub readonly rows: List<Row>, by_line: Map<LineKey, List<Order>> }
  claim every row in @rows { @by_line.has(row.key) }
  claim every line, orders in @by_line { are_orders_on(line, orders, @rows) }

// Returns what each of a line's rows asks for, in order of position.
pub fn Plan.orders_on(self, line: LineKey) -> List<Order> {
  claim are_orders_on(line, result, @rows)

  orders = @by_line.get(line) else return []
  orders
}

// Takes a line's orders by position, and makes one of any that touch and have the same pattern.
pub fn joined(orders: [Order]) -> List<Order> {
  proved require are_in_order(orders)
  claim are_joined(result) and ask_the_same(result, orders)

  var so_far = List<Order>()
  for at, order in orders {
    invariant ask_the_same(so_far, orders[..at])
    invariant every done in so_far, later in orders[at..] { done.span.end <= later.span.start }

    if so_far.last() is some(last)
        and last.span.end == order.span.start
        and last.pattern == order.pattern {
      so_far[so_far.size - 1].span = Span { start: last.span.start, end: order.span.end }
    } else {
      so_far.push(order)
    }
  }

  so_far
}

const max_millimeters = 10_000_000_000

// A position as the file gives it.
data PositionCell { millimeters: Int } where -max_millimeters <= millimeters <= max_millimeters

PositionCell is Shown {
  fn text(self) -> Text { paint.meters(@millimeters) }
}

PositionCell is FromText {
  misfit = "must be meters, with up to three decimals, within 10,000 km of zero"

  fn read(text: Str) -> PositionCell? {
    // A spreadsheet that writes 1.23457E+06 has already rounded the position.
    if text.has('e') or text.has('E') { return none }
    if text.cut('.').1 is some(decimals) and decimals.size > 3 { return none }

    millimeters = (try Meters.read(text)).units
    if -max_millimeters <= millimeters <= max_millimeters {
      PositionCell { millimeters }
    } else {
      none
    }
  }
}

data Cells { road: Name, line: Name, line_type: Name, from: PositionCell, to: PositionCell }
  where from.millimeters < to.millimeters, "from_m has to be below to_m"

Cells is csv.Csv {
  line_type as "type"
  from as "from_m"
  to as "to_m"
}

pub data BadPlan { message: Text }

pub fn parse(text: Str, known: [Pattern]) -> Plan {
  records = sheet.decode<Cells>(text) catch e { fail BadPlan { message: "{e}" } }
  by_name = Map.of(known, pattern => (unicode.name_key(pattern.name), pattern))
  var rows = List<Row>()
  for cells in take records {
    Cells { road, line, line_type, from, to } = take cells
    pattern = by_name.get(unicode.name_key(line_type)) else fail BadPlan {
      message: "{road}, {line}, {from} to {to}: the type {line_type} is unknown",
    }

    span = Span { start: from.millimeters, end: to.millimeters }
    key = key_of(road, line)
    rows.push(Row { road, line, line_type, key, order: Order { pattern, span } })
  }

  Plan.of(rows)
}

fn Plan.of(take rows: List<Row>) -> Plan {
  var by_line = Map<LineKey, List<Order>>()
  for line, on_line in rows.group_by(row => row.key) { by_line[line] = by_position(on_line) }

  Plan { rows, by_line }
}

// Takes the rows of one line, and fails if any overlap.
fn by_position(rows: [Row]) -> List<Order> {
  claim if succeeds { are_in_order(result) }
  claim if succeeds {
    every order: Order {
      result.has(order) == any row in rows { row.order == order }
    }
  }

  sorted = rows.sorted_by(row => row.order.span.start)
  for at in 1..sorted.size {
    if sorted[at].order.span.start < sorted[at - 1].order.span.end {
      fail overlap(sorted[at - 1], sorted[at])
    }
  }

  sorted.map(row => row.order)
}

fn overlap(lower: Row, upper: Row) -> BadPlan {
  BadPlan {
    message: "{lower.road}, {lower.line}: the rows {lower.extent()} and {upper.extent()} overlap",
  }
}

fn Row.extent(self) -> Text {
  "from {paint.meters(@order.span.start)} to {paint.meters(@order.span.end)}"
}
