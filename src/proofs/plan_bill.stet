// Why paint can be judged a zone at a time, and added up a price at a time.
part of plan_bill

proof fn count_a_run(
  verdict: Verdict,
  start: Int,
  from: Int,
  to: Int,
  painted: Pattern?,
  orders: [Order],
) {
  require start <= from <= to
  claim if (every millimeter in from..to { verdict_at(millimeter, painted, orders) == verdict }) {
    every asked: Verdict {
      asked.count(start, to, painted, orders)
        == asked.count(start, from, painted, orders) + if asked == verdict { to - from } else { 0 }
    }
  }

  decreases to - from

  if from < to { count_a_run(verdict, start, from, to - 1, painted, orders) }
}

spec fn price_of(row: Quantity) -> Price { Price { color: row.color, line_type: row.line_type } }
