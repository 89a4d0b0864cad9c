import ./samples
import ./test_helpers/fixtures { sample_patterns }

const header = "road,line,type,from_m,to_m\n"

fn plan_of(rows: Str) -> Plan { parse(header + rows, sample_patterns) }

fn file_refusal(text: Str) -> Text {
  _ = parse(text, sample_patterns) catch bad { return bad.message }
  "accepted"
}

fn refusal(rows: Str) -> Text { file_refusal(header + rows) }

fn described(orders: [Order]) -> List<Text> {
  orders.map(order => "{order.pattern.name} {order.span.start} {order.span.end}")
}

test "a line's rows are found in order of position, however they're spelled" {
  plan =
    plan_of("Allée,edge,Solid,5,9.25\r\nA7,edge,solid,0,9\nALLE\u{301}E , Edge, dotted, -.5, 5\n")
  expect described(plan.orders_on(key_of(" allée", "EDGE")))
    == ["dotted -500 5000", "solid 5000 9250"]
  expect plan.orders_on(key_of("A7", "center")).is_empty()
  expect plan.rows.map(row => row.line_type) == ["Solid", "solid", "dotted"]
}

test "the sample plan is read" { expect parse(samples.plan, sample_patterns).rows.size == 5 }

test "a plan may have no rows, but needs its columns" {
  expect plan_of(each("", "\n,,,,\n")).rows.is_empty()
  expect file_refusal("note,to_m,from_m,type,line,road\nsoon,9,0,solid,edge,A7") == "accepted"
  expect file_refusal("") == "road: there's no column with this name, on line 1"
  expect file_refusal("road,line,type,from_m\n")
    == "to_m: there's no column with this name, on line 1"
}

test "a position has up to three decimals, and is within 10,000 km of zero" {
  expect refusal("A7,edge,solid,-10000000.000,10000000") == "accepted"

  wrong = each(
    "",
    "five",
    "5 m",
    "0.0005",
    "1.0000",
    "1e3",
    "1.2E+06",
    "-10000000.001",
    "10000000.001",
    "-9223372036854775.808",
    "99999999999999999999",
  )
  expect refusal("A7,edge,solid,{wrong},9000000")
    == "from_m: must be meters, with up to three decimals, within 10,000 km of zero, on line 2"
}

test "a row that makes no sense is refused" {
  expect refusal(each("A7,edge,solid,5,5", "A7,edge,solid,5,4.999"))
    == "from_m has to be below to_m, on line 2"
  expect refusal("A7, ,solid,0,5") == "line: isn't valid, on line 2"
  expect refusal("A7,edge,unrecognized,0,5")
    == "A7, edge, 0.000 to 5.000: the type unrecognized is unknown"
  expect refusal("A7,edge,solid,0")
    == "a row has a different number of cells than the header, on line 2"
}

test "rows of one line may touch, but not overlap" {
  first = "A7,edge,solid,10,20\nA7,center,solid,0,50\nA8,edge,solid,0,50\n"
  expect refusal(first + each("A7,edge,solid,20,30", "A7,edge,dotted,0,10")) == "accepted"
  expect refusal(first + "a7,EDGE,solid,19.999,30")
    == "A7, edge: the rows from 10.000 to 20.000 and from 19.999 to 30.000 overlap"
  expect refusal(first + "A7,edge,solid," + each("10,20", "12,13", "0,30", "0,10.001"))
    .ends_with(" overlap")
}

test "rows are joined only if they touch and have one type" {
  plan = plan_of("""
    A7,edge,solid,1,2
    A7,edge,Solid,0,1
    A7,edge,solid,2,3
    A7,edge,dotted,3,4
    A7,edge,dotted,4.001,5
    """)
  expect described(joined(plan.orders_on(key_of("A7", "edge"))))
    == ["solid 0 3000", "dotted 3000 4000", "dotted 4001 5000"]
}
