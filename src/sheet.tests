// Clutters the sample plan and patterns with blank rows and unused columns, and reads them back.
import csv
import ./patterns
import ./plan
import ./samples
import ./test_helpers/fixtures { sample_patterns }

table Blank | text: Str {
  empty     | ""
  space     | " "
  tab       | "\t"
  mixed     | " \t "
  quoted    | "\" \""
}

table Remark | text: Str {
  empty      | ""
  space      | " "
  note       | "note"
  padded     | " note"
  capital    | "Road"
  with_comma | "\"road,name\""
  two_lines  | "\"dry\n \nday\""
}

// A row or a column goes in at its `Place`, modulo the number of places that there are.
type Place = Int where 0 <= it <= 20

data Column { place: Place, heading: Remark, cell: Remark }

data Clutter {
  columns: List<Column>,
  rows: List<(Place, List<Blank>)>,
  line_ending: csv.LineEnding,
  has_byte_order_mark: Bool,
}

// Returns the text of each row, with its line ending.
fn Clutter.rows_with(self, text: Str) -> List<Text> {
  var rows = text.lines().map(line => line.split(',').map(cell => Text(cell)))
  for column in @columns {
    for at in 0..rows.size {
      remark = if at == 0 { column.heading } else { column.cell }
      rows[at].insert(column.place % (rows[at].size + 1), remark.text)
    }
  }

  for (place, cells) in @rows {
    rows.insert(place % (rows.size + 1), cells.map(cell => Text(cell.text)))
  }

  rows.map(row => row.join(",") + @line_ending.text())
}

fn Clutter.added_to(self, text: Str) -> Text {
  start: Text = if @has_byte_order_mark { "\u{feff}" } else { "" }
  start + @rows_with(text).join("")
}

test "blank rows and unused columns never change what's read" (clutter: Clutter) {
  expect patterns.parse(clutter.added_to(samples.patterns)) == sample_patterns
  expect plan.parse(clutter.added_to(samples.plan), sample_patterns).rows
    == plan.parse(samples.plan, sample_patterns).rows
}

fn refusal(text: Str) -> Text {
  _ = plan.parse(text, sample_patterns) catch bad { return bad.message }
  "accepted"
}

test "a message gives the line on which the wrong row starts" (clutter: Clutter) {
  (right, wrong, reason) = each(
    ("from_m", "start_m", "from_m: there's no column with this name"),
    ("from_m", "to_m", "two columns have the same name"),
    ("1201,1600", "1600,1600", "from_m has to be below to_m"),
    ("1201,1600", "1201,1600,1700", "a row has a different number of cells than the header"),
  )
  text = samples.plan.replace(right, wrong)
  rows = clutter.rows_with(text)
  at = rows.find_where(row => row.contains(if right == "from_m" { "to_m" } else { "broken" }))
    else panic("the row is there")
  message = refusal(clutter.added_to(text))
  expect message.starts_with(reason)
    and message.ends_with(", on line {1 + rows[..at].sum(row => row.count("\n"))}")
}

const header = "road,line,type,from_m,to_m"

test "two columns with one needed heading are refused, even if there are no rows" {
  expect refusal(header + each(",road", ", road\t") + each("", "\nA7,edge,solid,0,5,A7"))
    == "two columns have the same name, on line 1"
}

test "a row that has only a remark is ignored, if its cells line up with the header" {
  expect refusal("{header},note\n, ,,,,ask about A7\n") == "accepted"
  expect refusal("{header},note\n,,,,5,ask about A7\n") == "road: isn't valid, on line 2"
  expect refusal("{header},note\n,,,,,,ask about A7\n")
    == "a row has a different number of cells than the header, on line 2"
}

test "a file of blank rows has no header" {
  expect refusal(" \n,\t,\n") == "road: there's no column with this name, on line 1"
}

test "a stray quote is refused in any column, unless an earlier row is wrong" {
  stray = "A7,edge,solid,5,9,4\" wide\n"
  expect refusal(" \n{header},note\n{stray}").contains(", on line 3")
  expect refusal(" \n{header},note\nA7,edge,solid,5,5,\n{stray}")
    == "from_m has to be below to_m, on line 3"
}
