// Reads the CSV files that people keep, which have blank rows and columns of their own.
import csv

const padding = ascii_set(" \t")

// Returns a record for each row below the header that has anything in the record's columns.
pub fn decode<T: csv.Csv + Owned>(text: Str) -> List<T> {
  options = csv.RecordOptions { trim_cells: true }
  var tidy = Tidy {}
  tidy.add_rows(text, csv.column_names<T>()) catch malformed {
    // A mistake in an earlier row is reported first.
    if not tidy.text.is_empty() { _ = csv.decode<T>(tidy.text, ',', options) }
    fail malformed
  }

  csv.decode<T>(tidy.text, ',', options)
}

// The rows that matter, each on its own line of the file, so that messages give that line.
data Tidy { text: Text = "", next_line: Int = 1 }

fn Tidy.add_rows(edit self, text: Str, needed: [Text]) {
  var reader = csv.reader(text, ','), header = List<Text>()
  while reader.next() {
    if reader.row.all(cell => is_blank(cell)) { continue }
    if header.is_empty() {
      header = headings(reader.row, needed)
      @add(header, reader.line)
    } else if not is_only_a_remark(reader.row, header, needed) {
      @add(reader.row, reader.line)
    }
  }
}

fn Tidy.add(edit self, row: [Text], line: Int) {
  @text.add("\n".repeat(line - @next_line))
  csv.add_exact_row(edit @text, row, ',', line_ending: :lf)
  @next_line = line + 1 + row.sum(cell => cell.count("\n"))
}

fn is_blank(cell: Str) -> Bool { cell.trim_chars(padding).is_empty() }

// Only an empty heading may be repeated, so that's what an unused one becomes after its first time.
fn headings(row: [Text], needed: [Text]) -> List<Text> {
  var seen = Set<Text>()
  row.map(cell => {
    name = Text(cell.trim_chars(padding))
    if seen.add(name) or needed.has(name) { name } else { "" }
  })
}

// All that the row has is in unused columns.
fn is_only_a_remark(row: [Text], header: [Text], needed: [Text]) -> Bool {
  if row.size != header.size { return false }
  for at, cell in row {
    if not is_blank(cell) and needed.has(header[at]) { return false }
  }

  true
}
