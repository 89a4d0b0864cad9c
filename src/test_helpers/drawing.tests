// Lets a test draw a line, with one character for each millimeter and `#` for paint.
import ../paint { Coat, Span }
import ../patterns { Pattern }
import ../plan { Order }

pub const solid = Pattern {
  name: "solid",
  kind: :solid,
  paint: 8,
  space: 0,
  tolerance: 1,
  max_gap: 10,
}

pub const wide = Pattern {
  name: "wide",
  kind: :dashed,
  paint: 4,
  space: 8,
  tolerance: 1,
  max_gap: 35,
}

pub const close = Pattern {
  name: "close",
  kind: :dashed,
  paint: 4,
  space: 2,
  tolerance: 0,
  max_gap: 20,
}

pub const known: List<Pattern> = [solid, wide, close]

pub fn coat_of(picture: Str) -> Coat {
  var sprays = List<Span>()
  for at, byte in picture.bytes {
    if byte == '#' { sprays.push(Span { start: at, end: at + 1 }) }
  }

  sprays
}

// In a picture of a plan, a pattern's first letter orders it.
pub fn orders_of(picture: Str) -> List<Order> {
  var orders = List<Order>()
  for at, letter in picture.bytes {
    pattern = known.first_where(found => found.name.bytes[0] == letter) else continue
    orders.push(Order { pattern, span: Span { start: at, end: at + 1 } })
  }

  plan.joined(orders)
}

// Draws each span with its letter, on a row as long as the picture.
pub fn draw(picture: Str, spans: [(Span, u8)]) -> Text {
  var row = List.filled(picture.size, u8('.'))
  for (span, letter) in spans { row[span.start..span.end].fill(letter) }

  row.utf8_lossy()
}
