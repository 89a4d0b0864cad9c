// The paint on one line of a road: which millimeters have it, and how much went on top of paint.

// This is far beyond anywhere that a log or a plan can reach.
pub const farthest = 1 << 40

// Millimeters from the road's zero point.
pub type Position = Int where -farthest <= it <= farthest

pub type Meters = Decimal(3)

pub fn meters(millimeters: Int) -> Text { Meters.units(millimeters).text() }

expect meters(1_234_050) == "1234.050"
expect meters(-5) == "-0.005"

// The road from `start` up to `end`. It has no direction, so it's the same from either side.
pub data Span { start: Position, end: Position } where start < end

// Returns the road between two positions in either order, or none if they're the same.
pub fn Span.between(one: Position, other: Position) -> Span? {
  claim (result is none) == (one == other)
  claim if result is some(span) {
    span.start == min(one, other) and span.end == max(one, other)
  }

  if one == other { return none }
  Span { start: min(one, other), end: max(one, other) }
}

pub fn Span.length(self) -> Int { @end - @start }

pub fn Span.holds(self, inner: Span) -> Bool { @start <= inner.start and inner.end <= @end }

// Returns the road that's in both spans, if there's any.
pub fn Span.overlap(self, other: Span) -> Span? {
  (start, end) = (max(@start, other.start), min(@end, other.end))
  if start < end { Span { start, end } } else { none }
}

pub spec fn Span.covers(self, millimeter: Int) -> Bool { @start <= millimeter < @end }

// Unbroken paint on the road. `repeated` is the length of all its layers after the first.
pub data Mark { span: Span, repeated: Int }

// The sprays that one pass laid on one line while it worked its way in one direction.
pub type Coat = List<Span>

pub spec fn is_sprayed(sprays: [Span], millimeter: Int) -> Bool {
  any spray in sprays { spray.covers(millimeter) }
}

pub spec fn is_bare(span: Span, sprays: [Span]) -> Bool {
  every millimeter: Int {
    if span.covers(millimeter) { not is_sprayed(sprays, millimeter) }
  }
}

// The marks are in order, with bare road between them, so no millimeter is in two.
pub spec fn are_apart(marks: [Mark]) -> Bool {
  every i in 0..marks.size, j in 0..i { marks[j].span.end < marks[i].span.start }
}

pub spec fn is_marked(marks: [Mark], millimeter: Int) -> Bool {
  any mark in marks { mark.span.covers(millimeter) }
}

// The length of the sprays that lie inside a span, with all their layers.
pub spec fn sprayed_in(span: Span, sprays: [Span]) -> Int {
  sprays.sum(spray => if span.start <= spray.start and spray.end <= span.end {
    spray.length()
  } else {
    0
  })
}

// Merges the sprays on one line, given in any order, into the marks that they left on the road.
pub fn merge(sprays: [Span]) -> List<Mark> {
  claim are_apart(result)

  // A millimeter is in a mark if it was sprayed, and not otherwise.
  claim every millimeter: Int {
    is_marked(result, millimeter) == is_sprayed(sprays, millimeter)
  }

  // Every millimeter of spray is either a first layer or a repeat.
  claim result.sum(mark => mark.span.length() + mark.repeated)
    == sprays.sum(spray => spray.length())
  claim every mark in result { mark.repeated >= 0 }

  // A repeat is counted on the mark where it landed.
  claim every mark in result {
    mark.span.length() + mark.repeated == sprayed_in(mark.span, sprays)
  }

  ordered = sprays.sorted_by(spray => spray.start)
  var marks = List<Mark>()
  for at, spray in ordered {
    // This is what the sort is for: a spray still to come can only meet the last mark.
    invariant every mark in marks, later in ordered[at..] { mark.span.start <= later.start }
    invariant every millimeter: Int {
      is_marked(marks, millimeter) == is_sprayed(ordered[..at], millimeter)
    }

    invariant marks.sum(mark => mark.span.length() + mark.repeated)
      == ordered[..at].sum(done => done.length())
    invariant every done in ordered[..at] {
      marks.last() is some(last) and done.end <= last.span.end
    }

    invariant every mark in marks {
      mark.span.length() + mark.repeated == sprayed_in(mark.span, ordered[..at])
    }

    spec before = marks
    add_spray(edit marks, spray)
    spec newest = marks[marks.size - 1].span

    // A new mark holds no earlier spray.
    prove if marks.size > before.size { sprayed_in(newest, ordered[..at]) == 0 }

    // A mark that grows holds the same ones as before.
    prove if marks.size == before.size {
      sprayed_in(newest, ordered[..at]) == sprayed_in(before[before.size - 1].span, ordered[..at])
    }
  }

  marks
}

// Adds a spray that starts no earlier than any of the marks, so it can only meet the last of them.
fn add_spray(edit marks: List<Mark>, spray: Span) {
  proved require every mark in marks { mark.span.start <= spray.start }
  claim every millimeter: Int {
    is_marked(marks, millimeter) == (is_marked(old marks, millimeter) or spray.covers(millimeter))
  }

  if marks.last() is some(last) and spray.start <= last.span.end {
    marks[marks.size - 1] = Mark {
      span: Span { start: last.span.start, end: max(last.span.end, spray.end) },
      repeated: last.repeated + min(last.span.end, spray.end) - spray.start,
    }
  } else {
    marks.push(Mark { span: spray, repeated: 0 })
  }
}
