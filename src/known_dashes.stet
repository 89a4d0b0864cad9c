// Reads each coat of a line as if it were the only one. Coats that are out of step leave marks and
// spaces of any length, so a dash is known by the coat that laid it.
import ./labeling { Label, label_rest, unlabeled }
import ./paint { Coat, Span }
import ./patterns { Pattern }
import ./stretches { CoatHoles }

// A piece is unbroken paint from one coat. This sums up the pieces that make one mark.
pub data Pieces {
  longest: Int = 0,
  known_dashes: KnownDashes = :absent,
  coat_holes: CoatHoles = CoatHoles {},
}

pub type KnownDashes = absent | all_of(pattern: Size) | mixed

fn Pieces.add_known_dash(edit self, pattern: Size) {
  agrees = @known_dashes == :absent or @known_dashes == :all_of(pattern)
  @known_dashes = if agrees { :all_of(pattern) } else { :mixed }
}

// Returns the pattern that the mark takes from its known dashes, if they decide it.
pub fn Pieces.label(self, known: [Pattern]) -> Label {
  :all_of(index) = @known_dashes else return none
  if is_too_long(@longest, known[index], known) { none } else { index }
}

// A piece overrules a known dash only if it's too long for that pattern, and not too short to be
// solid.
fn is_too_long(length: Int, dashed: Pattern, known: [Pattern]) -> Bool {
  if length <= dashed.paint + dashed.tolerance { return false }

  solid = patterns.find_solid(known) else return true
  length >= known[solid].paint
}

// Returns the pieces inside each of the marks that all the coats leave together.
pub fn read_coats(marks: [Span], coats: [Coat], known: [Pattern]) -> List<Pieces> {
  var inside = List.filled(marks.size, Pieces {})

  // The marks of a single coat are its pieces, so they needn't be read twice.
  if coats.size == 1 { return inside }

  for coat in coats {
    pieces = paint.merge(coat).map(piece => piece.span)
    labels = label_rest(unlabeled(pieces), pieces, known)
    var previous: KnownDash? = none
    for at, piece in pieces {
      mark = marks.partition_point(found => found.end < piece.end)
      inside[mark].longest = max(inside[mark].longest, piece.length())
      pattern = labels[at] else continue
      if known[pattern].kind != :dashed or not known[pattern].fits(piece) { continue }

      inside[mark].add_known_dash(pattern)
      dash = KnownDash { span: piece, pattern, mark }
      if previous is some(lower) and lower.pattern == pattern {
        add_coat_hole(edit inside, marks, lower, dash)
      }

      previous = dash
    }
  }

  inside
}

// `mark` is the index of the mark that holds the dash.
data KnownDash { span: Span, pattern: Size, mark: Size }

// Takes two known dashes of one coat that have no other between them.
fn add_coat_hole(edit inside: [Pieces], marks: [Span], lower: KnownDash, upper: KnownDash) {
  // A coat's hole counts only at the ends that its two dashes make.
  claim every at, pieces in inside {
    if pieces.coat_holes.above != (old inside)[at].coat_holes.above {
      marks.get(at)?.end == lower.span.end
    }
  }

  claim every at, pieces in inside {
    if pieces.coat_holes.below != (old inside)[at].coat_holes.below {
      marks.get(at)?.start == upper.span.start
    }
  }

  length = upper.span.start - lower.span.end
  if lower.span.end == marks[lower.mark].end {
    inside[lower.mark].coat_holes.above = max(inside[lower.mark].coat_holes.above, length)
  }

  if upper.span.start == marks[upper.mark].start {
    inside[upper.mark].coat_holes.below = max(inside[upper.mark].coat_holes.below, length)
  }
}
