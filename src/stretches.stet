// Divides the marks of one line into stretches, each of which has one pattern or none.
import ./paint { Coat, Mark, Span }
import ./patterns { Pattern }

// Neighboring marks, in order. A mark is good if it fits the pattern, or took it from a known dash.
// If there's a pattern, the first and the last marks are good.
pub data Stretch {
  pattern: Pattern?,
  marks: List<Mark>,
  is_good: List<Bool>,
  coat_holes: List<CoatHoles>,
} where marks.size > 0, is_good.size == marks.size, coat_holes.size == marks.size

// The length of a coat's own hole on each side of a mark. If a known dash makes that end of the
// mark, it reaches to the next known dash of the same coat, whatever other coats laid in between.
// Otherwise it's 0.
pub data CoatHoles { below: Int = 0, above: Int = 0 }

pub fn Stretch.line_type(self) -> Str {
  if @pattern is some(pattern) { pattern.name } else { patterns.unrecognized }
}

pub fn Stretch.span(self) -> Span {
  Span { start: @marks[0].span.start, end: @marks[@marks.size - 1].span.end }
}

// The index of a mark's pattern, or none until one is found.
type Label = Size?

fn unlabeled(marks: [Span]) -> List<Label> { List<Label>.filled(marks.size, none) }

// Both have the same pattern, which bridges the hole between them.
spec fn should_be_joined(before: Stretch, after: Stretch) -> Bool {
  before.pattern is some(pattern)
    and after.pattern == pattern
    and after.marks[0].span.start - before.marks[before.marks.size - 1].span.end <= pattern.max_gap
}

spec fn Stretch.knows_its_whole_dashes(self) -> Bool {
  pattern = @pattern else return true
  every at, mark in @marks {
    if pattern.kind == :dashed and (mark.span.length() - pattern.paint).abs() <= pattern.tolerance {
      @is_good[at]
    }
  }
}

// Takes all of a line's coats, in any order.
pub fn recognize(coats: [Coat], known: [Pattern]) -> List<Stretch> {
  // Each mark is in exactly one stretch.
  claim result.flat_map(stretch => stretch.marks) == paint.merge(coats.flat_map(coat => coat))

  // A hole that a pattern bridges stays inside its stretch, where gaps are looked for.
  claim if patterns.are_distinct(known) {
    every at in 1..result.size { not should_be_joined(result[at - 1], result[at]) }
  }

  // A dash of the right length is good, so a good space beside another is never a gap.
  claim every stretch in result { stretch.knows_its_whole_dashes() }

  marks = paint.merge(coats.flat_map(coat => coat))
  spans = marks.map(mark => mark.span)
  inside = read_coats(spans, coats, known)
  shortest_solid: Int? = known.first_where(pattern => pattern.kind == :solid)?.paint
  dash_labels = inside.map(pieces => pieces.label(known, shortest_solid))
  labels = label_rest(dash_labels, spans, known)
  var stretches = List<Stretch>(), first = 0
  while first < marks.size {
    invariant stretches.flat_map(stretch => stretch.marks) == marks[..first]
    invariant every stretch in stretches { stretch.knows_its_whole_dashes() }

    invariant if patterns.are_distinct(known)
        and first < marks.size
        and stretches.last() is some(last)
        and labels.get(first) is some(some(index))
        and known.get(index) is some(pattern)
        and last.pattern == pattern {
      marks[first].span.start - last.marks[last.marks.size - 1].span.end > pattern.max_gap
    }

    label = labels[first]
    longest_hole = max_gap(label, known)
    var end = first + 1
    while end < marks.size
        and labels[end] == label
        and spans[end].start - spans[end - 1].end <= longest_hole {
      end += 1
    }

    stretches.push(Stretch {
      pattern: label.map(index => known[index]),
      marks: marks[first..end],
      is_good: List.filled_by(
        end - first,
        at => label is some(index)
          and (dash_labels[first + at] == index or known[index].fits(spans[first + at])),
      ),
      coat_holes: inside[first..end].map(pieces => pieces.coat_holes),
    })

    first = end
  }

  stretches
}

// Unrecognized marks stay together across any hole that some pattern would bridge.
fn max_gap(label: Label, known: [Pattern]) -> Int {
  if label is some(index) { return known[index].max_gap }
  known.map(pattern => pattern.max_gap).max() else 0
}

// What the coats, each taken alone, laid inside one mark.
data Pieces {
  longest: Int = 0,
  known_dashes: KnownDashes = :absent,
  coat_holes: CoatHoles = CoatHoles {},
}

type KnownDashes = absent | all_of(pattern: Size) | mixed

fn Pieces.add_known_dash(edit self, pattern: Size) {
  agrees = @known_dashes == :absent or @known_dashes == :all_of(pattern)
  @known_dashes = if agrees { :all_of(pattern) } else { :mixed }
}

// A piece that's too long for the known dash overrules it, unless it's too short to be solid.
fn Pieces.label(self, known: [Pattern], shortest_solid: Int?) -> Label {
  :all_of(index) = @known_dashes else return none
  if shortest_solid is some(length) and @longest < length { return index }

  if @longest <= known[index].paint + known[index].tolerance { index } else { none }
}

// Coats that are out of step leave marks and spaces of any length, so a dash is known by the coat
// that laid it. `marks` are those that all the coats leave together.
fn read_coats(marks: [Span], coats: [Coat], known: [Pattern]) -> List<Pieces> {
  var inside = List.filled(marks.size, Pieces {})

  // The marks of a single coat are its pieces, so they needn't be read twice.
  if coats.size == 1 { return inside }

  for coat in coats {
    pieces = paint.merge(coat).map(piece => piece.span)
    labels = label_rest(unlabeled(pieces), pieces, known)
    var previous: KnownDash? = none
    for at, piece in pieces {
      mark = marks.partition_point(found => found.end < piece.end)
      inside[mark].longest = max(inside[mark].longest, piece.length())
      pattern = labels[at] else continue
      if known[pattern].kind != :dashed or not known[pattern].fits(piece) { continue }

      inside[mark].add_known_dash(pattern)
      dash = KnownDash { span: piece, pattern, mark }
      if previous is some(lower) and lower.pattern == pattern {
        add_coat_hole(edit inside, marks, lower, dash)
      }

      previous = dash
    }
  }

  inside
}

// `mark` is the index of the mark that holds the dash.
data KnownDash { span: Span, pattern: Size, mark: Size }

// Takes two known dashes of one coat that have no other between them.
fn add_coat_hole(edit inside: [Pieces], marks: [Span], lower: KnownDash, upper: KnownDash) {
  // A coat's hole counts only at the ends that its two dashes make.
  claim every at, pieces in inside {
    if pieces.coat_holes.above != (old inside)[at].coat_holes.above {
      marks.get(at)?.end == lower.span.end
    }
  }

  claim every at, pieces in inside {
    if pieces.coat_holes.below != (old inside)[at].coat_holes.below {
      marks.get(at)?.start == upper.span.start
    }
  }

  length = upper.span.start - lower.span.end
  if lower.span.end == marks[lower.mark].end {
    inside[lower.mark].coat_holes.above = max(inside[lower.mark].coat_holes.above, length)
  }

  if upper.span.start == marks[upper.mark].start {
    inside[upper.mark].coat_holes.below = max(inside[upper.mark].coat_holes.below, length)
  }
}

// Labels marks by their lengths and spaces. The strongest evidence comes first, and no step changes
// a label that's already there.
fn label_rest(take labels: List<Label>, marks: [Span], known: [Pattern]) -> List<Label> {
  label_runs(edit labels, marks, known)
  label_dashes_in_step(edit labels, marks, known)
  label_solids(edit labels, marks, known)
  label_fragments(edit labels, marks, known)
  labels
}

// The hole is as long as `count` dashes and the spaces around them, each within the tolerance.
spec fn lacks_just(count: Int, hole: Int, pattern: Pattern) -> Bool {
  exact = count * pattern.paint + (count + 1) * pattern.space
  count >= 0 and (hole - exact).abs() <= (2 * count + 1) * pattern.tolerance
}

// Returns the fewest whole dashes that could be missing between two marks, or none unless both are
// dashes of the pattern and in step with each other.
fn dashes_between(pattern: Pattern, before: Span, after: Span) -> Int? {
  spec bare = after.start - before.end
  spec are_dashes = pattern.kind == :dashed and pattern.fits(before) and pattern.fits(after)
  claim if result is some(count) {
    are_dashes and bare <= pattern.max_gap and lacks_just(count, bare, pattern)
  }

  // Dashes are in step, however many were missed between them.
  claim every count: Int {
    if are_dashes and bare <= pattern.max_gap and lacks_just(count, bare, pattern) {
      result is some(fewest) and fewest <= count
    }
  }

  if pattern.kind != :dashed or not pattern.fits(before) or not pattern.fits(after) { return none }

  hole = after.start - before.end
  if hole > pattern.max_gap { return none }

  // Each missing dash adds itself and a space, and both may be off by the tolerance.
  excess = hole - pattern.space
  missing = max(excess - pattern.tolerance, 0).ceil_div(pattern.cycle() + 2 * pattern.tolerance)
  least_excess = missing * (pattern.cycle() - 2 * pattern.tolerance) - pattern.tolerance
  if excess >= least_excess { missing } else { none }
}

// The marks from `first` up to `end`, which are dashes of one pattern with none missing.
data Run { pattern: Size, first: Size, end: Size }

fn find_runs(marks: [Span], known: [Pattern]) -> List<Run> {
  var runs = List<Run>()
  for index, pattern in known {
    var first = 0
    for end in 1..=marks.size {
      if end < marks.size and dashes_between(pattern, marks[end - 1], marks[end]) == 0 { continue }
      if end - first >= 2 { runs.push(Run { pattern: index, first, end }) }
      first = end
    }
  }

  runs
}

// A close pattern with a dash missing can look like a wide one, so longer runs go first, and then
// closer patterns.
fn label_runs(edit labels: [Label], marks: [Span], known: [Pattern]) {
  runs = find_runs(marks, known)
  for run in runs.sorted_by(found => (found.first - found.end, known[found.pattern].cycle())) {
    if labels[run.first..run.end].count(label => label is none) < 2 { continue }
    for at in run.first..run.end { labels[at] = labels[at] else run.pattern }
  }
}

// A lone dash belongs to its neighbor's pattern if only whole dashes are missing between them.
fn label_dashes_in_step(edit labels: [Label], marks: [Span], known: [Pattern]) {
  for at in 1..marks.size {
    (some(index), none) = (labels[at - 1], labels[at]) else continue
    if dashes_between(known[index], marks[at - 1], marks[at]) is not none { labels[at] = index }
  }

  for at in reverse 1..marks.size {
    (none, some(index)) = (labels[at - 1], labels[at]) else continue
    if dashes_between(known[index], marks[at - 1], marks[at]) is not none { labels[at - 1] = index }
  }
}

fn label_solids(edit labels: [Label], marks: [Span], known: [Pattern]) {
  solid = known.find_where(pattern => pattern.kind == :solid) else return
  for at, mark in marks {
    if labels[at] is none and known[solid].fits(mark) { labels[at] = solid }
  }
}

// Whatever lies in a short interruption of a pattern is what's left of that pattern.
fn label_fragments(edit labels: [Label], marks: [Span], known: [Pattern]) {
  var previous: Size? = none
  for at, mark in marks {
    index = labels[at] else continue
    if previous is some(before)
        and labels[before] == index
        and mark.start - marks[before].end <= known[index].max_gap {
      labels[before..at].fill(index)
    }

    previous = at
  }
}
