// Divides the marks of one line into stretches, each of which has one pattern or none.
import ./paint { Mark, Span }
import ./patterns { Pattern }

// Neighboring marks, in order. If there's a pattern, the first and the last of them fit it.
pub data Stretch { pattern: Pattern?, marks: List<Mark> } where marks.size > 0

pub fn Stretch.line_type(self) -> Str {
  if @pattern is some(pattern) { pattern.name } else { patterns.unrecognized }
}

pub fn Stretch.span(self) -> Span {
  Span { start: @marks[0].span.start, end: @marks[@marks.size - 1].span.end }
}

// The index of a mark's pattern, or none until one is found.
type Label = Size?

// Takes marks in order along the road, as `paint.merge` gives them.
pub fn recognize(marks: [Mark], known: [Pattern]) -> List<Stretch> {
  // Each mark is in exactly one stretch.
  claim result.flat_map(stretch => stretch.marks) == marks

  spans = marks.map(mark => mark.span)
  labels = label_all(spans, known)
  var stretches = List<Stretch>(), first = 0
  while first < marks.size {
    label = labels[first]
    longest_hole = max_gap(label, known)
    var end = first + 1
    while end < marks.size
        and labels[end] == label
        and spans[end].start - spans[end - 1].end <= longest_hole {
      end += 1
    }

    stretches.push(Stretch { pattern: label.map(index => known[index]), marks: marks[first..end] })
    first = end
  }

  stretches
}

// Unrecognized marks stay together across any hole that some pattern would bridge.
fn max_gap(label: Label, known: [Pattern]) -> Int {
  if label is some(index) { return known[index].max_gap }
  known.map(pattern => pattern.max_gap).max() else 0
}

// The strongest evidence comes first, and no later step changes a label.
fn label_all(marks: [Span], known: [Pattern]) -> List<Label> {
  var labels = List<Label>.filled(marks.size, none)
  label_runs(edit labels, marks, known)
  label_dashes_in_step(edit labels, marks, known)
  label_solids(edit labels, marks, known)
  label_fragments(edit labels, marks, known)
  labels
}

// Returns how many whole dashes are missing between two marks, or none unless both are dashes of
// the pattern and in step with each other.
fn dashes_between(pattern: Pattern, before: Span, after: Span) -> Int? {
  if pattern.kind != :dashed or not pattern.fits(before) or not pattern.fits(after) { return none }

  hole = after.start - before.end
  missing = hole / pattern.cycle()
  error = hole - missing * pattern.cycle() - pattern.space
  if error.abs() <= pattern.tolerance and hole <= pattern.max_gap { missing } else { none }
}

// The marks from `first` up to `end`, which are dashes of one pattern with none missing.
data Run { pattern: Size, first: Size, end: Size }

fn find_runs(marks: [Span], known: [Pattern]) -> List<Run> {
  var runs = List<Run>()
  for index, pattern in known {
    var first = 0
    for end in 1..=marks.size {
      if end < marks.size and dashes_between(pattern, marks[end - 1], marks[end]) == 0 { continue }
      if end - first >= 2 { runs.push(Run { pattern: index, first, end }) }
      first = end
    }
  }

  runs
}

// A close pattern with a dash missing can look like a wide one, so longer runs go first, and then
// closer patterns.
fn label_runs(edit labels: [Label], marks: [Span], known: [Pattern]) {
  runs = find_runs(marks, known)
  for run in runs.sorted_by(found => (found.first - found.end, known[found.pattern].cycle())) {
    if labels[run.first..run.end].count(label => label is none) < 2 { continue }
    for at in run.first..run.end { labels[at] = labels[at] else run.pattern }
  }
}

// A lone dash belongs to its neighbor's pattern if only whole dashes are missing between them.
fn label_dashes_in_step(edit labels: [Label], marks: [Span], known: [Pattern]) {
  for at in 1..marks.size {
    (some(index), none) = (labels[at - 1], labels[at]) else continue
    if dashes_between(known[index], marks[at - 1], marks[at]) is not none { labels[at] = index }
  }

  for at in reverse 1..marks.size {
    (none, some(index)) = (labels[at - 1], labels[at]) else continue
    if dashes_between(known[index], marks[at - 1], marks[at]) is not none { labels[at - 1] = index }
  }
}

fn label_solids(edit labels: [Label], marks: [Span], known: [Pattern]) {
  solid = known.find_where(pattern => pattern.kind == :solid) else return
  for at, mark in marks {
    if labels[at] is none and known[solid].fits(mark) { labels[at] = solid }
  }
}

// Whatever lies in a short interruption of a pattern is what's left of that pattern.
fn label_fragments(edit labels: [Label], marks: [Span], known: [Pattern]) {
  var previous: Size? = none
  for at, mark in marks {
    index = labels[at] else continue
    if previous is some(before)
        and labels[before] == index
        and mark.start - marks[before].end <= known[index].max_gap {
      labels[before..at].fill(index)
    }

    previous = at
  }
}
