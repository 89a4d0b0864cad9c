// Finds the pattern of each mark of a line, from the marks' lengths and the holes between them.
import ./paint { Span }
import ./patterns { Pattern }

// The index of a mark's pattern, or none until one is found.
pub type Label = Size?

pub fn unlabeled(marks: [Span]) -> List<Label> { List<Label>.filled(marks.size, none) }

// The strongest evidence comes first, and no step changes a label that's already there.
pub fn label_rest(take labels: List<Label>, marks: [Span], known: [Pattern]) -> List<Label> {
  label_runs(edit labels, marks, known)
  label_dashes_in_step(edit labels, marks, known)
  label_solids(edit labels, marks, known)
  label_fragments(edit labels, marks, known)
  labels
}

// The hole is as long as `count` dashes and the spaces around them, each within the tolerance.
spec fn lacks_just(count: Int, hole: Int, pattern: Pattern) -> Bool {
  exact = count * pattern.paint + (count + 1) * pattern.space
  count >= 0 and (hole - exact).abs() <= (2 * count + 1) * pattern.tolerance
}

// Returns the fewest whole dashes that could be missing between two marks, or none unless both are
// dashes of the pattern and in step with each other.
fn dashes_between(pattern: Pattern, before: Span, after: Span) -> Int? {
  spec bare = after.start - before.end
  spec are_dashes = pattern.kind == :dashed and pattern.fits(before) and pattern.fits(after)
  claim if result is some(count) {
    are_dashes and bare <= pattern.max_gap and lacks_just(count, bare, pattern)
  }

  // Dashes are in step, however many were missed between them.
  claim every count: Int {
    if are_dashes and bare <= pattern.max_gap and lacks_just(count, bare, pattern) {
      result is some(fewest) and fewest <= count
    }
  }

  if pattern.kind != :dashed or not pattern.fits(before) or not pattern.fits(after) { return none }

  hole = after.start - before.end
  if hole > pattern.max_gap { return none }

  // Each missing dash adds itself and a space, and both may be off by the tolerance.
  excess = hole - pattern.space
  missing = max(excess - pattern.tolerance, 0).ceil_div(pattern.cycle() + 2 * pattern.tolerance)
  least_excess = missing * (pattern.cycle() - 2 * pattern.tolerance) - pattern.tolerance
  if excess >= least_excess { missing } else { none }
}

// The marks from `first` up to `end`, which are dashes of one pattern with none missing.
data Run { pattern: Size, first: Size, end: Size }

fn find_runs(marks: [Span], known: [Pattern]) -> List<Run> {
  var runs = List<Run>()
  for index, pattern in known {
    var first = 0
    for end in 1..=marks.size {
      if end < marks.size and dashes_between(pattern, marks[end - 1], marks[end]) == 0 { continue }
      if end - first >= 2 { runs.push(Run { pattern: index, first, end }) }
      first = end
    }
  }

  runs
}

// A close pattern with a dash missing can look like a wide one, so longer runs go first, and then
// closer patterns.
fn label_runs(edit labels: [Label], marks: [Span], known: [Pattern]) {
  runs = find_runs(marks, known)
  for run in runs.sorted_by(found => (found.first - found.end, known[found.pattern].cycle())) {
    if labels[run.first..run.end].count(label => label is none) < 2 { continue }
    for at in run.first..run.end { labels[at] = labels[at] else run.pattern }
  }
}

// A lone dash belongs to its neighbor's pattern if only whole dashes are missing between them.
fn label_dashes_in_step(edit labels: [Label], marks: [Span], known: [Pattern]) {
  for at in 1..marks.size {
    (some(index), none) = (labels[at - 1], labels[at]) else continue
    if dashes_between(known[index], marks[at - 1], marks[at]) is not none { labels[at] = index }
  }

  for at in reverse 1..marks.size {
    (none, some(index)) = (labels[at - 1], labels[at]) else continue
    if dashes_between(known[index], marks[at - 1], marks[at]) is not none { labels[at - 1] = index }
  }
}

fn label_solids(edit labels: [Label], marks: [Span], known: [Pattern]) {
  solid = patterns.find_solid(known) else return
  for at, mark in marks {
    if labels[at] is none and known[solid].fits(mark) { labels[at] = solid }
  }
}

// Whatever lies in a short interruption of a pattern is what's left of that pattern.
fn label_fragments(edit labels: [Label], marks: [Span], known: [Pattern]) {
  var previous: Size? = none
  for at, mark in marks {
    index = labels[at] else continue
    if previous is some(before)
        and labels[before] == index
        and mark.start - marks[before].end <= known[index].max_gap {
      labels[before..at].fill(index)
    }

    previous = at
  }
}
