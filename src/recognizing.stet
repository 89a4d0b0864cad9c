// Divides the marks of one line into stretches, each of which has one pattern or none.
import ./known_dashes { Pieces, read_coats }
import ./labeling { Label, label_rest }
import ./paint { Coat, Mark }
import ./patterns { Pattern }
import ./stretches { JudgedMark, Stretch, end_of, start_of }

// Both have the same pattern, which bridges the hole between them.
spec fn should_be_joined(before: Stretch, after: Stretch) -> Bool {
  before.pattern is some(pattern)
    and after.pattern == pattern
    and start_of(after) - end_of(before) <= pattern.max_gap
}

spec fn knows_its_whole_dashes(stretch: Stretch) -> Bool {
  pattern = stretch.pattern else return true
  pattern.kind != :dashed or every mark in stretch.marks {
    if (mark.paint.span.length() - pattern.paint).abs() <= pattern.tolerance { mark.is_good }
  }
}

// Takes all of a line's coats, in any order.
pub fn recognize(coats: [Coat], known: [Pattern]) -> List<Stretch> {
  // Each mark is in exactly one stretch.
  claim stretches.paint_on(result) == paint.merge(coats.flat_map(coat => coat))

  // A hole that a pattern bridges stays inside its stretch, where gaps are looked for.
  claim if patterns.are_distinct(known) {
    every at in 1..result.size { not should_be_joined(result[at - 1], result[at]) }
  }

  // A dash of the right length is good, so a good space beside another is never a gap.
  claim every stretch in result { knows_its_whole_dashes(stretch) }

  marks = paint.merge(coats.flat_map(coat => coat))
  spans = marks.map(mark => mark.span)

  // Known dashes label the marks that hold them. The others go by their lengths and spaces.
  inside = read_coats(spans, coats, known)
  labels = label_rest(inside.map(pieces => pieces.label(known)), spans, known)
  into_stretches(marks, inside, labels, known)
}

// Takes a line's marks, with the pieces inside each and its label.
fn into_stretches(
  marks: [Mark],
  inside: [Pieces],
  labels: [Label],
  known: [Pattern],
) -> List<Stretch> {
  claim stretches.paint_on(result) == marks
  claim every stretch in result { knows_its_whole_dashes(stretch) }
  claim if patterns.are_distinct(known) {
    every at in 1..result.size { not should_be_joined(result[at - 1], result[at]) }
  }

  var found = List<Stretch>(), first = 0
  while first < marks.size {
    // The stretches so far hold just the marks before `first`.
    invariant stretches.paint_on(found) == marks[..first]

    // If the next stretch has the last one's pattern, only a long hole can have parted them.
    invariant if patterns.are_distinct(known)
        and found.last() is some(last)
        and marks.get(first) is some(next)
        and labels.get(first) is some(some(index))
        and known.get(index) is some(pattern)
        and last.pattern == pattern {
      next.span.start - end_of(last) > pattern.max_gap
    }

    end = end_of_stretch(marks, labels, first, known)
    found.push(stretch_of(marks[first..end], inside[first..end], labels[first], known))
    first = end
  }

  found
}

// Returns the index after the last mark of the stretch that begins at `first`. It ends where the
// label changes, or at a hole that's too long to bridge.
fn end_of_stretch(marks: [Mark], labels: [Label], first: Size, known: [Pattern]) -> Size {
  proved require first < marks.size
  claim first < result <= marks.size
  claim every at in first..result { labels[at] == labels[first] }

  label = labels[first]
  longest_hole = max_gap(label, known)
  var end = first + 1
  while end < marks.size
      and labels[end] == label
      and marks[end].span.start - marks[end - 1].span.end <= longest_hole {
    end += 1
  }

  end
}

// Unrecognized marks stay together across any hole that some pattern would bridge.
fn max_gap(label: Label, known: [Pattern]) -> Int {
  if label is some(index) { return known[index].max_gap }
  known.map(pattern => pattern.max_gap).max() else 0
}

// Takes neighboring marks that have one label, and judges each by it.
fn stretch_of(marks: [Mark], inside: [Pieces], label: Label, known: [Pattern]) -> Stretch {
  claim result.paint() == marks and knows_its_whole_dashes(result)

  Stretch {
    pattern: label.map(index => known[index]),
    marks: List.filled_by(marks.size, at => JudgedMark {
      paint: marks[at],
      is_good: label is some(index)
        and (known[index].fits(marks[at].span) or inside[at].label(known) == index),
      coat_holes: inside[at].coat_holes,
    }),
  }
}
