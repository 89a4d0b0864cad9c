// Divides the marks of one line into stretches, each of which has one pattern or none.
import ./known_dashes { read_coats }
import ./labeling { Label, label_rest }
import ./paint { Coat }
import ./patterns { Pattern }
import ./stretches { Stretch }

// Both have the same pattern, which bridges the hole between them.
spec fn should_be_joined(before: Stretch, after: Stretch) -> Bool {
  before.pattern is some(pattern)
    and after.pattern == pattern
    and after.marks[0].span.start - before.marks[before.marks.size - 1].span.end <= pattern.max_gap
}

spec fn knows_its_whole_dashes(stretch: Stretch) -> Bool {
  pattern = stretch.pattern else return true
  every at, mark in stretch.marks {
    if pattern.kind == :dashed and (mark.span.length() - pattern.paint).abs() <= pattern.tolerance {
      stretch.is_good[at]
    }
  }
}

// Takes all of a line's coats, in any order.
pub fn recognize(coats: [Coat], known: [Pattern]) -> List<Stretch> {
  // Each mark is in exactly one stretch.
  claim result.flat_map(stretch => stretch.marks) == paint.merge(coats.flat_map(coat => coat))

  // A hole that a pattern bridges stays inside its stretch, where gaps are looked for.
  claim if patterns.are_distinct(known) {
    every at in 1..result.size { not should_be_joined(result[at - 1], result[at]) }
  }

  // A dash of the right length is good, so a good space beside another is never a gap.
  claim every stretch in result { knows_its_whole_dashes(stretch) }

  marks = paint.merge(coats.flat_map(coat => coat))
  spans = marks.map(mark => mark.span)
  inside = read_coats(spans, coats, known)
  shortest_solid: Int? = known.first_where(pattern => pattern.kind == :solid)?.paint
  dash_labels = inside.map(pieces => pieces.label(known, shortest_solid))
  labels = label_rest(dash_labels, spans, known)
  var stretches = List<Stretch>(), first = 0
  while first < marks.size {
    invariant stretches.flat_map(stretch => stretch.marks) == marks[..first]
    invariant every stretch in stretches { knows_its_whole_dashes(stretch) }

    invariant if patterns.are_distinct(known)
        and first < marks.size
        and stretches.last() is some(last)
        and labels.get(first) is some(some(index))
        and known.get(index) is some(pattern)
        and last.pattern == pattern {
      marks[first].span.start - last.marks[last.marks.size - 1].span.end > pattern.max_gap
    }

    label = labels[first]
    longest_hole = max_gap(label, known)
    var end = first + 1
    while end < marks.size
        and labels[end] == label
        and spans[end].start - spans[end - 1].end <= longest_hole {
      end += 1
    }

    stretches.push(Stretch {
      pattern: label.map(index => known[index]),
      marks: marks[first..end],
      is_good: List.filled_by(
        end - first,
        at => label is some(index)
          and (dash_labels[first + at] == index or known[index].fits(spans[first + at])),
      ),
      coat_holes: inside[first..end].map(pieces => pieces.coat_holes),
    })

    first = end
  }

  stretches
}

// Unrecognized marks stay together across any hole that some pattern would bridge.
fn max_gap(label: Label, known: [Pattern]) -> Int {
  if label is some(index) { return known[index].max_gap }
  known.map(pattern => pattern.max_gap).max() else 0
}
