// Divides the marks of one line into stretches, each of which has one pattern or none.
import ./known_dashes { read_coats }
import ./labeling { Label, label_rest }
import ./paint { Coat, Mark }
import ./patterns { Pattern }
import ./stretches { JudgedMark, Stretch, end_of, start_of }

// Both have the same pattern, which bridges the hole between them.
spec fn should_be_joined(before: Stretch, after: Stretch) -> Bool {
  before.pattern is some(pattern)
    and after.pattern == pattern
    and start_of(after) - end_of(before) <= pattern.max_gap
}

spec fn is_good_if_a_whole_dash(mark: JudgedMark, painted: Pattern?) -> Bool {
  pattern = painted else return true
  is_whole = (mark.paint.span.length() - pattern.paint).abs() <= pattern.tolerance
  mark.is_good or pattern.kind != :dashed or not is_whole
}

spec fn knows_its_whole_dashes(stretch: Stretch) -> Bool {
  every mark in stretch.marks { is_good_if_a_whole_dash(mark, stretch.pattern) }
}

// Takes all of a line's coats, in any order.
pub fn recognize(coats: [Coat], known: [Pattern]) -> List<Stretch> {
  // Each mark is in exactly one stretch.
  claim stretches.paint_on(result) == paint.merge(coats.flat_map(coat => coat))

  // A hole that a pattern bridges stays inside its stretch, where gaps are looked for.
  claim if patterns.are_distinct(known) {
    every at in 1..result.size { not should_be_joined(result[at - 1], result[at]) }
  }

  // A dash of the right length is good, so a good space beside another is never a gap.
  claim every stretch in result { knows_its_whole_dashes(stretch) }

  marks = paint.merge(coats.flat_map(coat => coat))
  into_stretches(label_marks(marks, coats, known), known)
}

data LabeledMark { label: Label, mark: JudgedMark }

spec fn LabeledMark.is_well_judged(self, known: [Pattern]) -> Bool {
  index = @label else return true
  is_good_if_a_whole_dash(@mark, known.get(index))
}

// Known dashes label the marks that hold them. The others go by their lengths and spaces.
fn label_marks(marks: [Mark], coats: [Coat], known: [Pattern]) -> List<LabeledMark> {
  claim result.map(labeled => labeled.mark.paint) == marks
  claim every labeled in result { labeled.is_well_judged(known) }

  spans = marks.map(mark => mark.span)
  inside = read_coats(spans, coats, known)
  labels = label_rest(inside.map(pieces => pieces.label(known)), spans, known)
  List.filled_by(marks.size, at => {
    label = labels[at]
    is_good =
      label is some(index) and (known[index].fits(spans[at]) or inside[at].label(known) == index)
    LabeledMark {
      label,
      mark: JudgedMark { paint: marks[at], is_good, coat_holes: inside[at].coat_holes },
    }
  })
}

fn into_stretches(line: [LabeledMark], known: [Pattern]) -> List<Stretch> {
  proved require every labeled in line { labeled.is_well_judged(known) }
  claim stretches.paint_on(result) == line.map(labeled => labeled.mark.paint)
  claim every stretch in result { knows_its_whole_dashes(stretch) }
  claim if patterns.are_distinct(known) {
    every at in 1..result.size { not should_be_joined(result[at - 1], result[at]) }
  }

  var found = List<Stretch>(), first = 0
  while first < line.size {
    invariant stretches.paint_on(found) == line[..first].map(labeled => labeled.mark.paint)
    invariant every stretch in found { knows_its_whole_dashes(stretch) }

    invariant if patterns.are_distinct(known)
        and found.last() is some(last)
        and line.get(first) is some(next)
        and next.label is some(index)
        and known.get(index) is some(pattern)
        and last.pattern == pattern {
      next.mark.paint.span.start - end_of(last) > pattern.max_gap
    }

    end = end_of_stretch(line, first, known)
    found.push(stretch_of(line[first..end], known))
    first = end
  }

  found
}

// Takes neighboring marks that have one label.
fn stretch_of(marks: [LabeledMark], known: [Pattern]) -> Stretch {
  proved require marks.size > 0
  proved require every labeled in marks {
    labeled.label == marks[0].label and labeled.is_well_judged(known)
  }

  claim knows_its_whole_dashes(result)

  Stretch {
    pattern: marks[0].label.map(index => known[index]),
    marks: marks.map(labeled => labeled.mark),
  }
}

// Returns the index after the last mark of the stretch that begins at `first`. It ends where the
// label changes, or at a hole that's too long to bridge.
fn end_of_stretch(line: [LabeledMark], first: Size, known: [Pattern]) -> Size {
  claim first < result <= line.size
  claim every at in first..result { line[at].label == line[first].label }

  label = line[first].label
  longest_hole = max_gap(label, known)
  var end = first + 1
  while end < line.size
      and line[end].label == label
      and line[end].mark.paint.span.start - line[end - 1].mark.paint.span.end <= longest_hole {
    end += 1
  }

  end
}

// Unrecognized marks stay together across any hole that some pattern would bridge.
fn max_gap(label: Label, known: [Pattern]) -> Int {
  if label is some(index) { return known[index].max_gap }
  known.map(pattern => pattern.max_gap).max() else 0
}
