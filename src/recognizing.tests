import ./paint { Span }
import ./test_helpers/drawing { coat_of, draw }

// Each row is a coat, but for the last, which shows each stretch by its line type's first letter.
fn recognizes(rows: Str) {
  var pictures = rows.lines()
  expected = pictures.pop() else panic("there are rows")
  found = recognize(pictures.map(coat_of), drawing.known)
  expect draw(pictures[0], found.map(stretch => (stretch.span(), stretch.line_type()[0])))
    == expected
}

test "solid and dashed stretches are told apart" {
  expect recognize([], drawing.known).is_empty()
  recognizes("""
    ########........####........####........####....####..####..####
    ssssssss........wwwwwwwwwwwwwwwwwwwwwwwwwwww....cccccccccccccccc
    """)
}

test "dashes and spaces may be off by the tolerance, and no more" {
  recognizes("""
    ###.........#####.......####..........####....######........######
    wwwwwwwwwwwwwwwwwwwwwwwwwwww..........uuuuuuuuuuuuuuuuuuuuuuuuuuuu
    """)
}

test "one dash alone, or a mark too short to be solid, is unrecognized" {
  recognizes("""
    ####....................................#######
    uuuu....................................uuuuuuu
    """)
}

test "a solid stretch runs across holes and fragments, up to max_gap" {
  recognizes("""
    ########..##...#..########...........########..##...#...########..###
    ssssssssssssssssssssssssss...........ssssssss..uuuuuu...ssssssss..uuu
    """)
}

test "a dashed stretch runs across short and broken dashes" {
  recognizes("""
    ####........####........##..........#..#........####........####
    wwwwwwwwwwwwwwwwwwwwwwwwwwwwwwwwwwwwwwwwwwwwwwwwwwwwwwwwwwwwwwww
    """)
}

test "a lone dash at either end joins the pattern that it's in step with" {
  recognizes("""
    ####....................####........####................................####
    wwwwwwwwwwwwwwwwwwwwwwwwwwwwwwwwwwwwwwwwwwwwwwwwwwwwwwwwwwwwwwwwwwwwwwwwwwww
    """)
}

test "a close pattern with dashes missing isn't taken for a wide one" {
  recognizes("""
    ####........####..####..####........####........####..####..####..####
    cccccccccccccccccccccccccccccccccccccccccccccccccccccccccccccccccccccc
    """)
}

test "dashes that are long enough to be solid are still dashes" {
  long = Pattern { name: "long", kind: :dashed, paint: 8, space: 2, tolerance: 0, max_gap: 9 }
  found = recognize([coat_of("########..########")], [drawing.solid, long])
  expect found.map(stretch => stretch.line_type()) == ["long"]
}

test "coats of dashes are dashes even where they leave no space" {
  recognizes("""
    ####........####........
    ....####........####....
    ........####........####
    wwwwwwwwwwwwwwwwwwwwwwww
    """)
}

test "a known dash decides a mark until one coat's piece of it is long enough to be solid" {
  recognizes("""
    ####........####........####.....
    ............................#####
    wwwwwwwwwwwwwwwwwwwwwwwwwwwwwwwww
    """)
  recognizes("""
    ####........####........####.....
    ..........................#######
    wwwwwwwwwwwwwwwwwwwwwwwwwwwwwwwww
    """)
  recognizes("""
    ####........####........####.....
    .........................########
    wwwwwwwwwwwwwwww........sssssssss
    """)
}

test "with no solid pattern, a known dash decides a mark until a piece is too long for a dash" {
  (length, last_type) = each((5, "wide"), (6, "unrecognized"))
  piece = Span { start: 27, end: 27 + length }
  found = recognize([coat_of("####........####........####"), [piece]], [drawing.wide])
  expect found.last()?.line_type() == last_type
}

test "known dashes of two patterns don't decide a mark" {
  recognizes("""
    ####........####........####................
    ............................####..####..####
    ####........####........####................
    wwwwwwwwwwwwwwww........ssssssss..cccccccccc
    """)
}

test "two runs of a coat that are another pattern's space apart can read as that pattern" {
  recognizes("""
    ####........####..####........####
    cccccccccccccccccccccccccccccccccc
    """)
  recognizes("""
    ####........####..####........####
    ####........####..................
    wwwwwwwwwwwwwwww..cccccccccccccccc
    """)
}

test "a coat's lone dash isn't a known dash" {
  recognizes("""
    ####....
    ....####
    ssssssss
    """)
}

test "a coat's short dash isn't a known dash" {
  recognizes("""
    ####........####........##..........####........####
    ..........................###.......................
    .............................###....................
    wwwwwwwwwwwwwwww........ssssssss....wwwwwwwwwwwwwwww
    """)
}

test "marks that no coat shows to be dashes can still make a run together" {
  recognizes("""
    ####........##..
    ..............##
    wwwwwwwwwwwwwwww
    """)
}

test "a lone dash beside a widened mark joins it only if its own coat shows it to be a dash" {
  recognizes("""
    ####........####....................####
    ..####........####......................
    wwwwwwwwwwwwwwwwwwwwwwwwwwwwwwwwwwwwwwww
    """)
  recognizes("""
    ####........####..........................
    ..####........####........................
    ......................................####
    wwwwwwwwwwwwwwwwww....................uuuu
    """)
}

test "a known dash in a hole of a solid line keeps its pattern" {
  recognizes("""
    ####........####........####
    ##########........##########
    ssssssssss..wwww..ssssssssss
    """)
}

// Lengths of paint and of bare road that are at or near the patterns' own.
const paint_lengths = [4, 4, 4, 3, 5, 1, 6, 9]
const bare_lengths = [8, 2, 8, 2, 20, 14, 5, 40]
type Choice = Int where 0 <= it < 8

test "a line with one coat is judged by its lengths and spaces alone" (
  choices: List<(Choice, Choice)>,
) {
  var coat = List<Span>(), start = 0
  for (paint_choice, bare_choice) in choices {
    end = start + paint_lengths[paint_choice]
    coat.push(Span { start, end })
    start = end + bare_lengths[bare_choice]
  }

  found = recognize([coat], drawing.known)
  labels = label_rest(labeling.unlabeled(coat), coat, drawing.known)
  expect found.flat_map(stretch => stretch.marks.map(_ => stretch.pattern))
    == labels.map(label => label.map(index => drawing.known[index]))
  for stretch in found {
    for mark in stretch.marks {
      expect mark.is_good == (stretch.pattern is some(pattern) and pattern.fits(mark.paint.span))
    }
  }
}
