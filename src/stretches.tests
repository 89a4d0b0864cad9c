import ./drawing { draw, marks_of }

// The second row shows each stretch of the first, by the first letter of its line type.
fn recognizes(rows: Str) {
  [picture, expected] = rows.lines() else panic("there are two rows")
  found = recognize(marks_of(picture), drawing.known)
  expect draw(picture, found.map(stretch => (stretch.span(), stretch.line_type()[0]))) == expected
}

test "solid and dashed stretches are told apart" {
  expect recognize([], drawing.known).is_empty()
  recognizes("""
    ########........####........####........####....####..####..####
    ssssssss........wwwwwwwwwwwwwwwwwwwwwwwwwwww....cccccccccccccccc
    """)
}

test "dashes and spaces may be off by the tolerance, and no more" {
  recognizes("""
    ###.........#####.......####..........####....######........######
    wwwwwwwwwwwwwwwwwwwwwwwwwwww..........uuuuuuuuuuuuuuuuuuuuuuuuuuuu
    """)
}

test "one dash alone, or a mark too short to be solid, is unrecognized" {
  recognizes("""
    ####....................................#######
    uuuu....................................uuuuuuu
    """)
}

test "a solid stretch runs across holes and fragments, up to max_gap" {
  recognizes("""
    ########..##...#..########...........########..##...#...########..###
    ssssssssssssssssssssssssss...........ssssssss..uuuuuu...ssssssss..uuu
    """)
}

test "a dashed stretch runs across short and broken dashes" {
  recognizes("""
    ####........####........##..........#..#........####........####
    wwwwwwwwwwwwwwwwwwwwwwwwwwwwwwwwwwwwwwwwwwwwwwwwwwwwwwwwwwwwwwww
    """)
}

test "a lone dash at either end joins the pattern that it's in step with" {
  recognizes("""
    ####....................####........####................................####
    wwwwwwwwwwwwwwwwwwwwwwwwwwwwwwwwwwwwwwwwwwwwwwwwwwwwwwwwwwwwwwwwwwwwwwwwwwww
    """)
}

test "a close pattern with dashes missing isn't taken for a wide one" {
  recognizes("""
    ####........####..####..####........####........####..####..####..####
    cccccccccccccccccccccccccccccccccccccccccccccccccccccccccccccccccccccc
    """)
}

test "dashes that are long enough to be solid are still dashes" {
  long = Pattern { name: "long", kind: :dashed, paint: 8, space: 2, tolerance: 0, max_gap: 9 }
  found = recognize(marks_of("########..########"), [drawing.solid, long])
  expect found.map(stretch => stretch.line_type()) == ["long"]
}
