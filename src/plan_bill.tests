import ./recognizing { recognize }
import ./test_helpers/drawing { coat_of, draw, orders_of }

// The rows are the paint, the plan, and each portion: `a` as planned, `x` wrong or `u` unplanned.
fn cuts(rows: Str) {
  [painted, planned, expected] = rows.lines() else panic("there are three rows")
  portions = recognize([coat_of(painted)], drawing.known)
    .flat_map(stretch => portions_of(stretch, orders_of(planned)))
  expect draw(painted, portions.map(portion => (portion.span, "axu".bytes[Int(portion.verdict)])))
    == expected
  for portion in portions {
    expect portion.billed == painted[portion.span.start..portion.span.end].count("#")
  }
}

test "a mark is cut at the ends of the rows" {
  cuts("""
    .####################.
    ...ssssww.s..cccssssss
    .uuaaaaxxuauuxxxaaaaa.
    """)
}

test "a portion runs from its first paint to its last, and a row in a space has none" {
  cuts("""
    ####........####........####........####........####........####
    ..wwwwwwwwwwwwwwwwww.......................cc.................ss
    uuaaaaaaaaaaaaaa........uuuuuuuuuuuuuuuu........uuuuuuuuuuuuuuxx
    """)
}

test "unrecognized paint is never as planned" {
  cuts("""
    ##...#....#
    sssswwww...
    xx...x....u
    """)
}
