import ./recognizing { recognize }
import ./test_helpers/drawing { coat_of, draw, orders_of }

// The rows are the paint, the plan, and each gap by its type's letter.
fn finds(to_paint: [Int], rows: Str) {
  [painted, planned, expected] = rows.lines() else panic("there are three rows")
  found = gaps_on(recognize([coat_of(painted)], drawing.known), orders_of(planned))
  expect draw(painted, found.map(gap => (gap.span, gap.line_type.bytes[0]))) == expected
  expect found.map(gap => gap.missing) == to_paint
}

test "a solid row's bare road is a gap if it's over the tolerance, but a junction isn't" {
  finds([2, 2, 3], """
    ...########.########......########.....########.....
    .ssssssssssssssssssss....sssssssssss...sssssssssss..
    .ss...............................ss...........sss..
    """)
}

test "one of the report's gaps is kept as far as a row of its type holds it" {
  finds([4, 4, 20], """
    ####........####....................####....................####....................####
    wwwwwwwwwwwwwwwwwwwwwwwwwwww........wwwwwwwwwwwwwwww............ssssssssssssssssssss....
    ........................wwww....................wwww............ssssssssssssssssssss....
    """)
  finds([3, 2], """
    ####........####....................####....................####
    wwwwwwwwwwwwwwwwwwwwwwwwwww.........wwwwwwwwwwwwww..............
    ........................www.....................ww..............
    """)
}

test "a row's part of a gap counts its paint in all, and has no space at either end" {
  finds([2, 4], """
    ####........####................................####................................####
    ...........................wwwwwwwwww.............wwwwwwwwwwwwwwwwwwww..................
    ...........................wwwwwwwwww.......................wwww........................
    """)
}

test "a row that holds no more than the tolerance of a gap's paint is judged by its length" {
  finds([4], """
    ####........####................................####........####
    wwwwwwwwwwwwwwwwwwwwwwwww....wwwwww....wwwwwwwwwwwwwwwwwwwwwwwww
    .............................wwwwww.............................
    """)
}

test "only a wholly bare row is a gap in a dashed stretch's space, however long that is" {
  finds([3, 4], """
    ####........####.............####........####........####
    ssssssssssswwwwwwwwwwwwwwwwwwwwww.sss.wwwwwwwwwccccwwwwww
    ..................................sss..........cccc......
    """)
}

test "a dashed row owes a dash for each whole cycle, and a wholly bare one has a space more" {
  finds([4, 3, 4, 8], """
    ...........####........####.................................................
    wwwwwwwwwwwwwwwwwwwwwwwwwwwwwwwwwwwww.ww.www.wwwwwwwwwwwwww.wwwwwwwwwwwwwww.
    wwwwwwwwwww..............................www.wwwwwwwwwwwwww.wwwwwwwwwwwwwww.
    """)
}

test "the hole where one dashed pattern changes to another is judged by its row" {
  finds([4], """
    ####........####........####......####..####..####
    wwwwwwwwwwwwwwwwwwwwwwwwwwwwcccccccccccccccccccccc
    ............................cccccc................
    """)
}
