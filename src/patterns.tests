import ./samples

const header = "name,kind,paint_mm,space_mm,tolerance_mm,max_gap_mm\n"

fn refusal(rows: Str) -> Text {
  _ = parse(header + rows) catch bad { return bad.message }
  "accepted"
}

test "the sample patterns are read" {
  found = parse(samples.patterns)
  expect found.map(pattern => pattern.name) == ["solid", "broken", "dotted"]
  expect found[1] == Pattern {
    name: "broken",
    kind: :dashed,
    paint: 3000,
    space: 9000,
    tolerance: 150,
    max_gap: 40_000,
  }
}

test "a spreadsheet's line ends and a person's spaces are accepted" {
  expect refusal("long dash, dashed, 6, 4, 2, 6\r\n") == "accepted"
}

test "a pattern that makes no sense is refused" {
  expect refusal("a,solid,5,1,0,9")
    == "space_mm has to be 0 if the line is solid, and only then, on line 2"
  expect refusal("a,dashed,5,0,0,9")
    == "space_mm has to be 0 if the line is solid, and only then, on line 2"
  expect refusal("a,dashed,5,9,5,99") == "tolerance_mm has to be less than paint_mm, on line 2"
  expect refusal("a,dashed,9,5,3,99") == "tolerance_mm can be at most half of space_mm, on line 2"
  expect refusal("a,dashed,5,9,1,9")
    == "max_gap_mm has to be at least space_mm plus tolerance_mm, on line 2"
  expect refusal("a,wavy,5,9,1,99")
    == "kind: must be one of the allowed values (solid, dashed), on line 2"
  expect refusal("a,dashed,-5,9,1,99") == "paint_mm: must be 0 to 4294967295, on line 2"
  expect refusal(",dashed,5,9,1,99") == "name: isn't valid, on line 2"
}

test "a set of patterns that's empty or ambiguous is refused" {
  expect refusal("") == "there are no patterns"
  expect refusal("a,solid,5,0,0,9\nb,solid,7,0,0,9")
    == "only one pattern can be solid, as nothing would tell two apart"
  expect refusal("a,solid,5,0,0,9\nA,dashed,5,9,1,99") == "the name A is taken"
  expect refusal("Unrecognized,solid,5,0,0,9") == "the name Unrecognized is taken"
}

test "dashed patterns have to differ in the dash or the space by more than both tolerances" {
  first = "a,dashed,30,90,2,400\n"
  expect refusal(first + each("b,dashed,34,90,1,400", "b,dashed,30,86,1,400")) == "accepted"
  expect refusal(first + each("b,dashed,30,90,2,400", "b,dashed,33,87,1,400"))
    .starts_with("the same dashes and spaces would fit both a and b")
  expect refusal("broken,dashed,3000,9000,150,40000\nskip,dashed,3300,9300,150,40000")
    .starts_with("the same dashes and spaces would fit both broken and skip")
}
