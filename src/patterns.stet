// The line types to recognize, which the user supplies as a CSV file.
import csv
import unicode
import ./log { Name }
import ./paint { Span }
import ./sheet

// The line type of paint that fits no pattern.
pub const unrecognized = "unrecognized"

pub type Kind = solid | dashed
pub type Millimeters = Int where 0 <= it <= 4_294_967_295

pub data Pattern {
  name: Name,
  kind: Kind,
  paint: Millimeters,      // a dash, or the shortest mark that counts as solid
  space: Millimeters,      // between dashes
  tolerance: Millimeters,  // how far off a dash or a space may be, and the largest hole to ignore
  max_gap: Millimeters,    // the longest interruption that doesn't end a stretch
}
  where (kind == :solid) == (space == 0),
    "space_mm has to be 0 if the line is solid, and only then",
    tolerance < paint, "tolerance_mm has to be less than paint_mm",
    kind == :solid or 2 * tolerance <= space, "tolerance_mm can be at most half of space_mm",
    max_gap >= space + tolerance, "max_gap_mm has to be at least space_mm plus tolerance_mm"

Pattern is csv.Csv {
  paint as "paint_mm"
  space as "space_mm"
  tolerance as "tolerance_mm"
  max_gap as "max_gap_mm"
}

// From the start of one dash to the start of the next.
pub fn Pattern.cycle(self) -> Int { @paint + @space }

// Returns true if a mark has the length of one of this pattern's.
pub fn Pattern.fits(self, mark: Span) -> Bool {
  match @kind {
    :solid => mark.length() >= @paint
    :dashed => (mark.length() - @paint).abs() <= @tolerance
  }
}

// Returns the index of the solid pattern. There's at most one.
pub fn find_solid(known: [Pattern]) -> Size? { known.find_where(pattern => pattern.kind == :solid) }

// Returns true if some run of dashes would be flawless for both patterns.
fn Pattern.overlaps(self, other: Pattern) -> Bool {
  // Patterns that can be told apart aren't refused.
  claim result == any mark: Int, hole: Int { @allows(mark, hole) and other.allows(mark, hole) }

  slack = @tolerance + other.tolerance
  are_close = (@paint - other.paint).abs() <= slack and (@space - other.space).abs() <= slack
  if @kind != :dashed or other.kind != :dashed or not are_close { return false }

  // Both allow the shortest dash and space that neither finds too short.
  spec dash = max(@paint - @tolerance, other.paint - other.tolerance)
  spec space = max(@space - @tolerance, other.space - other.tolerance)
  prove @allows(dash, space) and other.allows(dash, space)
  true
}

pub data BadPatterns { message: Text }

pub spec fn are_distinct(known: [Pattern]) -> Bool {
  every i in 0..known.size, j in 0..i { known[i] != known[j] }
}

spec fn Pattern.allows(self, dash: Int, space: Int) -> Bool {
  @kind == :dashed and (dash - @paint).abs() <= @tolerance and (space - @space).abs() <= @tolerance
}

pub fn parse(text: Str) -> List<Pattern> {
  claim if succeeds { are_distinct(result) }

  // No dashes are flawless for two patterns, so a flawless line has just one price.
  claim if succeeds {
    every i in 0..result.size, j in 0..i, dash: Int, space: Int {
      not (result[i].allows(dash, space) and result[j].allows(dash, space))
    }
  }

  patterns = sheet.decode<Pattern>(text) catch e { fail BadPatterns { message: "{e}" } }
  if patterns.is_empty() { fail BadPatterns { message: "there are no patterns" } }
  if patterns.count(pattern => pattern.kind == :solid) > 1 {
    fail BadPatterns { message: "only one pattern can be solid, as nothing would tell two apart" }
  }

  var names = Set<Text>.of([unrecognized])
  for at, pattern in patterns {
    if not names.add(unicode.name_key(pattern.name)) {
      fail BadPatterns { message: "the name {pattern.name} is taken" }
    }

    if patterns[..at].first_where(earlier => earlier.overlaps(pattern)) is some(twin) {
      fail BadPatterns {
        message: "the same dashes and spaces would fit both {twin.name} and {pattern.name}, "
          + "so one needs a smaller tolerance_mm or other lengths",
      }
    }
  }

  patterns
}
