// Gathers a road's placed sprays into painted lines.
import ./legs
import ./log { Heading, Line }
import ./paint { Coat, Mark, Span }
import ./patterns { Pattern }
import ./placing { Spray }
import ./recognizing
import ./stretches { Stretch }
import ./survey { SurveyedRoad }

pub data PaintedLine { line: Line, stretches: List<Stretch> }

pub spec fn PaintedLine.billed(self) -> Int { @stretches.sum(stretch => stretch.billed()) }

pub spec fn sprayed_on(marks: [Mark]) -> Int {
  marks.sum(mark => mark.span.length() + mark.repeated)
}

pub spec fn PaintedLine.sprayed(self) -> Int {
  @stretches.sum(stretch => sprayed_on(stretch.paint()))
}

// The line's marks don't overlap, cover just what the sprays do, and each has its own repeats.
pub spec fn PaintedLine.is_painted_once_by(self, sprays: [Span]) -> Bool {
  marks = stretches.paint_on(@stretches)
  paint.are_apart(marks)
    and every millimeter: Int {
      paint.is_marked(marks, millimeter) == paint.is_sprayed(sprays, millimeter)
    }
    and every mark in marks {
      mark.span.length() + mark.repeated == paint.sprayed_in(mark.span, sprays)
    }
}

pub spec fn spans_on(sprays: [Spray], line: Int) -> [Span] {
  sprays.filter(spray => spray.line == line).map(spray => spray.span)
}

pub fn painted_lines(road: SurveyedRoad, known: [Pattern]) -> List<PaintedLine> {
  // The lines account for all the spray of the placed passes, and for no other.
  claim result.sum(line => line.sprayed()) == road.placed_sprays().sum(spray => spray.span.length())

  // Each line is made of its own sprays, whichever pass, job or heading they came from.
  claim result.size == road.lines.size
  claim every at in 0..result.size {
    result[at].line == road.lines[at]
      and result[at].is_painted_once_by(spans_on(road.placed_sprays(), at))
  }

  by_line = coats_by_line(road)
  var painted = List<PaintedLine>()
  for at, coats in by_line {
    invariant painted.size == at

    painted.push(paint_line(road.lines[at], coats, known))
  }

  painted
}

spec fn spans_in(coats: [Coat]) -> [Span] { coats.flat_map(coat => coat) }
spec fn length_of(coats: [Coat]) -> Int { spans_in(coats).sum(span => span.length()) }

pub fn coats_by_line(road: SurveyedRoad) -> List<List<Coat>> {
  claim result.sum(coats => length_of(coats))
    == road.placed_sprays().sum(spray => spray.span.length())
  claim result.size == road.lines.size
  claim every line in 0..result.size {
    spans_in(result[line]) == spans_on(road.placed_sprays(), line)
  }

  var by_line = List.filled(road.lines.size, List<Coat>())
  for at, pass in road.passes {
    invariant by_line.sum(coats => length_of(coats))
      == survey.placed_by(road.passes[..at]).sum(spray => spray.span.length())
    invariant every line in 0..by_line.size {
      spans_in(by_line[line]) == spans_on(survey.placed_by(road.passes[..at]), line)
    }

    if pass.placement is :placed(placed) { add_pass(edit by_line, placed, pass.heading) }
  }

  by_line
}

// Adds a pass's coats to each line that it painted.
fn add_pass(edit by_line: [List<Coat>], sprays: [Spray], heading: Heading) {
  claim by_line.sum(coats => length_of(coats))
    == (old by_line).sum(coats => length_of(coats)) + sprays.sum(spray => spray.span.length())
  claim every line in 0..by_line.size {
    spans_in(by_line[line]) == spans_in((old by_line)[line]) + spans_on(sprays, line)
  }

  groups = sprays.group_by(spray => Size(spray.line))
  proof sum_by_groups(sprays, spray => Size(spray.line), groups, spray => spray.span.length())
  for line, on_line in groups {
    invariant by_line.sum(coats => length_of(coats))
        + _rest.entry_list().sum(entry => entry.value.sum(spray => spray.span.length()))
      == (old by_line).sum(coats => length_of(coats)) + sprays.sum(spray => spray.span.length())
    invariant every other in 0..by_line.size {
      spans_in(by_line[other])
        == spans_in((old by_line)[other])
          + if _rest.has(other) { [] } else { spans_on(sprays, other) }
    }

    coats = legs.into_coats(on_line, heading)
    prove length_of(coats) == on_line.sum(spray => spray.span.length())
    prove every earlier in by_line {
      length_of(earlier + coats) == length_of(earlier) + length_of(coats)
    }

    by_line[line].append(coats)
  }
}

fn paint_line(line: Line, coats: [Coat], known: [Pattern]) -> PaintedLine {
  claim result.sprayed() == length_of(coats)
  claim result.line == line and result.is_painted_once_by(spans_in(coats))

  found = recognizing.recognize(coats, known)
  proof sum_by_stretch(found)
  PaintedLine { line, stretches: found }
}

proof fn sum_by_stretch(found: [Stretch]) {
  claim found.sum(stretch => sprayed_on(stretch.paint())) == sprayed_on(stretches.paint_on(found))
}
