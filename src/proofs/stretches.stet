// How a stretch's marks lie among those of its whole line.
part of stretches

pub proof fn marks_of_a_stretch(line: [Stretch], at: Int) {
  require 0 <= at < line.size

  spec marks = paint_on(line)
  spec first = paint_on(line[..at]).size
  claim paint_on(line[..at + 1]).size == first + line[at].marks.size
  claim first + line[at].marks.size <= marks.size
  claim every index, mark in line[at].paint() { marks.get(first + index) == mark }
}

// If a line's marks are in order and apart, so are its stretches.
pub proof fn follow_their_marks(line: [Stretch]) {
  require paint.are_apart(paint_on(line))
  claim are_in_sequence(line)

  prove every at in 0..line.size { paint.are_apart(line[at].paint()) } by {
    marks_of_a_stretch(line, at)
  }

  prove every at in 1..line.size { end_of(line[at - 1]) < start_of(line[at]) } by {
    marks_of_a_stretch(line, at - 1)
  }
}
