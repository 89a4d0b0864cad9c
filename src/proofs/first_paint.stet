// Why a line can be credited a run of millimeters at a time.
part of first_paint

// These are the indexes of just the sprays on the line.
spec fn are_all_on(line: Int, indexes: [Size], sprays: [Spray]) -> Bool {
  (every index in indexes { index < sprays.size and sprays[index].line == line })
    and every at in 0..sprays.size {
      if sprays[at].line == line {
        any index in indexes { index == at }
      }
    }
}

spec fn start_at(at: Int, ordered: [Size], sprays: [Spray]) -> Int {
  if 0 <= at < ordered.size and ordered[at] < sprays.size {
    sprays[ordered[at]].span.start
  } else {
    farthest
  }
}

spec fn have_begun(indexes: [Size], sprays: [Spray], line: Int, here: Int) -> Bool {
  every index in indexes {
    index < sprays.size and sprays[index].line == line and sprays[index].span.start <= here
  }
}

spec fn reaches_into(spray: Spray, line: Int, from: Int, to: Int) -> Bool {
  spray.line == line and from < to and spray.span.start < to and from < spray.span.end
}

spec fn has_all_between(indexes: [Size], sprays: [Spray], line: Int, from: Int, to: Int) -> Bool {
  every at in 0..sprays.size {
    if reaches_into(sprays[at], line, from, to) {
      any index in indexes { index == at }
    }
  }
}

// Each spray on the line has gained what it was the first to paint between `from` and `to`.
spec fn are_credited(
  after: [Int],
  before: [Int],
  sprays: [Spray],
  line: Int,
  from: Int,
  to: Int,
) -> Bool {
  after.size == sprays.size and before.size == sprays.size and every at in 0..sprays.size {
    after[at]
      == before[at]
        + if sprays[at].line == line { count(sprays, at, to) - count(sprays, at, from) } else { 0 }
  }
}

proof fn nothing_is_first(sprays: [Spray], line: Int, from: Int, to: Int) {
  require from <= to, every spray in sprays { not reaches_into(spray, line, from, to) }
  claim every at in 0..sprays.size {
    if sprays[at].line == line { count(sprays, at, to) == count(sprays, at, from) }
  }

  decreases to - from

  if from < to { nothing_is_first(sprays, line, from, to - 1) }
}

proof fn one_is_first(sprays: [Spray], first: Int, from: Int, to: Int) {
  require 0 <= first < sprays.size, sprays[first].span.start <= from <= to <= sprays[first].span.end
  require every at in 0..first { not reaches_into(sprays[at], sprays[first].line, from, to) }
  claim every at in 0..sprays.size {
    if sprays[at].line == sprays[first].line {
      count(sprays, at, to) == count(sprays, at, from) + if at == first { to - from } else { 0 }
    }
  }

  decreases to - from

  if from < to { one_is_first(sprays, first, from, to - 1) }
}

pub proof fn sum_of_lengths(sprays: [Spray], found: [Int], from: Int, to: Int) {
  require 0 <= from <= to <= found.size
  require every at in 0..found.size { found[at] == count(sprays, at, farthest) }
  claim found[from..to].sum() == total(sprays, to) - total(sprays, from)
  decreases to - from

  if from < to { sum_of_lengths(sprays, found, from, to - 1) }
}
