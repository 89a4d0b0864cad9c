// Why it doesn't matter how a plan's rows are ordered or split.
part of plan

// Rows that ask for the same pattern at every millimeter are joined into the very same orders.
pub proof fn only_the_work_matters(one: [Order], other: [Order]) {
  require are_in_order(one), are_in_order(other), ask_the_same(one, other)
  claim joined(one) == joined(other)

  if joined(one) returns first and joined(other) returns second {
    agree_up_to(first, second, min(first.size, second.size))
    if first.size > second.size { next_agrees(first, second, second.size) }
    if second.size > first.size { next_agrees(second, first, first.size) }
  }
}

proof fn agree_up_to(one: [Order], other: [Order], count: Int) {
  require are_joined(one), are_joined(other), ask_the_same(one, other)
  require 0 <= count <= one.size
  claim count <= other.size and every at in 0..count { one[at] == other[at] }
  decreases count

  if count > 0 {
    agree_up_to(one, other, count - 1)
    next_agrees(one, other, count - 1)
  }
}

proof fn next_agrees(one: [Order], other: [Order], at: Int) {
  require are_joined(one), are_joined(other), ask_the_same(one, other)
  require 0 <= at < one.size, at <= other.size, every done in 0..at { one[done] == other[done] }
  claim at < other.size and one[at] == other[at]

  // Each has to hold the other's first millimeter.
  prove asks_for(one, one[at].pattern, one[at].span.start)
  prove asks_for(other, other[at].pattern, other[at].span.start)

  // Neither can hold the millimeter after the other's last.
  prove not asks_for(one, one[at].pattern, one[at].span.end)
  prove not asks_for(other, other[at].pattern, other[at].span.end)
}
