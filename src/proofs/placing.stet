// The arithmetic behind the claims in placing.stet.
part of placing

// The wheel is right at each fix, if the pass began at `start`.
spec fn are_exact(fixes: [Fix], start: Int, heading: Heading) -> Bool {
  every fix in fixes { fix.along == fix.offset + ahead_of(0, heading, start) }
}

// Scaling never folds a pass back over its own paint.
proof fn scaling_keeps_order(fixes: [Fix], near: Int, near_along: Int, far: Int, far_along: Int) {
  require is_rising(fixes),
    near < far,
    lands_at(fixes, near, near_along),
    lands_at(fixes, far, far_along)
  claim near_along <= far_along

  // A marker between the two keeps them in order. Without one, they share a proportion.
  stays_on_its_side(fixes, near, near_along)
  stays_on_its_side(fixes, far, far_along)
  if fixes.find_where(fix => near < fix.offset) is some(at) and at > 0 and far < fixes[at].offset {
    proportion_keeps_order(fixes[at - 1], fixes[at], near, near_along, far, far_along)
  }
}

// Scaling never carries paint past a marker.
proof fn stays_on_its_side(fixes: [Fix], offset: Int, along: Int) {
  require is_rising(fixes), lands_at(fixes, offset, along)
  claim every fix in fixes {
    if offset < fix.offset { along <= fix.along } else { fix.along <= along }
  }

  if fixes.find_where(fix => offset < fix.offset) is some(at) and at > 0 {
    proportion_is_between(fixes[at - 1], fixes[at], offset, along)
  }
}

proof fn proportion_is_between(from: Fix, to: Fix, offset: Int, along: Int) {
  require from.offset <= offset < to.offset,
    from.along < to.along,
    is_in_proportion(from, to, offset, along)
  claim from.along <= along <= to.along
}

proof fn proportion_keeps_order(
  from: Fix,
  to: Fix,
  near: Int,
  near_along: Int,
  far: Int,
  far_along: Int,
) {
  require from.offset < to.offset, from.along < to.along, near < far
  require is_in_proportion(from, to, near, near_along), is_in_proportion(from, to, far, far_along)
  claim near_along <= far_along
}
