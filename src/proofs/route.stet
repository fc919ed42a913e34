// Shows that a leg's rounded points lead from its start to its end, one neighbor at a time.
part of route

proof fn steps_join_up(leg: Leg, found: [Step]) {
  require found.size == steps_due(leg)
  require every at, step in found { is_step(step.place.point, leg, at + 1, found.size) }
  claim if found.size > 0 {
    are_adjacent(leg.start, found[0].place.point) and found[found.size - 1].place.point == leg.end
  }

  claim every at in 1..found.size {
    are_adjacent(found[at - 1].place.point, found[at].place.point)
  }

  // The leg's start is its step 0, so the same holds of the first step as of each later one.
  if found.size > 0 {
    next_is_adjacent(leg, 0, found.size, leg.start, found[0].place.point)
  }

  // Each step moves the longer coordinate by exactly 1, and the other by no more.
  prove every at in 1..found.size {
    are_adjacent(found[at - 1].place.point, found[at].place.point)
  } by {
    next_is_adjacent(leg, at, found.size, found[at - 1].place.point, found[at].place.point)
  }
}

proof fn next_is_adjacent(leg: Leg, taken: Int, count: Int, point: Point, next: Point) {
  require count == steps_due(leg)
  require is_step(point, leg, taken, count), is_step(next, leg, taken + 1, count)
  claim are_adjacent(point, next)
}
