// The lemmas for `look`'s claims. They connect the list of crossings that it tests with the
// definition of visibility, and show that the ridges and the gaps that it names are real.
part of sight

spec fn part_of(fraction: Fraction) -> Part { Part { done: fraction.done, whole: fraction.whole } }

// The smallest height at which the ground here doesn't block the view. Missing ground never does.
spec fn least_height(terrain: Terrain, line: Line, fraction: Fraction) -> Int {
  part = part_of(fraction)
  if not part.has_ground(terrain, line) { return 0 }
  base = surface.level(terrain, line.start.column, line.start.row)
  summit_elevation = visibility.end_level(terrain, line)
  ground = surface.ground(terrain, part.x(line), part.y(line), part.whole)
  max((ground - summit_elevation * part.done).floor_div(part.whole - part.done) + 1 - base, 0)
}

proof fn least_height_is_least(terrain: Terrain, line: Line, fraction: Fraction, height: Int) {
  require height >= 0
  claim part_of(fraction).blocks(terrain, line, height)
    == (height < least_height(terrain, line, fraction))

  part = part_of(fraction)
  base = surface.level(terrain, line.start.column, line.start.row)
  summit_elevation = visibility.end_level(terrain, line)
  ground = surface.ground(terrain, part.x(line), part.y(line), part.whole)
  floor_bound(ground - summit_elevation * part.done, part.whole - part.done, base + height)
}

proof fn crest_is_real(terrain: Terrain, line: Line, fraction: Fraction, ridge: Ridge) {
  require part_of(fraction).is_at(line, ridge.crest)
  require ridge.ground == surface.ground(terrain, ridge.crest.x, ridge.crest.y, ridge.crest.scale)
  require ridge.camera_height == least_height(terrain, line, fraction), ridge.camera_height > 0
  claim ridge.is_real(terrain, line)

  // The crest blocks from just below its height.
  least_height_is_least(terrain, line, fraction, ridge.camera_height - 1)

  // From that height, it doesn't.
  least_height_is_least(terrain, line, fraction, ridge.camera_height)
}

proof fn missing_ends_are_gaps(terrain: Terrain, line: Line) {
  claim is_gap(terrain, line, line.start)
    or surface.is_known(terrain, line.start.column, line.start.row)
  claim is_gap(terrain, line, line.end) or surface.is_known(terrain, line.end.column, line.end.row)

  prove Part { done: 0, whole: 1 }.depends_on(line, line.start)
  prove Part { done: 1, whole: 1 }.depends_on(line, line.end)
}

proof fn floor_bound(n: Int, divisor: Int, limit: Int) {
  require divisor > 0
  claim (n.floor_div(divisor) < limit) == (n < limit * divisor)
}

spec fn lists_crossings(line: Line, crossings: [Fraction]) -> Bool {
  every fraction: Fraction { crossings.has(fraction) == line.is_cut_into(fraction.whole) }
}

proof fn is_listed(line: Line, crossings: [Fraction], part: Part) {
  require lists_crossings(line, crossings), part.is_crossing(line)
  claim any fraction in crossings { part_of(fraction) == part }

  prove crossings.has(Fraction { done: part.done, whole: part.whole })
}

// Each crossing that the definition of visibility speaks of is in the code's list.
proof fn all_are_listed(line: Line, crossings: [Fraction]) {
  require lists_crossings(line, crossings)
  claim every part: Part {
    if part.is_crossing(line) {
      any fraction in crossings { part_of(fraction) == part }
    }
  } by {
    is_listed(line, crossings, part)
  }
}

proof fn gaps_decide(terrain: Terrain, line: Line, crossings: [Fraction]) {
  require visibility.has_ends(terrain, line), not is_buried(terrain, line)
  require lists_crossings(line, crossings)
  claim is_mapped(terrain, line)
    == (has_end_ground(terrain, line)
      and every fraction in crossings { part_of(fraction).has_ground(terrain, line) })

  all_are_listed(line, crossings)
  if line.start != line.end { visibility.crossings_suffice(terrain, line, 0) }
}

proof fn heights_decide(terrain: Terrain, line: Line, crossings: [Fraction], height: Int) {
  require visibility.has_ends(terrain, line), not is_buried(terrain, line)
  require lists_crossings(line, crossings), height >= 0
  claim is_obstructed(terrain, line, height)
    == any fraction in crossings { height < least_height(terrain, line, fraction) }

  all_are_listed(line, crossings)
  prove every fraction in crossings {
    part_of(fraction).blocks(terrain, line, height)
      == (height < least_height(terrain, line, fraction))
  } by {
    least_height_is_least(terrain, line, fraction, height)
  }

  if line.start != line.end { visibility.crossings_suffice(terrain, line, height) }
}
