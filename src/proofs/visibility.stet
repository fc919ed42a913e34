// Why the crossings suffice. Any part of a line lies between two neighboring crossings or ends.
// All three are in one triangle, where the corners' weights and the clearance change evenly, so
// what's positive at those two is positive between them.
//
// A buried line is the exception, since it can clear every crossing. The lemmas from `last_of` on
// show that it goes into the ground close to its end, however high the camera is.
part of visibility

spec fn Part.is_at_most(self, other: Part) -> Bool { @done * other.whole <= other.done * @whole }

// A stretch of the line, with both of its ends.
spec data Span { from: Part, to: Part }

spec fn Span.surrounds(self, part: Part) -> Bool {
  @from.is_on_line() and @to.is_on_line() and @from.is_at_most(part) and not @to.is_at_most(part)
}

spec fn Span.is_within(self, other: Span) -> Bool {
  other.from.is_at_most(@from) and @to.is_at_most(other.to)
}

// The piece that holds `part`, if the line is cut into equal pieces.
spec fn piece(part: Part, pieces: Int) -> Span {
  if pieces <= 0 or part.whole <= 0 {
    return Span { from: Part { done: 0, whole: 1 }, to: Part { done: 1, whole: 1 } }
  }

  done = part.done * pieces / part.whole
  Span { from: Part { done, whole: pieces }, to: Part { done: done + 1, whole: pieces } }
}

proof fn piece_surrounds(part: Part, pieces: Int) {
  require part.is_between_ends()
  claim piece(part, pieces).surrounds(part)
}

spec fn Span.overlap(self, other: Span) -> Span {
  Span {
    from: if @from.is_at_most(other.from) { other.from } else { @from },
    to: if @to.is_at_most(other.to) { @to } else { other.to },
  }
}

proof fn order_is_transitive(a: Part, b: Part, c: Part) {
  require a.whole > 0, b.whole > 0, c.whole > 0
  claim if a.is_at_most(b) and b.is_at_most(c) { a.is_at_most(c) }
}

// The whole number just below a coordinate that goes from `start` to `end`, in `part`'s piece.
spec fn strip(part: Part, start: Int, end: Int) -> Int {
  passed = piece(part, (end - start).abs()).from.done
  if end >= start { start + passed } else { start - passed - 1 }
}

spec fn Part.is_in_strip(self, start: Int, end: Int, low: Int) -> Bool {
  low * @whole <= @blend(start, end) <= low * @whole + @whole
}

proof fn stays_in_strip(part: Part, start: Int, end: Int, span: Span, other: Part) {
  require part.is_between_ends(),
    span.surrounds(part),
    span.is_within(piece(part, (end - start).abs()))
  require other.whole > 0, span.from.is_at_most(other), other.is_at_most(span.to)
  claim other.is_in_strip(start, end, strip(part, start, end))

  // `other` is in the span, so it's in the piece.
  order_is_transitive(piece(part, (end - start).abs()).from, span.from, other)
  order_is_transitive(other, span.to, piece(part, (end - start).abs()).to)
}

// The value at `part` is a weighted average of those at the span's ends.
proof fn sign_between(span: Span, part: Part, start: Int, end: Int) {
  require span.surrounds(part), part.whole > 0
  require span.from.blend(start, end) >= 0,
    span.to.blend(start, end) >= 0 or part.is_at_most(span.from)
  claim part.blend(start, end) >= 0
  claim (part.blend(start, end) > 0)
    == (span.from.blend(start, end) > 0
      or (span.to.blend(start, end) > 0 and not part.is_at_most(span.from)))

  from = span.from
  to = span.to
  ahead = to.done * part.whole - part.done * to.whole
  behind = part.done * from.whole - from.done * part.whole
  length = to.done * from.whole - from.done * to.whole
  prove length * part.blend(start, end)
    == ahead * from.blend(start, end) + behind * to.blend(start, end)
}

spec fn Part.weights(self, line: Line, triangle: surface.Triangle) -> surface.Weights {
  triangle.weights(@x(line), @y(line), @whole)
}

spec fn right(line: Line) -> Int { line.end.column - line.start.column }
spec fn down(line: Line) -> Int { line.end.row - line.start.row }

// The stretch from the last crossing or end at or before `part`, to the next one after it.
spec fn span_around(line: Line, part: Part) -> Span {
  opaque
  piece(part, right(line).abs())
    .overlap(piece(part, down(line).abs()))
    .overlap(piece(part, (right(line) - down(line)).abs()))
    .overlap(piece(part, if line.is_cut_into(2) { 2 } else { 1 }))
}

// The triangle that holds that span.
spec fn triangle_around(line: Line, part: Part) -> surface.Triangle {
  opaque
  column = strip(part, line.start.column, line.end.column)
  row = strip(part, line.start.row, line.end.row)
  diagonal = strip(part, line.start.column - line.start.row, line.end.column - line.end.row)
  surface.Triangle { column, row, is_upper: diagonal >= column - row }
}

proof fn span_ends_at_crossings(line: Line, part: Part) {
  require part.is_between_ends(), line.start != line.end

  spec span = span_around(line, part)
  claim span.surrounds(part)
  claim span.from.done == 0 or span.from.is_crossing(line)
  claim span.to.done == span.to.whole or span.to.is_crossing(line)
  claim span.from.is_crossing(line) or span.to.is_crossing(line)
  claim span.is_within(piece(part, right(line).abs()))
  claim span.is_within(piece(part, down(line).abs()))
  claim span.is_within(piece(part, (right(line) - down(line)).abs()))

  columns = piece(part, right(line).abs())
  rows = piece(part, down(line).abs())
  diagonals = piece(part, (right(line) - down(line)).abs())
  halves = piece(part, if line.is_cut_into(2) { 2 } else { 1 })

  // Each of the four pieces holds `part`.
  piece_surrounds(part, right(line).abs())
  piece_surrounds(part, down(line).abs())
  piece_surrounds(part, (right(line) - down(line)).abs())
  piece_surrounds(part, if line.is_cut_into(2) { 2 } else { 1 })

  // So their overlap does too, and lies within each of them.
  prove span == columns.overlap(rows).overlap(diagonals).overlap(halves)
  overlap_narrows(columns, rows, columns, part)
  overlap_narrows(columns.overlap(rows), diagonals, columns, part)
  overlap_narrows(columns.overlap(rows), diagonals, rows, part)
  first_three = columns.overlap(rows).overlap(diagonals)
  overlap_narrows(first_three, halves, columns, part)
  overlap_narrows(first_three, halves, rows, part)
  overlap_narrows(first_three, halves, diagonals, part)

  // At least one of the four ways cuts the line, so the span isn't all of it.
  whole_line_is_uncut(span, part, right(line).abs())
  whole_line_is_uncut(span, part, down(line).abs())
  whole_line_is_uncut(span, part, (right(line) - down(line)).abs())
  whole_line_is_uncut(span, part, if line.is_cut_into(2) { 2 } else { 1 })
}

proof fn overlap_narrows(a: Span, b: Span, outer: Span, part: Part) {
  require a.surrounds(part), b.surrounds(part), outer.surrounds(part)
  claim a.overlap(b).surrounds(part)
  claim a.overlap(b).is_within(a) and a.overlap(b).is_within(b)
  claim if a.is_within(outer) { a.overlap(b).is_within(outer) }
}

proof fn whole_line_is_uncut(span: Span, part: Part, pieces: Int) {
  require span.surrounds(part), part.is_between_ends(), span.is_within(piece(part, pieces))
  claim if span.from.done == 0 and span.to.done == span.to.whole { pieces <= 1 }
}

proof fn span_is_in_triangle(line: Line, part: Part, other: Part) {
  require part.is_between_ends(), line.start != line.end, other.whole > 0
  require span_around(line, part).from.is_at_most(other),
    other.is_at_most(span_around(line, part).to)
  claim other.weights(line, triangle_around(line, part)).is_inside()

  span = span_around(line, part)
  span_ends_at_crossings(line, part)
  stays_in_strip(part, line.start.column, line.end.column, span, other)
  stays_in_strip(part, line.start.row, line.end.row, span, other)
  stays_in_strip(
    part,
    line.start.column - line.start.row,
    line.end.column - line.end.row,
    span,
    other,
  )
  column = strip(part, line.start.column, line.end.column)
  row = strip(part, line.start.row, line.end.row)
  diagonal = strip(part, line.start.column - line.start.row, line.end.column - line.end.row)
  scaling_keeps_order(diagonal, column - row, other.whole)
}

spec fn line_start() -> Part { Part { done: 0, whole: 1 } }
spec fn line_end() -> Part { Part { done: 1, whole: 1 } }

// Inside one triangle, the weights and the clearance change evenly along the line.
proof fn changes_evenly(
  terrain: Terrain,
  line: Line,
  height: Int,
  triangle: surface.Triangle,
  part: Part,
) {
  require part.is_on_line(), part.weights(line, triangle).is_inside()

  spec first = line_start().weights(line, triangle)
  spec last = line_end().weights(line, triangle)
  spec here = part.weights(line, triangle)
  claim here.top_left == part.blend(first.top_left, last.top_left)
  claim here.bottom_right == part.blend(first.bottom_right, last.bottom_right)
  claim here.third == part.blend(first.third, last.third)
  claim part.has_ground(terrain, line) == triangle.has_corners(terrain, here)
  claim part.clearance(terrain, line, height) == part.blend(
    surface.level(terrain, line.start.column, line.start.row)
      + height
      - triangle.plane(terrain, first),
    end_level(terrain, line) - triangle.plane(terrain, last),
  )

  surface.any_triangle_agrees(terrain, triangle, part.x(line), part.y(line), part.whole)
}

proof fn at_ends(terrain: Terrain, line: Line, height: Int, part: Part) {
  require has_ends(terrain, line), not is_buried(terrain, line), part.whole > 0, height >= 0
  claim if part.done == part.whole {
    part.has_ground(terrain, line) == has_end_ground(terrain, line)
  }

  claim if part.done == 0 or (part.done == part.whole and has_end_ground(terrain, line)) {
    part.has_ground(terrain, line) and part.clearance(terrain, line, height) >= 0
  }

  if part.done == 0 or part.done == part.whole {
    point = if part.done == 0 { line.start } else { line.end }
    triangle = surface.Triangle { column: point.column, row: point.row, is_upper: true }
    prove part.weights(line, triangle)
      == surface.Weights { top_left: part.whole, bottom_right: 0, third: 0 }
  }
}

// Ground can only be missing, or block the view, where it also does at a crossing or the end.
proof fn follows_crossings(terrain: Terrain, line: Line, height: Int, part: Part) {
  require has_ends(terrain, line), line.start != line.end, height >= 0, part.is_between_ends()
  require not is_buried(terrain, line)

  spec from = span_around(line, part).from
  spec to = span_around(line, part).to
  claim part.has_ground(terrain, line)
    or not has_end_ground(terrain, line)
    or (from.is_crossing(line) and not from.has_ground(terrain, line))
    or (to.is_crossing(line) and not to.has_ground(terrain, line))
  claim not part.blocks(terrain, line, height)
    or (from.is_crossing(line) and from.blocks(terrain, line, height))
    or (to.is_crossing(line) and to.blocks(terrain, line, height))

  span = span_around(line, part)
  triangle = triangle_around(line, part)
  span_ends_at_crossings(line, part)

  // All three are in one triangle.
  span_is_in_triangle(line, part, from)
  span_is_in_triangle(line, part, part)
  span_is_in_triangle(line, part, to)

  // The span may reach an end of the line, where the sight line is never below known ground.
  at_ends(terrain, line, height, from)
  at_ends(terrain, line, height, to)
  within_triangle(terrain, line, height, triangle, span, part)
}

proof fn within_triangle(
  terrain: Terrain,
  line: Line,
  height: Int,
  triangle: surface.Triangle,
  span: Span,
  part: Part,
) {
  require span.surrounds(part), part.is_on_line(), part.weights(line, triangle).is_inside()
  require span.from.weights(line, triangle).is_inside(), span.to.weights(line, triangle).is_inside()

  spec is_past = not part.is_at_most(span.from)
  spec near = span.from.clearance(terrain, line, height)
  spec far = span.to.clearance(terrain, line, height)
  claim part.has_ground(terrain, line)
    == (span.from.has_ground(terrain, line) and (not is_past or span.to.has_ground(terrain, line)))
  claim if near >= 0 and (far >= 0 or not is_past) and (near > 0 or (far > 0 and is_past)) {
    part.clearance(terrain, line, height) > 0
  }

  changes_evenly(terrain, line, height, triangle, span.from)
  changes_evenly(terrain, line, height, triangle, part)
  changes_evenly(terrain, line, height, triangle, span.to)
  first = line_start().weights(line, triangle)
  last = line_end().weights(line, triangle)
  sign_between(span, part, first.top_left, last.top_left)
  sign_between(span, part, first.bottom_right, last.bottom_right)
  sign_between(span, part, first.third, last.third)
  if near >= 0 and (far >= 0 or not is_past) {
    sign_between(
      span,
      part,
      surface.level(terrain, line.start.column, line.start.row)
        + height
        - triangle.plane(terrain, first),
      end_level(terrain, line) - triangle.plane(terrain, last),
    )
  }
}

spec fn last_of(pieces: Int) -> Part { Part { done: pieces - 1, whole: pieces } }

// If a triangle holds the line's end, a buried line is below its plane from close enough to there.
proof fn sinks_below(
  terrain: Terrain,
  line: Line,
  height: Int,
  triangle: surface.Triangle,
  pieces: Int,
) {
  require is_buried(terrain, line), pieces > 1, pieces > lead(terrain, line, height, triangle)
  require line_end().weights(line, triangle).is_inside(),
    last_of(pieces).weights(line, triangle).is_inside()
  claim last_of(pieces).clearance(terrain, line, height) <= 0

  changes_evenly(terrain, line, height, triangle, line_end())
  changes_evenly(terrain, line, height, triangle, last_of(pieces))
  prove line_end().clearance(terrain, line, height) < 0
}

// How far the camera is above the triangle's plane.
spec fn lead(terrain: Terrain, line: Line, height: Int, triangle: surface.Triangle) -> Int {
  surface.level(terrain, line.start.column, line.start.row)
    + height
    - triangle.plane(terrain, line_start().weights(line, triangle))
}

proof fn enters_own_ground(terrain: Terrain, line: Line, height: Int) {
  require is_buried(terrain, line), line.start == line.end, height >= 0
  claim last_of(height + 2).blocks(terrain, line, height)

  triangle = surface.Triangle { column: line.end.column, row: line.end.row, is_upper: true }
  changes_evenly(terrain, line, height, triangle, last_of(height + 2))
  sinks_below(terrain, line, height, triangle, height + 2)
}

proof fn enters_last_triangle(terrain: Terrain, line: Line, height: Int) {
  require is_buried(terrain, line), line.start != line.end
  claim any part: Part {
    part.is_between_ends() and part.clearance(terrain, line, height) <= 0
  }

  // This part is past every crossing, so its span runs to the end.
  near = last_of(right(line).abs() + down(line).abs() + 3)
  span = span_around(line, near)
  span_ends_at_crossings(line, near)
  prove span.to.done == span.to.whole

  triangle = triangle_around(line, near)
  pieces = max(near.whole, lead(terrain, line, height, triangle) + 1)
  order_is_transitive(span.from, near, last_of(pieces))
  span_is_in_triangle(line, near, last_of(pieces))
  span_is_in_triangle(line, near, line_end())
  sinks_below(terrain, line, height, triangle, pieces)
}
