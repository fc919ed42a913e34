fn at(column: Size, row: Size) -> Point { Point { column, row } }

// Looks from the top left of a grid to its bottom right.
fn across(rows: List<List<Int?>>, tripod: Height, end_elevation: Int? = none) -> Verdict {
  end = Point { column: rows[0].size - 1, row: rows.size - 1 }
  look(Terrain { rows }, Line { start: Point { column: 0, row: 0 }, end, end_elevation }, tripod)
}

// Returns each ridge's column and camera height.
fn crests(ridges: [Ridge]) -> List<(Int, i128)> {
  ridges.map(ridge => (ridge.crest.x / ridge.crest.scale, ridge.camera_height))
}

test "a line that clears the ground is visible" { expect across([[0, 5, 10]], 1) == :visible }

test "grazing counts as blocked" {
  expect across([[0, 6, 10]], 2) is :blocked(3, _)
  expect across([[0, 6, 10]], 3) == :visible
}

test "a camera on the ground grazes the edge to its neighbor" {
  crest = Spot { x: 1, y: 0, scale: 2 }
  expect across([[0, 10]], 0) == :blocked(1, [Ridge { crest, ground: 10, camera_height: 1 }])
  expect across([[0, 10]], 1) == :visible
  expect across([[0, -1, 10]], 0) == :visible
}

test "a summit is visible from itself" { expect across([[7]], each(0, 2)) == :visible }

test "a diagonal can block a line that touches no other edge" {
  terrain = Terrain { rows: [[10, 0], [0, 10]] }
  line = Line { start: Point { column: 0, row: 1 }, end: Point { column: 1, row: 0 } }
  crest = Spot { x: 1, y: 1, scale: 2 }
  expect look(terrain, line, 2) == :blocked(21, [Ridge { crest, ground: 20, camera_height: 21 }])
  expect across([[0, 10], [10, 0]], 1) == :visible
}

test "heights round the right way below sea level" {
  expect across([[-10, -5, -9, -2]], 1) is :blocked(4, _)
}

test "each ridge is listed once, by the spot that's hardest to see over" {
  :blocked(height, ridges) = across([[0, 10, 12, 9, 0, 11, 0, 0, 0]], 2) else panic("it's blocked")
  expect height == 30
  expect crests(ridges) == [(2, 17), (5, 30)]
}

test "of two spots that need the same whole height, the nearer one is listed" {
  // The line grazes column 1 from a height of 2.22, and column 2 from 2.5.
  row: List<Int?> = [0, 3, 4, 0, 0, 0, 0, 0, 0, 0, 10]
  expect across([row], 2) is :blocked(3, ridges) and crests(ridges) == [(1, 3)]
}

test "a missing elevation at either end or between them is unknown" {
  expect across([[none, 0, 9]], 50) == :unknown(at(0, 0))
  expect across([[0, none, 9]], 50) == :unknown(at(1, 0))
  expect across([[0, 0, none]], 50) == :unknown(at(2, 0))
  expect across([[none]], 50) is :unknown(_)
}

test "a missing corner counts only if the line enters its triangle" {
  expect across([[0, none], [none, 9]], 1) == :visible
  expect across([[0, none, 0], [0, 0, 9]], 1) is :unknown(_)
  expect across([[0, 0, none], [none, 0, 9]], 1) == :visible
}

test "of two missing ends of an edge, the top left one is named, from either side" {
  // The lines cross a vertical edge, a horizontal one and a diagonal.
  cases: List<(List<List<Int?>>, Point, Point, Point)> = [
    ([[0, none, 0], [0, none, 0]], at(0, 0), at(2, 1), at(1, 0)),
    ([[0, 0], [none, none], [0, 0]], at(0, 0), at(1, 2), at(0, 1)),
    ([[none, 0], [0, none]], at(0, 1), at(1, 0), at(0, 0)),
  ]

  for (rows, a, b, gap) in cases {
    line = each(Line { start: a, end: b }, Line { start: b, end: a })
    expect look(Terrain { rows }, line, 1) == :unknown(gap)
  }
}

test "a known ridge blocks a line that has a gap, and the gap ends the ridge" {
  :blocked_with_gap(height, ridges, _) = across([[0, 9, none, 9, 0]], 1) else panic("it has a gap")
  expect height == 37
  expect crests(ridges) == [(1, 13), (3, 37)]
}

test "the most extreme elevations are exact" {
  (low, high) = (Int.min_value(), Int.max_value())
  expect across([[low, high, low]], high) is :blocked(height, _)
    and "{height}" == "36893488147419103231"
}

test "a line to a surveyed tip can clear a ridge that hides the ground, and can graze it" {
  row: List<Int?> = [100, 100, 110, 100, 115]
  expect across([row], 2) is :blocked(6, _)
  expect across([row], 2, 118) is :blocked(3, _)
  expect across([row], 2, 119) == :visible
}

test "a tip doesn't raise the ground beside it" {
  expect across([[0, 10]], 0, 11) == :visible
  expect across([[0, 0, 0], [0, 0, 0]], 0, 1) == :visible
}

test "no height sees a tip that's below the ground, though the line clears every crossing" {
  tripod = each(0, 2, Int.max_value())
  expect across([[0, -50, 10]], tripod, 9) == :buried(10)
  expect across([[0, 10]], tripod, 9) == :buried(10)
  expect across([[0, none, 10]], tripod, 9) == :buried(10)
  expect across([[none, 0, 10]], tripod, 9) == :unknown(at(0, 0))
}

test "from its own grid point, a tip is visible unless it's below the ground" {
  expect across([[7]], each(0, 2), each(7, 8, 9, 50)) == :visible
  expect across([[7]], 2, 6) == :buried(7)
  expect across([[none]], 2, 6) == :unknown(at(0, 0))
}

test "a tip over a missing grid point is never visible, but known ground can block it" {
  expect across([[0, 0, none]], 2, 50) == :unknown(at(2, 0))
  expect across([[0, none]], 2, 50) == :unknown(at(1, 0))
  expect across([[0, 30, none]], 2, 50) is :blocked_with_gap(11, ridges, gap)
    and crests(ridges) == [(1, 11)]
    and gap == at(2, 0)
}

test "the most extreme tips are exact" {
  (low, high) = (Int.min_value(), Int.max_value())
  expect across([[low, -1, low]], 0, high) == :visible
  expect across([[low, 0, low]], 0, high) is :blocked(2, _)
  expect across([[high, high, high]], high, low) == :buried(high)
  expect across([[low, high, none]], high, low) is :blocked_with_gap(bound, _, _)
    and "{bound}" == "36893488147419103231"
}
