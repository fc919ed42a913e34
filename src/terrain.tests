fn square(top_right: Int?) -> Terrain { Terrain { rows: [[10, top_right], [30, 80]] } }

fn quarters(x: Size, y: Size) -> Spot { Spot { x, y, scale: 4 } }

test "the ground at a grid point is its elevation, even on the grid's rim" {
  expect square(20).ground_at(Spot { x: 1, y: 0, scale: 1 }) == 20
  expect square(20).ground_at(quarters(4, 4)) == 4 * 80
}

test "the diagonal runs from top left to bottom right" {
  expect square(20).ground_at(quarters(2, 2)) == 4 * 45
}

test "each triangle is flat" {
  expect square(20).ground_at(quarters(2, 1)) == 2 * 10 + 20 + 80
  expect square(20).ground_at(quarters(1, 2)) == 2 * 10 + 30 + 80
}

test "a missing corner hides just the ground that depends on it" {
  expect square(none)
    .ground_at(each(quarters(1, 0), quarters(2, 1), quarters(4, 3))) fails Missing {
      point: Point { column: 1, row: 0 },
    }

  expect square(none).ground_at(quarters(2, 2)) == 4 * 45
  expect square(none).ground_at(quarters(1, 2)) == 2 * 10 + 30 + 80
}

test "there's no ground off the grid" {
  expect square(20).ground_at(each(quarters(5, 0), quarters(0, 5))) fails Missing { .. }
  expect square(20).point_at(1, 1) == Point { column: 1, row: 1 }
  expect square(20).point_at(each(-1, 2), 1) is none
  expect square(20).point_at(1, each(-1, 2)) is none
}
