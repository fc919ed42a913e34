import ./terrain { Point }

fn at(column: Size) -> Place { Place { point: Point { column, row: 0 }, name: "" } }

// Returns each combination with its viewpoints' columns, for summits at both ends of one row.
fn grouped(elevations: List<Int?>, trail: [Size]) -> List<(List<Bool>, List<Int>)> {
  terrain = Terrain { rows: [elevations] }
  summits = [at(0), at(elevations.size - 1)].map(place => Summit { place })
  combinations(trail.map(column => viewpoint(terrain, at(column), summits, 1))).map(combination => {
    (
      combination.visible_by_summit,
      combination.viewpoints.map(viewpoint => viewpoint.place.point.column),
    )
  })
}

test "viewpoints are grouped by their summits, with the most first and ties in trail order" {
  expect grouped([20, 0, 0, 15, 0, 15, 0, 20], [4, 6, 2, 3, 1])
    == [([true, true], [3]), ([false, true], [6]), ([true, false], [2, 1]), ([false, false], [4])]
}

test "a summit that's unknown isn't in view" {
  expect grouped([20, none, 0, 20], [2]) == [([false, true], [2])]
}

test "a point that the trail passes twice is listed twice" {
  expect grouped([20, 0, 20], [1, 1]) == [([true, true], [1, 1])]
}
