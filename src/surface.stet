// Defines the ground for the claims, at column `x / scale` and row `y / scale`. None of this runs.
import ./terrain { Terrain }

pub spec fn is_known(terrain: Terrain, column: Int, row: Int) -> Bool {
  0 <= row < terrain.rows.size
    and 0 <= column < terrain.rows[row].size
    and terrain.rows[row][column] is not none
}

// This means nothing unless `is_known`.
pub spec fn level(terrain: Terrain, column: Int, row: Int) -> Int {
  if is_known(terrain, column, row) { terrain.rows[row][column] else 0 } else { 0 }
}

// Half of the square whose top left corner is at `column` and `row`. Both halves have that corner
// and the bottom right one. The third is the top right for the upper half, or else the bottom left.
pub spec data Triangle { column: Int, row: Int, is_upper: Bool }

// A spot's barycentric coordinates in a triangle, which add up to its scale.
pub spec data Weights { top_left: Int, bottom_right: Int, third: Int }

pub spec fn Triangle.weights(self, x: Int, y: Int, scale: Int) -> Weights {
  (right, down) = (x - @column * scale, y - @row * scale)
  if @is_upper {
    Weights { top_left: scale - right, bottom_right: down, third: right - down }
  } else {
    Weights { top_left: scale - down, bottom_right: right, third: down - right }
  }
}

// Whether the spot is in the triangle or on its rim.
pub spec fn Weights.is_inside(self) -> Bool {
  @top_left >= 0 and @bottom_right >= 0 and @third >= 0
}

pub spec fn Triangle.third_column(self) -> Int {
  if @is_upper { @column + 1 } else { @column }
}

pub spec fn Triangle.third_row(self) -> Int {
  if @is_upper { @row } else { @row + 1 }
}

// The elevation of the plane through the three corners, times the scale.
pub spec fn Triangle.plane(self, terrain: Terrain, weights: Weights) -> Int {
  level(terrain, @column, @row) * weights.top_left
    + level(terrain, @column + 1, @row + 1) * weights.bottom_right
    + level(terrain, @third_column(), @third_row()) * weights.third
}

// Whether each corner that has any weight has an elevation.
pub spec fn Triangle.has_corners(self, terrain: Terrain, weights: Weights) -> Bool {
  (weights.top_left == 0 or is_known(terrain, @column, @row))
    and (weights.bottom_right == 0 or is_known(terrain, @column + 1, @row + 1))
    and (weights.third == 0 or is_known(terrain, @third_column(), @third_row()))
}

spec fn triangle_at(x: Int, y: Int, scale: Int) -> Triangle {
  if scale <= 0 { return Triangle { column: 0, row: 0, is_upper: true } }
  Triangle { column: x / scale, row: y / scale, is_upper: x % scale >= y % scale }
}

pub spec fn has_ground(terrain: Terrain, x: Int, y: Int, scale: Int) -> Bool {
  triangle = triangle_at(x, y, scale)
  triangle.has_corners(terrain, triangle.weights(x, y, scale))
}

// Whether the elevation at `column` and `row` has any weight in the ground here.
pub spec fn depends_on(column: Int, row: Int, x: Int, y: Int, scale: Int) -> Bool {
  triangle = triangle_at(x, y, scale)
  weights = triangle.weights(x, y, scale)
  (weights.top_left != 0 and column == triangle.column and row == triangle.row)
    or (weights.bottom_right != 0 and column == triangle.column + 1 and row == triangle.row + 1)
    or (weights.third != 0 and column == triangle.third_column() and row == triangle.third_row())
}

// The ground's elevation times the scale. This means nothing unless `has_ground`.
pub spec fn ground(terrain: Terrain, x: Int, y: Int, scale: Int) -> Int {
  triangle = triangle_at(x, y, scale)
  triangle.plane(terrain, triangle.weights(x, y, scale))
}

// The ground has no seams: on an edge or at a corner, every triangle that meets there agrees.
pub proof fn any_triangle_agrees(terrain: Terrain, triangle: Triangle, x: Int, y: Int, scale: Int) {
  require x >= 0, y >= 0, scale > 0, triangle.weights(x, y, scale).is_inside()
  claim has_ground(terrain, x, y, scale)
    == triangle.has_corners(terrain, triangle.weights(x, y, scale))
  claim ground(terrain, x, y, scale) == triangle.plane(terrain, triangle.weights(x, y, scale))

  splits(x, scale, triangle.column)
  splits(y, scale, triangle.row)
}

// Whether `truth` has every elevation that `terrain` has. It may have anything elsewhere.
pub spec fn fills_in(truth: Terrain, terrain: Terrain) -> Bool {
  every row in 0..terrain.rows.size {
    every column in 0..terrain.rows[row].size { keeps(truth, terrain, column, row) }
  }
}

spec fn keeps(truth: Terrain, terrain: Terrain, column: Int, row: Int) -> Bool {
  not is_known(terrain, column, row)
    or (is_known(truth, column, row) and level(truth, column, row) == level(terrain, column, row))
}

proof fn splits(n: Int, scale: Int, whole: Int) {
  require n >= 0, scale > 0, 0 <= n - whole * scale <= scale
  claim if n - whole * scale == scale { n / scale == whole + 1 and n % scale == 0 }
  claim if n - whole * scale < scale { n / scale == whole and n % scale == n - whole * scale }
}
