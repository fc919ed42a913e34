// The ground: a grid of elevations, with each square split into two flat triangles by the diagonal
// from its top left corner to its bottom right one.
import ./surface

// A grid point. Both numbers count from 0, at the top left.
pub data Point { column: Size, row: Size }

pub type Scale = Int where it > 0

// A place that may lie between grid points, at column `x / scale` and row `y / scale`. Keeping the
// fractions exact is what lets a grazing line be told from one that barely clears.
pub data Spot { x: Int, y: Int, scale: Scale } where x >= 0, y >= 0

// An elevation is none where it's missing.
pub data Terrain { rows: List<List<Int?>> }

// The ground that was asked for depends on this grid point, which has no elevation.
pub data Missing { point: Point }

// Returns none if that's off the grid.
pub fn Terrain.point_at(self, column: Int, row: Int) -> Point? {
  if 0 <= row < @rows.size and 0 <= column < @rows[row].size { Point { column, row } } else { none }
}

// Returns none if the elevation is missing, or lies off the grid.
pub fn Terrain.elevation(self, column: Int, row: Int) -> Int? {
  claim (result is not none) == surface.is_known(self, column, row)
  claim if result is some(elevation) { elevation == surface.level(self, column, row) }

  elevations = try @rows.get(row)
  try elevations.get(column)
}

// Returns the ground's elevation times `spot.scale`. If that depends on missing elevations, it
// fails with the one that's nearest the top left.
pub fn Terrain.ground_at(self, spot: Spot) -> i128 {
  claim succeeds == surface.has_ground(self, spot.x, spot.y, spot.scale)
  claim if succeeds { result == surface.ground(self, spot.x, spot.y, spot.scale) }
  claim if fails Missing { point } {
    not surface.is_known(self, point.column, point.row)
      and surface.depends_on(point.column, point.row, spot.x, spot.y, spot.scale)
  }

  (column, row) = (spot.x / spot.scale, spot.y / spot.scale)
  (right, down) = (spot.x % spot.scale, spot.y % spot.scale)

  // The order of the corners decides which missing one is named.
  top_left = @share(column, row, spot.scale - max(right, down))
  third_corner = if right >= down {
    @share(column + 1, row, right - down)
  } else {
    @share(column, row + 1, down - right)
  }

  bottom_right = @share(column + 1, row + 1, min(right, down))
  top_left + third_corner + bottom_right
}

// Returns what one corner adds to the ground at a spot. A corner with no weight may be missing.
fn Terrain.share(self, column: Int, row: Int, weight: Int) -> i128 {
  if weight == 0 { return 0 }
  elevation = @elevation(column, row) else fail Missing { point: Point { column, row } }
  i128(elevation) * weight
}
