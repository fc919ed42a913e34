// A slow model of a sight line, which intersects it with every edge in the grid and finds a height
// by trying each in turn. It shares no code with the program.
import random
import ./terrain { Terrain }

pub type Pair = (Int, Int)
pub type Side = Int where 1 <= it <= 6

// The line meets an edge at `done / whole` of its way, where the ground is `ground / whole`. That
// depends on `points`, which are the edge's two ends, or else the one that the line goes through.
data Meeting { done: Int, whole: Int, ground: Int?, points: List<Pair> }

fn cross(a: Pair, b: Pair) -> Int { a.0 * b.1 - a.1 * b.0 }

fn meetings(rows: [List<Int?>], start: Pair, end: Pair) -> List<Meeting> {
  way = (end.0 - start.0, end.1 - start.1)
  var found = List<Meeting>()
  for y, row in rows {
    for x, near in row {
      for edge in [(1, 0), (0, 1), (1, 1)] {
        if x + edge.0 == row.size or y + edge.1 == rows.size { continue }
        far = rows[y + edge.1][x + edge.0]
        offset = (x - start.0, y - start.1)
        (whole, sign) = (cross(way, edge).abs(), cross(way, edge).sign())
        (done, along) = (sign * cross(offset, edge), sign * cross(offset, way))

        // A line that runs along an edge meets it at the edge's ends.
        if whole == 0 and cross(offset, way) == 0 {
          length = way.0 * way.0 + way.1 * way.1
          reach = offset.0 * way.0 + offset.1 * way.1
          ground = near.map(z => z * length)
          found.push(Meeting { done: reach, whole: length, ground, points: [(x, y)] })
        } else if whole > 0 and 0 <= along <= whole {
          var points = List<Pair>()
          if along < whole { points.push((x, y)) }
          if along > 0 { points.push((x + edge.0, y + edge.1)) }
          ground = blend(near, whole - along, far, along)
          found.push(Meeting { done, whole, ground, points })
        }
      }
    }
  }

  found.filter(meeting => 0 < meeting.done < meeting.whole)
}

fn blend(near: Int?, near_weight: Int, far: Int?, far_weight: Int) -> Int? {
  near_part = if near_weight == 0 { 0 } else { near_weight * (try near) }
  far_part = if far_weight == 0 { 0 } else { far_weight * (try far) }
  near_part + far_part
}

fn Meeting.blocks(self, camera: Int, summit: Int) -> Bool {
  @ground is some(ground) and camera * (@whole - @done) + summit * @done <= ground
}

// A line from a known camera that ends underground has gone into the ground, however steep it is.
fn ends_underground(rows: [List<Int?>], start: Pair, end: Pair, surveyed: Int?) -> Bool {
  rows[start.1][start.0] is not none
    and (surveyed, rows[end.1][end.0]) is (some(tip), some(ground))
    and tip < ground
}

// `needs_at_least` is for a line with a missing elevation, and `under` has the grid's elevation at
// a summit that's surveyed below it.
pub type Verdict =
  | visible
  | needs(height: Int)
  | needs_at_least(height: Int)
  | under(ground: Int)
  | unknown

pub fn verdict(
  rows: [List<Int?>],
  start: Pair,
  end: Pair,
  tripod: Int,
  surveyed: Int? = none,
) -> Verdict {
  base = rows[start.1][start.0] else return :unknown
  summit = (surveyed else rows[end.1][end.0]) else return :unknown
  if ends_underground(rows, start, end, surveyed) and rows[end.1][end.0] is some(ground) {
    return :under(ground)
  }

  all = meetings(rows, start, end)

  // With nothing in between, only a line with both ends on the ground touches it.
  is_along_edge = all.is_empty() and start != end and rows[end.1][end.0] == summit
  var height = if is_along_edge { max(tripod, 1) } else { tripod }
  while all.any(at => at.blocks(base + height, summit)) { height += 1 }

  if rows[end.1][end.0] is none or all.any(at => at.ground is none) {
    if height == tripod { :unknown } else { :needs_at_least(height) }
  } else {
    if height == tripod { :visible } else { :needs(height) }
  }
}

// Equal fractions of small numbers give equal floats.
pub data Crest { column: F64, row: F64, elevation: F64, camera_height: i128 }

pub fn ratio(value: Int, scale: Int) -> F64 { F64(value) / F64(scale) }

fn Meeting.position(self, start: Pair, end: Pair) -> (F64, F64) {
  column = ratio(start.0 * @whole + (end.0 - start.0) * @done, @whole)
  row = ratio(start.1 * @whole + (end.1 - start.1) * @done, @whole)
  (column, row)
}

// Raises the camera over each run of blocking ground. Its crest is the first of the last to block.
pub fn crests(
  rows: [List<Int?>],
  start: Pair,
  end: Pair,
  tripod: Int,
  surveyed: Int? = none,
) -> List<Crest> {
  base = rows[start.1][start.0] else return []
  summit = (surveyed else rows[end.1][end.0]) else return []
  if ends_underground(rows, start, end, surveyed) { return [] }
  var in_order = meetings(rows, start, end).sorted_by(at => ratio(at.done, at.whole))

  // An edge that a camera on the ground looks along is listed by its middle.
  if in_order.is_empty() and start != end {
    ground = blend(base, 1, rows[end.1][end.0], 1)
    in_order.push(Meeting { done: 1, whole: 2, ground, points: [start, end] })
  }

  var found = List<Crest>()
  for run in in_order.split_where(at => not at.blocks(base + tripod, summit)) {
    var height = tripod
    while run.any(at => at.blocks(base + height, summit)) { height += 1 }
    top = run.first_where(at => at.blocks(base + height - 1, summit)) else continue
    (column, row) = top.position(start, end)
    found.push(Crest {
      column,
      row,
      elevation: ratio(top.ground else panic("it blocks"), top.whole),
      camera_height: height,
    })
  }

  found
}

// Returns the column and row of the missing elevation that's named, if there is one.
pub fn gap(rows: [List<Int?>], start: Pair, end: Pair, surveyed: Int? = none) -> Pair? {
  if ends_underground(rows, start, end, surveyed) { return none }
  for (column, row) in [start, end] {
    if rows[row][column] is none { return (column, row) }
  }

  missing = meetings(rows, start, end).filter(at => at.ground is none)
  first = try missing.min_by(at => ratio(at.done, at.whole))
  candidates = first.points.filter(((x, y)) => rows[y][x] is none)
  candidates.min_by(((x, y)) => x * x + y * y)
}

// The elevations are close together, so that many lines graze.
pub fn random_terrain(seed: u64, columns: Side, rows: Side, has_gaps: Bool) -> Terrain {
  var rng = random.new(seed), terrain = Terrain { rows: List.filled(rows, []) }
  for edit row in terrain.rows {
    for _ in 0..columns {
      row.push(if has_gaps and rng.below(8) == 0 { none } else { rng.below(7) - 3 })
    }
  }

  terrain
}
