// Compares `look` with the slow model, on every line in a grid.
import ./crossings { Line }
import ./model { Crest, Pair, Side, random_terrain, ratio }
import ./sight
import ./terrain { Point, Terrain }

type Tripod = Int where 0 <= it <= 4

// This may be below all of a random grid, among its elevations, or above them all.
type Surveyed = Int where -4 <= it <= 6

fn gap_in(verdict: sight.Verdict) -> Pair? {
  match verdict {
    :visible | :blocked(_, _) | :buried(_) => none
    :unknown(gap) | :blocked_with_gap(_, _, gap) => (gap.column, gap.row)
  }
}

fn crests_in(verdict: sight.Verdict) -> List<Crest> {
  match verdict {
    :visible | :buried(_) | :unknown(_) => []
    :blocked(_, ridges) | :blocked_with_gap(_, ridges, _) => ridges.map(ridge => Crest {
      column: ratio(ridge.crest.x, ridge.crest.scale),
      row: ratio(ridge.crest.y, ridge.crest.scale),
      elevation: ratio(Int(ridge.ground), ridge.crest.scale),
      camera_height: ridge.camera_height,
    })
  }
}

fn summary(verdict: sight.Verdict) -> model.Verdict {
  match verdict {
    :visible => :visible
    :blocked(height, _) => :needs(Int(height))
    :blocked_with_gap(height, _, _) => :needs_at_least(Int(height))
    :buried(ground) => :under(ground)
    :unknown(_) => :unknown
  }
}

fn all_lines(terrain: Terrain) -> List<Line> {
  (columns, rows) = (terrain.rows[0].size, terrain.rows.size)
  points = List.filled_by(columns * rows, i => Point { column: i % columns, row: i / columns })
  points.flat_map(start => points.map(end => Line { start, end }))
}

// Compares the verdict, the ridges and the missing point that's named, on every line in the grid.
fn expect_agreement(terrain: Terrain, tripod: Tripod, surveyed: Surveyed? = none) {
  for line in all_lines(terrain) {
    start = (line.start.column, line.start.row)
    end = (line.end.column, line.end.row)
    verdict = sight.look(terrain, Line { ..line, end_elevation: surveyed }, tripod)
    expect summary(verdict) == model.verdict(terrain.rows, start, end, tripod, surveyed)
    expect crests_in(verdict) == model.crests(terrain.rows, start, end, tripod, surveyed)
    expect gap_in(verdict) == model.gap(terrain.rows, start, end, surveyed)
  }
}

test "every line in a grid agrees with the model" (
  seed: u64,
  columns: Side,
  rows: Side,
  has_gaps: Bool,
  tripod: Tripod,
) {
  expect_agreement(random_terrain(seed, columns, rows, has_gaps), tripod)
}

// A drawn size is often too small for several ridges or gaps on one line, so these two fix it.
test "every ridge agrees with the model" (seed: u64, has_gaps: Bool, tripod: Tripod) {
  expect_agreement(random_terrain(seed, 6, 4, has_gaps), tripod)
}

test "the missing elevation that's named agrees with the model" (seed: u64, tripod: Tripod) {
  expect_agreement(random_terrain(seed, 6, 4, true), tripod)
}

test "every line to a surveyed elevation agrees with the model" (
  seed: u64,
  has_gaps: Bool,
  tripod: Tripod,
  surveyed: Surveyed,
) {
  expect_agreement(random_terrain(seed, 5, 4, has_gaps), tripod, surveyed)
}

test "whatever stands in a gap, what I was told stays true" (seed: u64, filling: i16) {
  terrain = random_terrain(seed, 5, 5, true)
  filled = Terrain { rows: terrain.rows.map(row => row.map(z => some(z else Int(filling)))) }
  for line in all_lines(terrain) {
    verdict = sight.look(terrain, line, 1)
    truth = sight.look(filled, line, 1)
    match verdict {
      :visible | :blocked(_, _) => expect truth == verdict
      :blocked_with_gap(bound, _, _) => expect truth is :blocked(height, _) and height >= bound
      :buried(_) => panic("the line ends on the ground")
      :unknown(_) => {}
    }
  }
}

test "raising the whole grid by a constant changes no verdict" (
  seed: u64,
  rise: i32,
  tripod: Tripod,
) {
  terrain = random_terrain(seed, 5, 5, true)
  raised = Terrain { rows: terrain.rows.map(row => row.map(z => z.map(level => level + rise))) }
  for line in all_lines(terrain) {
    expect summary(sight.look(raised, line, tripod)) == summary(sight.look(terrain, line, tripod))
  }
}

test "ending a line at the grid's own elevation changes nothing" (seed: u64, tripod: Tripod) {
  terrain = random_terrain(seed, 5, 5, true)
  for line in all_lines(terrain) {
    same = Line { ..line, end_elevation: terrain.elevation(line.end.column, line.end.row) }
    expect sight.look(terrain, same, tripod) == sight.look(terrain, line, tripod)
  }
}
