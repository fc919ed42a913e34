// Decides whether a camera at the start of a line sees its end, which is on the ground or at a
// summit's surveyed elevation.
import ./crossings { Fraction, Line }
import ./surface
import ./terrain { Point, Spot, Terrain }
import ./visibility { Part, has_end_ground, is_buried, is_in_view, is_mapped, is_obstructed }

part proofs/sight, proofs/own_elevation

pub type Height = Int where it >= 0, "can't be negative"

// An unbroken stretch of ground that reaches the sight line. Its crest is the first crossing that
// takes its whole `camera_height` to see over, and `ground` is the elevation there times
// `crest.scale`.
pub data Ridge { crest: Spot, ground: i128, camera_height: i128 }

// A gap is the first missing grid point that the line is found to depend on, looking at its ends
// first. Anything could stand there, so a line with a gap has no height that's known to work.
// A buried line ends below `ground`, the grid's elevation there, so no height works at all.
pub type Verdict =
  | visible
  | blocked(camera_height: i128, ridges: List<Ridge>)
  | blocked_with_gap(lower_bound: i128, ridges: List<Ridge>, gap: Point)
  | buried(ground: Int)
  | unknown(gap: Point)

spec fn Verdict.ridges(self) -> [Ridge] {
  match self {
    :visible | :buried(_) | :unknown(_) => []
    :blocked(_, ridges) | :blocked_with_gap(_, ridges, _) => ridges
  }
}

// The crest is on the line, between its ends, and has that ground. The ground there reaches the
// sight line from any height below `camera_height`, and from no other.
spec fn Ridge.is_real(self, terrain: Terrain, line: Line) -> Bool {
  any part: Part {
    part.is_between_ends()
      and part.is_at(line, @crest)
      and @ground == surface.ground(terrain, @crest.x, @crest.y, @crest.scale)
      and part.blocks(terrain, line, @camera_height - 1)
      and not part.blocks(terrain, line, @camera_height)
  }
}

spec fn is_gap(terrain: Terrain, line: Line, point: Point) -> Bool {
  not surface.is_known(terrain, point.column, point.row)
    and any part: Part { part.is_on_line() and part.depends_on(line, point) }
}

pub fn look(terrain: Terrain, line: Line, tripod: Height) -> Verdict {
  claim (result is :visible) == is_in_view(terrain, line, tripod)
  claim (result is :visible | :blocked(_, _))
    == (is_mapped(terrain, line) and not is_buried(terrain, line))
  claim (result is :blocked(_, _) | :blocked_with_gap(_, _, _) | :buried(_))
    == is_obstructed(terrain, line, tripod)

  // I'm told that no height works just when the line ends below the ground, and how high that is.
  claim (result is :buried(_)) == is_buried(terrain, line)
  claim if result is :buried(level) {
    level == surface.level(terrain, line.end.column, line.end.row)
  }

  // The suggested height works, as does any above it, and none below it does.
  claim if result is :blocked(suggested, _) {
    every height: i128 {
      if height >= 0 { is_in_view(terrain, line, height) == (height >= suggested) }
    }
  }

  // Below the bound, ground that's known is in the way.
  claim if result is :blocked_with_gap(bound, _, _) {
    every height: i128 {
      if height >= 0 { is_obstructed(terrain, line, height) == (height < bound) }
    }
  }

  // Each ridge is really there, and reaches the sight line from the tripod.
  claim every ridge in result.ridges() {
    ridge.is_real(terrain, line) and ridge.camera_height > tripod
  }

  // A blocked line has a ridge that needs the height that's given, and none that needs more.
  claim if result is :blocked(height, ridges) | :blocked_with_gap(height, ridges, _) {
    (any ridge in ridges { ridge.camera_height == height })
      and every ridge in ridges { ridge.camera_height <= height }
  }

  // A grid point that's said to be missing really is, and the ground under the line depends on it.
  claim if result is :unknown(gap) | :blocked_with_gap(_, _, gap) { is_gap(terrain, line, gap) }

  proof missing_ends_are_gaps(terrain, line)
  base = terrain.elevation(line.start.column, line.start.row) else return :unknown(line.start)
  end_ground = terrain.elevation(line.end.column, line.end.row)
  summit_elevation = (line.end_elevation else end_ground) else return :unknown(line.end)

  // The crossings can't show what happens after the last of them, where the line may go into the
  // ground, or pass over ground that's missing.
  if end_ground is some(level) and summit_elevation < level { return :buried(level) }
  var gap: Point? = if end_ground is none { line.end } else { none }

  var camera_height: i128 = tripod
  var ridges = List<Ridge>(), is_on_ridge = false
  crossings = line.crossings()
  for at, fraction in crossings {
    invariant (gap is none)
      == (end_ground is not none
        and every each in crossings[..at] { part_of(each).has_ground(terrain, line) })
    invariant if gap is some(point) { is_gap(terrain, line, point) }
    invariant every each in crossings[..at] { least_height(terrain, line, each) <= camera_height }
    invariant camera_height == tripod
      or any each in crossings[..at] { least_height(terrain, line, each) == camera_height }
    invariant every ridge in ridges {
      ridge.is_real(terrain, line) and tripod < ridge.camera_height <= camera_height
    }

    invariant camera_height == tripod
      or any ridge in ridges { ridge.camera_height == camera_height }

    spot = line.spot_at(fraction)
    prove spot.x == part_of(fraction).x(line) and spot.y == part_of(fraction).y(line)
    ground = terrain.ground_at(spot) catch missing {
      if gap is none { gap = missing.point }
      is_on_ridge = false
      continue
    }

    needed = height_to_clear(ground, fraction, base, summit_elevation)

    // The code's height is the one that the invariants speak of.
    prove max(needed, 0) == least_height(terrain, line, fraction)
    if needed > tripod {
      ridge = Ridge { crest: spot, ground, camera_height: needed }
      proof crest_is_real(terrain, line, fraction, ridge)
      add_crest(edit ridges, ridge, is_on_ridge)
    }

    is_on_ridge = needed > tripod
    camera_height = max(camera_height, needed)
  }

  proof gaps_decide(terrain, line, crossings)
  prove every height: i128 {
    if height >= tripod or (height >= 0 and camera_height > tripod) {
      is_obstructed(terrain, line, height) == (height < camera_height)
    }
  } by {
    heights_decide(terrain, line, crossings, height)
  }

  is_blocked = camera_height > tripod
  if gap is some(point) {
    if is_blocked { :blocked_with_gap(camera_height, ridges, point) } else { :unknown(point) }
  } else {
    if is_blocked { :blocked(camera_height, ridges) } else { :visible }
  }
}

// Returns the smallest whole camera height whose sight line passes strictly above the ground at
// `fraction` of the way. `ground` is the elevation there times `fraction.whole`.
fn height_to_clear(ground: i128, fraction: Fraction, base: Int, summit_elevation: Int) -> i128 {
  grazing =
    (ground - i128(summit_elevation) * fraction.done).floor_div(fraction.whole - fraction.done)
  grazing + 1 - base
}

// Starts a new ridge, or else moves the last one's crest if this spot takes a greater whole height.
fn add_crest(edit ridges: List<Ridge>, ridge: Ridge, continues_last: Bool) {
  if not continues_last {
    ridges.push(ridge)
  } else if ridge.camera_height > ridges[ridges.size - 1].camera_height {
    ridges[ridges.size - 1] = ridge
  }
}
