// Defines what it means to see a summit, for the claims. It speaks of every rational fraction of
// the way along a line, and not just of the crossings that the code tests. None of this runs.
import ./crossings { Line }
import ./places { Summit }
import ./surface
import ./terrain { Point, Spot, Terrain }

part proofs/visibility

pub spec fn line_to(summit: Summit, start: Point) -> Line {
  Line { start, end: summit.place.point, end_elevation: summit.surveyed }
}

// The fraction `done / whole` of the way along a line. Its numbers have no limit.
pub spec data Part { done: Int, whole: Int }

pub spec fn Part.is_on_line(self) -> Bool { 0 <= @done <= @whole and @whole > 0 }
pub spec fn Part.is_between_ends(self) -> Bool { 0 < @done < @whole }

// The value here, times `whole`, of anything that changes evenly from `start` to `end`.
pub spec fn Part.blend(self, start: Int, end: Int) -> Int { start * (@whole - @done) + end * @done }

pub spec fn Part.x(self, line: Line) -> Int { @blend(line.start.column, line.end.column) }
pub spec fn Part.y(self, line: Line) -> Int { @blend(line.start.row, line.end.row) }

pub spec fn Part.is_at(self, line: Line, spot: Spot) -> Bool {
  spot.x == @x(line) and spot.y == @y(line) and spot.scale == @whole
}

pub spec fn Part.has_ground(self, terrain: Terrain, line: Line) -> Bool {
  surface.has_ground(terrain, @x(line), @y(line), @whole)
}

pub spec fn Part.depends_on(self, line: Line, point: Point) -> Bool {
  surface.depends_on(point.column, point.row, @x(line), @y(line), @whole)
}

// The elevation that the sight line ends at. This means nothing unless `has_ends`.
pub spec fn end_level(terrain: Terrain, line: Line) -> Int {
  line.end_elevation else surface.level(terrain, line.end.column, line.end.row)
}

// How far the sight line from a camera at `height` passes above the ground here, times `whole`.
pub spec fn Part.clearance(self, terrain: Terrain, line: Line, height: Int) -> Int {
  camera = surface.level(terrain, line.start.column, line.start.row) + height
  @blend(camera, end_level(terrain, line)) - surface.ground(terrain, @x(line), @y(line), @whole)
}

pub spec fn Part.blocks(self, terrain: Terrain, line: Line, height: Int) -> Bool {
  @has_ground(terrain, line) and @clearance(terrain, line, height) <= 0
}

pub spec fn has_end_ground(terrain: Terrain, line: Line) -> Bool {
  surface.is_known(terrain, line.end.column, line.end.row)
}

// The elevations of both of the sight line's ends are known.
pub spec fn has_ends(terrain: Terrain, line: Line) -> Bool {
  surface.is_known(terrain, line.start.column, line.start.row)
    and (line.end_elevation is not none or has_end_ground(terrain, line))
}

// The sight line ends below ground that's known.
pub spec fn is_buried(terrain: Terrain, line: Line) -> Bool {
  has_ends(terrain, line)
    and has_end_ground(terrain, line)
    and end_level(terrain, line) < surface.level(terrain, line.end.column, line.end.row)
}

// No elevation along the line is missing.
pub spec fn is_mapped(terrain: Terrain, line: Line) -> Bool {
  has_ends(terrain, line)
    and has_end_ground(terrain, line)
    and (line.start == line.end or every part: Part {
      if part.is_between_ends() { part.has_ground(terrain, line) }
    })
}

// The sight line ends below ground that's known, or touches or enters some between its ends.
pub spec fn is_obstructed(terrain: Terrain, line: Line, height: Int) -> Bool {
  is_buried(terrain, line)
    or (has_ends(terrain, line) and line.start != line.end and any part: Part {
      part.is_between_ends() and part.blocks(terrain, line, height)
    })
}

pub spec fn is_in_view(terrain: Terrain, line: Line, height: Int) -> Bool {
  is_mapped(terrain, line) and not is_obstructed(terrain, line, height)
}

// The line crosses an edge here, or else it crosses none and this is its middle.
pub spec fn Part.is_crossing(self, line: Line) -> Bool {
  @is_between_ends() and line.is_cut_into(@whole)
}

// Testing the crossings and the ends tells all that there is to know about a line.
pub proof fn crossings_suffice(terrain: Terrain, line: Line, height: Int) {
  require has_ends(terrain, line), not is_buried(terrain, line), line.start != line.end, height >= 0
  claim is_mapped(terrain, line)
    == (has_end_ground(terrain, line) and every part: Part {
      if part.is_crossing(line) { part.has_ground(terrain, line) }
    })

  claim is_obstructed(terrain, line, height) == any part: Part {
    part.is_crossing(line) and part.blocks(terrain, line, height)
  }

  if has_end_ground(terrain, line) and every part: Part {
    if part.is_crossing(line) { part.has_ground(terrain, line) }
  } {
    prove every part: Part {
      if part.is_between_ends() { part.has_ground(terrain, line) }
    } by {
      follows_crossings(terrain, line, height, part)
    }
  }

  if every part: Part {
    if part.is_crossing(line) { not part.blocks(terrain, line, height) }
  } {
    prove every part: Part {
      if part.is_between_ends() { not part.blocks(terrain, line, height) }
    } by {
      follows_crossings(terrain, line, height, part)
    }
  }
}

// Whatever really stands where elevations are missing, a clear line stays clear and a blocked one
// stays blocked. This would fail if the definitions above relied on a missing elevation.
pub proof fn gaps_hide_nothing(terrain: Terrain, truth: Terrain, line: Line, height: Int) {
  require surface.fills_in(truth, terrain)
  claim if is_in_view(terrain, line, height) { is_in_view(truth, line, height) }
  claim if is_obstructed(terrain, line, height) { is_obstructed(truth, line, height) }

  prove every part: Part {
    if has_ends(terrain, line) and part.has_ground(terrain, line) {
      part.has_ground(truth, line)
        and part.clearance(truth, line, height) == part.clearance(terrain, line, height)
    }
  }
}

// However high the camera is, a line that ends below the ground has gone into it before its end. So
// calling it obstructed takes away no view that's really there.
pub proof fn buried_line_enters_ground(terrain: Terrain, line: Line, height: Int) {
  require is_buried(terrain, line), is_mapped(terrain, line), height >= 0
  claim any part: Part {
    part.is_between_ends() and part.blocks(terrain, line, height)
  }

  if line.start == line.end {
    enters_own_ground(terrain, line, height)
  } else {
    enters_last_triangle(terrain, line, height)
  }
}
