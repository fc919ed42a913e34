// Proves that ending a line at the elevation that the grid already has there changes no verdict or
// height. It rests on the claims of `look`.
part of sight

// The verdicts are of the same kind, with the same height or lower bound.
spec fn Verdict.agrees_with(self, other: Verdict) -> Bool {
  match self {
    :visible | :buried(_) => other == self
    :blocked(height, _) => other is :blocked(same, _) and same == height
    :blocked_with_gap(bound, _, _) => other is :blocked_with_gap(same, _, _) and same == bound
    :unknown(_) => other is :unknown(_)
  }
}

pub proof fn own_elevation_changes_nothing(terrain: Terrain, line: Line, tripod: Height) {
  require line.end_elevation == terrain.elevation(line.end.column, line.end.row)

  spec plain = Line { ..line, end_elevation: none }
  claim if look(terrain, line, tripod) returns surveyed {
    if look(terrain, plain, tripod) returns unsurveyed { surveyed.agrees_with(unsurveyed) }
  }

  // The same heights are obstructed on both lines, so neither verdict's can be the lower.
  same_view(terrain, line, plain, tripod)
  if look(terrain, line, tripod) returns surveyed {
    if look(terrain, plain, tripod) returns unsurveyed {
      same_view(terrain, line, plain, min(surveyed.height(), unsurveyed.height()))
    }
  }
}

// The camera height or the lower bound, if the verdict has one.
spec fn Verdict.height(self) -> Int {
  if self is :blocked(height, _) | :blocked_with_gap(height, _, _) { height } else { 0 }
}

proof fn same_view(terrain: Terrain, line: Line, plain: Line, height: Int) {
  require line.end_elevation == terrain.elevation(line.end.column, line.end.row)
  require plain == Line { ..line, end_elevation: none }
  claim is_mapped(terrain, line) == is_mapped(terrain, plain)
  claim is_obstructed(terrain, line, height) == is_obstructed(terrain, plain, height)
}
