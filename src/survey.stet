// Looks at every summit from every trail point, and groups the points by what they see.
import ./crossings { Line }
import ./places { Place }
import ./sight { Height, Verdict }
import ./terrain { Terrain }

// A trail point, with a verdict for each summit in turn.
pub data Viewpoint { place: Place, verdicts: List<Verdict> }

// The viewpoints that see the same summits. `in_view` has an entry for each summit in turn.
pub data Combination { in_view: List<Bool>, viewpoints: List<Viewpoint> }

pub fn viewpoint(terrain: Terrain, place: Place, summits: [Place], tripod: Height) -> Viewpoint {
  verdicts = summits.map(summit => {
    sight.look(terrain, Line { start: place.point, end: summit.point }, tripod)
  })

  Viewpoint { place, verdicts }
}

fn Viewpoint.in_view(self) -> List<Bool> { @verdicts.map(verdict => verdict is :visible) }

// Those with the most summits come first. Ties, and the viewpoints in each, are in trail order.
pub fn combinations(viewpoints: [Viewpoint]) -> List<Combination> {
  var found = viewpoints
    .group_by(viewpoint => viewpoint.in_view())
    .map((in_view, group) => Combination { in_view, viewpoints: group })
  found.sort_by(combination => -combination.in_view.count(is_visible => is_visible))
  found
}
