// Looks at every summit from every trail point, and groups the points by what they see.
import ./places { Place, Summit }
import ./sight { Height, Verdict }
import ./terrain { Terrain }
import ./visibility { is_in_view, line_to }

// A trail point, with a verdict for each summit in turn.
pub data Viewpoint { place: Place, verdicts: List<Verdict> }

// The viewpoints that see the same summits.
pub data Combination { visible_by_summit: List<Bool>, viewpoints: List<Viewpoint> }

pub fn viewpoint(terrain: Terrain, place: Place, summits: [Summit], tripod: Height) -> Viewpoint {
  claim result.place == place and result.verdicts.size == summits.size
  claim every index, summit in summits {
    result.visible_by_summit()[index] == is_in_view(terrain, line_to(summit, place.point), tripod)
  }

  // Each verdict is passed on whole, with its heights, its ridges and its gap.
  claim every index, summit in summits {
    result.verdicts[index] == sight.look(terrain, line_to(summit, place.point), tripod)
  }

  verdicts = summits.map(summit => sight.look(terrain, summit.line_from(place.point), tripod))
  Viewpoint { place, verdicts }
}

// A summit's verdict doesn't depend on the other summits, or on their elevations.
pub proof fn summits_stand_alone(
  terrain: Terrain,
  place: Place,
  summits: [Summit],
  changed: [Summit],
  tripod: Height,
  index: Size,
) {
  require index < summits.size, index < changed.size, summits[index] == changed[index]
  claim viewpoint(terrain, place, summits, tripod).verdicts[index]
    == viewpoint(terrain, place, changed, tripod).verdicts[index]
}

fn Viewpoint.visible_by_summit(self) -> List<Bool> { @verdicts.map(verdict => verdict is :visible) }

// Those with the most summits come first. Ties, and the viewpoints in each, are in trail order.
pub fn combinations(viewpoints: [Viewpoint]) -> List<Combination> {
  // Each combination has just the viewpoints that see exactly its summits, and none is left out.
  claim every combination in result {
    combination.viewpoints == viewpoints.filter(
      viewpoint => viewpoint.visible_by_summit() == combination.visible_by_summit
    )
  }

  claim every viewpoint in viewpoints {
    result.count(combination => combination.visible_by_summit == viewpoint.visible_by_summit()) == 1
  }

  // No combination is listed that nobody sees. With the claims above, none is listed twice.
  claim every combination in result { not combination.viewpoints.is_empty() }

  claim every index in 1..result.size {
    result[index - 1].visible_by_summit.count(is_visible => is_visible)
      >= result[index].visible_by_summit.count(is_visible => is_visible)
  }

  groups = viewpoints.group_by(viewpoint => viewpoint.visible_by_summit())
  prove every seen, group in groups {
    group == viewpoints.filter(viewpoint => viewpoint.visible_by_summit() == seen)
  }

  var found =
    groups.map((seen, group) => Combination { visible_by_summit: seen, viewpoints: group })
  prove every combination in found {
    combination.viewpoints == viewpoints.filter(
      viewpoint => viewpoint.visible_by_summit() == combination.visible_by_summit
    )
  }

  found.sort_by(combination => -combination.visible_by_summit.count(is_visible => is_visible))
  found
}
