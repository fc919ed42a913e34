// Gathers what a walk sees: each summit's stretches, and the best run of steps for all of them.
import ./best_run { Best, count_of }
import ./camera { Camera }
import ./places { Summit }
import ./route { Step }
import ./stretches { View }
import ./terrain { Terrain }
import ./visibility { is_in_view, line_to }

// `views` has an entry for each summit in turn. `best` is none if no step sees a summit.
pub data Findings { views: List<View>, best: Best? }

// Whether each summit in turn is visible from the step.
spec fn seen_from(terrain: Terrain, step: Step, summits: [Summit], camera: Camera) -> [Bool] {
  summits.map(summit => is_in_view(terrain, line_to(summit, step.place.point), camera.tripod))
}

pub fn findings(terrain: Terrain, steps: [Step], summits: [Summit], camera: Camera) -> Findings {
  claim result.views.size == summits.size
  claim every index, summit in summits {
    result.views[index] == stretches.view(terrain, steps, summit, camera)
  }

  // The best run names just the summits that each of its steps sees, and no step sees more.
  claim if result.best is some(chosen) {
    chosen.run.last < steps.size and every at in chosen.run.first..chosen.run.last + 1 {
      seen_from(terrain, steps[at], summits, camera) == chosen.visible_by_summit
    }
  }

  claim if result.best is some(chosen) { count_of(chosen.visible_by_summit) > 0 }
  claim every step in steps {
    count_of(seen_from(terrain, step, summits, camera))
      <= if result.best is some(chosen) { count_of(chosen.visible_by_summit) } else { 0 }
  }

  views = summits.map(summit => stretches.view(terrain, steps, summit, camera))
  seen = List.filled_by(steps.size, at => views.map(each => each.visible_by_step[at]))
  prove every at, step in steps { seen[at] == seen_from(terrain, step, summits, camera) }
  Findings { views, best: best_run.find(seen) }
}

// A summit's stretches don't depend on the other summits, or on their elevations.
pub proof fn summits_stand_alone(
  terrain: Terrain,
  steps: [Step],
  summits: [Summit],
  changed: [Summit],
  camera: Camera,
  index: Size,
) {
  require index < summits.size, index < changed.size, summits[index] == changed[index]
  claim findings(terrain, steps, summits, camera).views[index]
    == findings(terrain, steps, changed, camera).views[index]
}
