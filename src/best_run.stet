// Finds the run of steps on a walk that sees the most summits together.
import ./runs { Run }

pub data Best { run: Run, visible_by_summit: List<Bool> }

pub spec fn count_of(visible_by_summit: [Bool]) -> Int {
  visible_by_summit.count(is_visible => is_visible)
}

// Of the runs of steps that see the same summits, returns the one with the most summits, then the
// most steps, then the earliest. `seen` says, for each step, which summits it sees.
pub fn find(seen: [List<Bool>]) -> Best? {
  claim if result is some(chosen) {
    count_of(chosen.visible_by_summit) > 0
      and chosen.run.last < seen.size
      and every at in chosen.run.first..chosen.run.last + 1 { seen[at] == chosen.visible_by_summit }
  }

  claim every visible_by_summit in seen {
    count_of(visible_by_summit)
      <= if result is some(chosen) { count_of(chosen.visible_by_summit) } else { 0 }
  }

  run = try runs.split(seen).max_by(each => (summit_count(seen[each.first]), each.size()))
  if summit_count(seen[run.first]) == 0 {
    none
  } else {
    Best { run, visible_by_summit: seen[run.first] }
  }
}

fn summit_count(visible_by_summit: [Bool]) -> Int {
  visible_by_summit.count(is_visible => is_visible)
}
