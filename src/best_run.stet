// Finds the run of steps on a walk that sees the most summits together.
import ./runs { Run }

// `in_view` has an entry for each summit in turn.
pub data Best { run: Run, in_view: List<Bool> }

pub spec fn count_of(in_view: [Bool]) -> Int { in_view.count(is_visible => is_visible) }

// Of the runs of steps that see the same summits, returns the one with the most summits, then the
// most steps, then the earliest. `seen` says, for each step, which summits it sees.
pub fn best(seen: [List<Bool>]) -> Best? {
  claim if result is some(chosen) {
    count_of(chosen.in_view) > 0
      and chosen.run.last < seen.size
      and every at in chosen.run.first..chosen.run.last + 1 { seen[at] == chosen.in_view }
  }

  claim every in_view in seen {
    count_of(in_view) <= if result is some(chosen) { count_of(chosen.in_view) } else { 0 }
  }

  run = try runs.split(seen).max_by(each => (summit_count(seen[each.first]), each.size()))
  if summit_count(seen[run.first]) == 0 { none } else { Best { run, in_view: seen[run.first] } }
}

fn summit_count(in_view: [Bool]) -> Int { in_view.count(is_visible => is_visible) }
