// Runs the real main on drawn walks, and compares its report with one that's written from the rules
// and the slow model of a sight line. A height is found by trying each in turn.
import random
import server/scenarios
import ./command { success }
import ./model { Verdict }
import ./scene { Place, Scene, Summit, random_scene }

data Step { place: Place, distance: F64 }
data Walk { scene: Scene, steps: List<Step>, tripod: Int, reach: Int }
type Kind = in_view | in_reach | hidden | hidden_at_any_height | unknown

// On grids this small, any number that's halfway between two whole ones is exact as a float.
fn rounded(number: F64) -> Int { (number + 0.5).floor().to_int() else panic("it's small") }

fn steps_of(trail: [Place], spacing: Int) -> List<Step> {
  var steps: List<Step> = [Step { place: trail[0], distance: 0.0 }]
  for waypoint in trail[1..] {
    from = steps[steps.size - 1]
    (right, down) = (waypoint.at.0 - from.place.at.0, waypoint.at.1 - from.place.at.1)
    n = max(right.abs(), down.abs())
    length = F64(right * right + down * down).sqrt() * F64(spacing)
    for k in 1..=n {
      column = rounded(F64(from.place.at.0) + model.ratio(right * k, n))
      row = rounded(F64(from.place.at.1) + model.ratio(down * k, n))
      name = if (column, row) == waypoint.at { waypoint.name[..] } else { "" }
      distance = from.distance + length * F64(k) / F64(n)
      steps.push(Step { place: Place { at: (column, row), name }, distance })
    }
  }

  steps
}

fn Walk.verdict(self, step: Step, summit: Summit, height: Int) -> Verdict {
  model.verdict(@scene.rows, step.place.at, summit.place.at, height, summit.surveyed)
}

fn Walk.works(self, step: Step, summit: Summit, height: Int) -> Bool {
  @verdict(step, summit, height) == :visible
}

// On these grids, a height that works is below 100.
fn Walk.least_height(self, steps: [Step], summit: Summit) -> Int? {
  if not steps.all(step => @works(step, summit, 100)) { return none }
  var height = 0
  while not steps.all(step => @works(step, summit, height)) { height += 1 }
  height
}

fn Walk.kind(self, step: Step, summit: Summit) -> Kind {
  if @works(step, summit, @tripod) { return :in_view }
  if @least_height([step], summit) is some(height) and height <= @reach { return :in_reach }
  match @verdict(step, summit, @reach) {
    :under(_) => :hidden_at_any_height
    :needs(_) | :needs_at_least(_) => :hidden
    :unknown => :unknown
    :visible => panic("no height up to the reach works")
  }
}

fn Walk.describe(self, stretch: [Step], summit: Summit) -> Text {
  match @kind(stretch[0], summit) {
    :in_view => "in view"
    :in_reach => {
      height = @least_height(stretch, summit) else panic("it's in reach")
      "in reach with camera height {height}"
    }
    :hidden => {
      known = stretch.filter_map(step => @least_height([step], summit).map(h => (h, step.place)))
      (height, place) = known.sorted_by(each => each.0).first() else return "hidden, height unknown"
      "hidden, easiest at {place.label()} with camera height {height}"
    }
    :hidden_at_any_height => "hidden at any height"
    :unknown => "unknown"
  }
}

fn span(run: [Step]) -> Text {
  (first, last) = (run[0], run[run.size - 1])
  (from, to) = (first.place.label(), last.place.label())
  if run.size == 1 { return "{rounded(first.distance)}, {from}" }
  "{rounded(first.distance)}-{rounded(last.distance)}, {from} to {to}"
}

// Tries every run of steps, and not just those that are as long as they can be.
fn Walk.best(self) -> Text {
  seen = @steps.map(step => @scene.summits.filter(summit => @works(step, summit, @tripod)))
  var best = "no summit in view", score = (0, 0)
  for first, in_view in seen {
    for last in first..@steps.size {
      if in_view.is_empty() or seen[last] != in_view { break }
      if (in_view.size, last - first) > score {
        score = (in_view.size, last - first)
        best = "{span(@steps[first..last + 1])}: {in_view.map(each => each.label()).join(" + ")}"
      }
    }
  }

  best
}

// The test gives --reach only if it's above the tripod height.
fn Walk.report(self) -> Text {
  length = rounded(@steps[@steps.size - 1].distance)
  reaching = if @reach > @tripod { ", reaching {@reach}" } else { "" }
  var text = "WALK of length {length} at a tripod height of {@tripod}{reaching}\n"
  for summit in @scene.summits {
    text.add("\n{summit.label()}\n")
    for stretch in @steps.chunks_by(step => @kind(step, summit)) {
      text.add("  {span(stretch)}: {@describe(stretch, summit)}\n")
    }
  }

  "{text}\nBest: {@best()}\n"
}

test "a walk's report says just what the model does" (seed: u64, has_gaps: Bool) with scenarios {
  var rng = random.new(seed)
  (rows, spacing) = (1 + rng.below(6), [1, 7, 30, 1_000_000][rng.below(4)])
  drawn = random_scene(rng.next(), 6, rows, has_gaps, longest_trail: 8)
  steps = steps_of(drawn.trail, spacing)
  for (tripod, reach) in [(0, 2), (1, 1), (1, 4), (3, 7)] {
    option = if reach > tripod { " --reach {reach}" } else { "" }
    expect drawn.files(:plain).run("--tripod {tripod} --walk {spacing}{option}")
      == success(Walk { scene: drawn, steps, tripod, reach }.report())
  }
}
