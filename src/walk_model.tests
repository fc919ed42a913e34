// Runs the real main on drawn walks, and compares its report with one that's written from the rules
// and the slow model of a sight line. A height is found by trying each in turn.
import random
import server/scenarios { CommandResult, run_command, write_file }
import ./main
import ./model { Pair, Side }

data Stop { at: Pair, name: Text, distance: F64 = 0.0, surveyed: Int? = none }
data Scene { rows: List<List<Int?>>, tripod: Int, reach: Int }

fn Stop.label(self) -> Text {
  elevation = @surveyed.map(level => " at {level}") else ""
  "{@name} ({@at.0}, {@at.1}){elevation}".trim()
}

fn Stop.line(self) -> Text {
  elevation = @surveyed.map(level => " @{level}") else ""
  "{@at.0} {@at.1} {@name}{elevation}"
}

// On grids this small, any number that's halfway between two whole ones is exact as a float.
fn rounded(number: F64) -> Int { (number + 0.5).floor().to_int() else panic("it's small") }

fn steps_of(trail: [Stop], spacing: Int) -> List<Stop> {
  var steps: List<Stop> = [trail[0]]
  for waypoint in trail[1..] {
    from = steps[steps.size - 1]
    (right, down) = (waypoint.at.0 - from.at.0, waypoint.at.1 - from.at.1)
    n = max(right.abs(), down.abs())
    length = F64(right * right + down * down).sqrt() * F64(spacing)
    for k in 1..=n {
      column = rounded(F64(from.at.0) + model.ratio(right * k, n))
      row = rounded(F64(from.at.1) + model.ratio(down * k, n))
      name = if (column, row) == waypoint.at { waypoint.name[..] } else { "" }
      distance = from.distance + length * F64(k) / F64(n)
      steps.push(Stop { at: (column, row), name, distance })
    }
  }

  steps
}

fn Scene.works(self, step: Stop, summit: Stop, height: Int) -> Bool {
  model.verdict(@rows, step.at, summit.at, height, summit.surveyed) == :visible
}

// On these grids, a height that works is below 100.
fn Scene.least_height(self, steps: [Stop], summit: Stop) -> Int? {
  if not steps.all(step => @works(step, summit, 100)) { return none }
  var height = 0
  while not steps.all(step => @works(step, summit, height)) { height += 1 }
  height
}

type Kind = in_view | in_reach | hidden | hidden_at_any_height | unknown

fn Scene.kind(self, step: Stop, summit: Stop) -> Kind {
  if @works(step, summit, @tripod) { return :in_view }
  if @least_height([step], summit) is some(height) and height <= @reach { return :in_reach }
  match model.verdict(@rows, step.at, summit.at, @reach, summit.surveyed) {
    :under(_) => :hidden_at_any_height
    :needs(_) | :needs_at_least(_) => :hidden
    :unknown => :unknown
    :visible => panic("no height up to the reach works")
  }
}

fn Scene.describe(self, stretch: [Stop], summit: Stop) -> Text {
  match @kind(stretch[0], summit) {
    :in_view => "in view"
    :in_reach => {
      height = @least_height(stretch, summit) else panic("it's in reach")
      "in reach with camera height {height}"
    }
    :hidden => {
      known = stretch.filter_map(step => @least_height([step], summit).map(h => (h, step.label())))
      (height, label) = known.sorted_by(each => each.0).first() else return "hidden, height unknown"
      "hidden, easiest at {label} with camera height {height}"
    }
    :hidden_at_any_height => "hidden at any height"
    :unknown => "unknown"
  }
}

fn span(run: [Stop]) -> Text {
  (first, last) = (run[0], run[run.size - 1])
  if run.size == 1 { return "{rounded(first.distance)}, {first.label()}" }
  "{rounded(first.distance)}-{rounded(last.distance)}, {first.label()} to {last.label()}"
}

// Tries every run of steps, and not just those that are as long as they can be.
fn Scene.best(self, steps: [Stop], summits: [Stop]) -> Text {
  seen = steps.map(step => summits.filter(summit => @works(step, summit, @tripod)))
  var best = "no summit in view", score = (0, 0)
  for first, in_view in seen {
    for last in first..steps.size {
      if in_view.is_empty() or seen[last] != in_view { break }
      if (in_view.size, last - first) > score {
        score = (in_view.size, last - first)
        best = "{span(steps[first..last + 1])}: {in_view.map(each => each.label()).join(" + ")}"
      }
    }
  }

  best
}

// Returns all that follows the report's title.
fn Scene.body(self, steps: [Stop], summits: [Stop]) -> Text {
  var text = ""
  for summit in summits {
    text.add("\n{summit.label()}\n")
    for stretch in steps.chunks_by(step => @kind(step, summit)) {
      text.add("  {span(stretch)}: {@describe(stretch, summit)}\n")
    }
  }

  "{text}\nBest: {@best(steps, summits)}\n"
}

// There are few names and positions, so that both are often repeated.
fn random_stops(edit rng: random.Rng, most: Int, columns: Side, rows: Side) -> List<Stop> {
  names = ["", "Hut", "Old mill"]
  List.filled_by(1 + rng.below(most), _ => Stop {
    at: (rng.below(columns), rng.below(rows)),
    name: names[rng.below(names.size)],
  })
}

fn grid_file(rows: [List<Int?>]) -> Text {
  rows.map(row => row.map(z => z.map(level => "{level}") else "?").join(" ")).join("\n")
}

fn places_file(stops: [Stop]) -> Text { stops.map(stop => stop.line()).join("\n") }

test "a walk's report says just what the model does" (seed: u64, has_gaps: Bool) with scenarios {
  var rng = random.new(seed)
  (columns, rows) = (6, 1 + rng.below(6))
  terrain = model.random_terrain(seed, columns, rows, has_gaps)
  trail = random_stops(edit rng, 8, columns, rows)
  var summits = random_stops(edit rng, 4, columns, rows)
  for edit summit in summits { summit.surveyed = model.random_surveyed(edit rng) }
  spacing = [1, 7, 30, 1_000_000][rng.below(4)]
  steps = steps_of(trail, spacing)
  length = rounded(steps[steps.size - 1].distance)

  scenarios.run(main.main, autostart: false, () => {
    write_file("grid", grid_file(terrain.rows))
    write_file("trail", places_file(trail))
    write_file("summits", places_file(summits))
    for (tripod, reach) in [(0, 2), (1, 1), (1, 4), (3, 7)] {
      option = if reach > tripod { " --reach {reach}" } else { "" }
      reaching = if reach > tripod { ", reaching {reach}" } else { "" }
      title = "WALK of length {length} at a tripod height of {tripod}{reaching}\n"
      body = Scene { rows: terrain.rows, tripod, reach }.body(steps, summits)
      files = "grid --trail trail --summits summits"
      expect run_command("{files} --tripod {tripod} --walk {spacing}{option}")
        == CommandResult { stdout: title + body }
    }
  })
}
