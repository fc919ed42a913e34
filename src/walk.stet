// Looks at a summit from every step of a walk, and divides the walk into stretches by what's seen.
import ./crossings { Line }
import ./route { Step }
import ./runs { Run }
import ./sight { Height }
import ./terrain { Point, Terrain }

// `reach` is the greatest height that the camera can be lifted to.
pub data Camera { tripod: Height, reach: Height } where tripod <= reach

type Kind = in_view | in_reach | hidden | unknown

// What one step sees. `height` is the smallest that works, from the tripod's up, if one is known.
data Sighting { kind: Kind, height: i128? }

// A step, by its position in the walk, and the smallest camera height that works there.
pub data Easiest { step: Size, height: i128 }

pub type Outlook = in_view | in_reach(height: i128) | hidden(easiest: Easiest?) | unknown

pub data Stretch { run: Run, outlook: Outlook }

// What the walk sees of one summit. `is_in_view` has an entry for each step in turn.
pub data View { stretches: List<Stretch>, is_in_view: List<Bool> }

// `in_view` has an entry for each summit in turn.
pub data Best { run: Run, in_view: List<Bool> }

pub fn view(terrain: Terrain, steps: [Step], summit: Point, camera: Camera) -> View {
  sightings = steps.map(step => {
    look(terrain, Line { start: step.place.point, end: summit }, camera)
  })

  kinds = sightings.map(sighting => sighting.kind)
  View {
    stretches: runs.split(kinds).map(run => Stretch { run, outlook: outlook(sightings, run) }),
    is_in_view: kinds.map(kind => kind == :in_view),
  }
}

// Of the runs of steps that see the same summits, returns the one with the most summits, then the
// most steps, then the earliest. Returns none if no step sees a summit.
pub fn best(views: [View], step_count: Size) -> Best? {
  seen = List.filled_by(step_count, step => views.map(each => each.is_in_view[step]))
  run = try runs.split(seen).max_by(each => (summit_count(seen[each.first]), each.size()))
  if summit_count(seen[run.first]) == 0 { none } else { Best { run, in_view: seen[run.first] } }
}

fn summit_count(in_view: [Bool]) -> Int { in_view.count(is_visible => is_visible) }

fn look(terrain: Terrain, line: Line, camera: Camera) -> Sighting {
  match sight.look(terrain, line, camera.tripod) {
    :visible => Sighting { kind: :in_view, height: camera.tripod }
    :blocked(height, _) => {
      Sighting { kind: if height <= camera.reach { :in_reach } else { :hidden }, height }
    }
    // A camera at the bound clears the known ground, and then the gap decides.
    :blocked_with_gap(bound, _, _) => {
      Sighting { kind: if bound <= camera.reach { :unknown } else { :hidden }, height: none }
    }
    :unknown(_) => Sighting { kind: :unknown, height: none }
  }
}

// Sums up a run whose steps are all of one kind.
fn outlook(sightings: [Sighting], run: Run) -> Outlook {
  match sightings[run.first].kind {
    :in_view => :in_view
    :in_reach => :in_reach(greatest_height(sightings, run))
    :hidden => :hidden(easiest(sightings, run))
    :unknown => :unknown
  }
}

fn greatest_height(sightings: [Sighting], run: Run) -> i128 {
  var greatest: i128 = 0
  for step in run.first..run.last + 1 {
    height = sightings[step].height else panic("a step in reach has a height")
    greatest = max(greatest, height)
  }

  greatest
}

// The earliest step wins a tie.
fn easiest(sightings: [Sighting], run: Run) -> Easiest? {
  var found: Easiest? = none
  for step in run.first..run.last + 1 {
    height = sightings[step].height else continue
    if found is some(earlier) and earlier.height <= height { continue }
    found = Easiest { step, height }
  }

  found
}
