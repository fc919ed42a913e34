// Looks at a summit from every step of a walk, and divides the walk into stretches by what's seen.
import ./camera { Camera }
import ./crossings { Line }
import ./places { Summit }
import ./route { Step }
import ./runs { Run }
import ./sight
import ./terrain { Terrain }
import ./visibility { is_buried, is_in_view, is_obstructed, line_to }

type Kind = in_view | in_reach | hidden | buried | unknown

// What one step sees. If it's blocked, `height` is the smallest that works, where one is known.
data Sighting { kind: Kind, height: i128? }

// A step, by its position in the walk, and the smallest camera height that works there.
pub data Easiest { step: Size, height: i128 }

spec fn Easiest.is_no_harder_than(self, step: Int, height: Int) -> Bool {
  @height < height or (@height == height and @step <= step)
}

pub type Outlook = in_view | in_reach(height: i128) | hidden(easiest: Easiest?) | buried | unknown

pub data Stretch { run: Run, outlook: Outlook }

// What the walk sees of one summit.
pub data View { stretches: List<Stretch>, visible_by_step: List<Bool> }

spec fn sight_line(step: Step, summit: Summit) -> Line { line_to(summit, step.place.point) }

spec fn kind_of(terrain: Terrain, line: Line, camera: Camera) -> Kind {
  if is_in_view(terrain, line, camera.tripod) { return :in_view }
  if is_in_view(terrain, line, camera.reach()) { return :in_reach }
  if is_buried(terrain, line) { return :buried }
  if is_obstructed(terrain, line, camera.reach()) { :hidden } else { :unknown }
}

spec fn Outlook.kind(self) -> Kind {
  match self {
    :in_view => :in_view
    :in_reach(_) => :in_reach
    :hidden(_) => :hidden
    :buried => :buried
    :unknown => :unknown
  }
}

pub fn view(terrain: Terrain, steps: [Step], summit: Summit, camera: Camera) -> View {
  // Every step is in exactly one stretch, and the stretches are in walking order.
  claim every at in 0..steps.size { result.stretches.count(stretch => stretch.run.has(at)) == 1 }
  claim every stretch in result.stretches { stretch.run.last < steps.size }
  claim every index in 1..result.stretches.size {
    result.stretches[index].run.first == result.stretches[index - 1].run.last + 1
  }

  // A stretch is of the same kind as each of its steps, and of another than the stretch before.
  claim every stretch in result.stretches {
    every at in stretch.run.first..stretch.run.last + 1 {
      stretch.outlook.kind() == kind_of(terrain, sight_line(steps[at], summit), camera)
    }
  }

  claim every index in 1..result.stretches.size {
    result.stretches[index].outlook.kind() != result.stretches[index - 1].outlook.kind()
  }

  // I'm told that the summit is in view just where it is.
  claim every stretch in result.stretches {
    every at in stretch.run.first..stretch.run.last + 1 {
      (stretch.outlook is :in_view)
        == is_in_view(terrain, sight_line(steps[at], summit), camera.tripod)
    }
  }

  // A height in reach is within the reach, and is the smallest that works at all of its steps.
  claim every stretch in result.stretches {
    if stretch.outlook is :in_reach(given) {
      camera.tripod < given <= camera.reach() and every height: i128 {
        if height >= 0 {
          (height >= given) == every at in stretch.run.first..stretch.run.last + 1 {
            is_in_view(terrain, sight_line(steps[at], summit), height)
          }
        }
      }
    }
  }

  // The easiest step is in its stretch, and its height works there.
  claim every stretch in result.stretches {
    if stretch.outlook is :hidden(some(easiest)) {
      stretch.run.has(easiest.step)
        and easiest.height > camera.reach()
        and is_in_view(terrain, sight_line(steps[easiest.step], summit), easiest.height)
    }
  }

  // If any height works in a hidden stretch, there's an easiest step, which is lower or no later.
  claim every stretch in result.stretches {
    every at in stretch.run.first..stretch.run.last + 1 {
      every height: i128 {
        if stretch.outlook is :hidden(found)
            and height >= 0
            and is_in_view(terrain, sight_line(steps[at], summit), height) {
          found is some(easiest) and easiest.is_no_harder_than(at, height)
        }
      }
    }
  }

  claim result.visible_by_step.size == steps.size
  claim every at, step in steps {
    result.visible_by_step[at] == is_in_view(terrain, sight_line(step, summit), camera.tripod)
  }

  sightings = steps.map(step => sighting_along(terrain, summit.line_from(step.place.point), camera))
  kinds = sightings.map(sighting => sighting.kind)
  View {
    stretches: runs.split(kinds).map(run => Stretch { run, outlook: outlook(sightings, run) }),
    visible_by_step: kinds.map(kind => kind == :in_view),
  }
}

fn sighting_along(terrain: Terrain, line: Line, camera: Camera) -> Sighting {
  claim result.kind == kind_of(terrain, line, camera)
  claim if result.kind == :in_reach {
    result.height is some(least) and camera.tripod < least <= camera.reach()
  }

  claim if result.kind == :hidden and result.height is some(least) { least > camera.reach() }
  claim every height: i128 {
    if height >= 0 and result.kind != :in_view {
      is_in_view(terrain, line, height) == (result.height is some(least) and height >= least)
    }
  }

  match sight.look(terrain, line, camera.tripod) {
    :visible => Sighting { kind: :in_view, height: none }
    :blocked(height, _) => {
      Sighting { kind: if height <= camera.reach() { :in_reach } else { :hidden }, height }
    }
    // A camera at the bound clears the known ground, and then the gap decides.
    :blocked_with_gap(bound, _, _) => {
      Sighting { kind: if bound <= camera.reach() { :unknown } else { :hidden }, height: none }
    }
    :buried(_) => Sighting { kind: :buried, height: none }
    :unknown(_) => Sighting { kind: :unknown, height: none }
  }
}

// Sums up a run whose steps are all of one kind.
fn outlook(sightings: [Sighting], run: Run) -> Outlook {
  match sightings[run.first].kind {
    :in_view => :in_view
    :in_reach => :in_reach(greatest_height(sightings, run))
    :hidden => :hidden(easiest(sightings, run))
    :buried => :buried
    :unknown => :unknown
  }
}

fn greatest_height(sightings: [Sighting], run: Run) -> i128 {
  claim every step in run.first..run.last + 1 {
    sightings[step].height is some(height) and height <= result
  }

  claim result == 0 or any step in run.first..run.last + 1 { sightings[step].height == result }

  var greatest: i128 = 0
  for step in run.first..run.last + 1 {
    height = sightings[step].height else panic("a step in reach has a height")
    greatest = max(greatest, height)
  }

  greatest
}

// The earliest step wins a tie.
fn easiest(sightings: [Sighting], run: Run) -> Easiest? {
  claim if result is some(chosen) {
    run.has(chosen.step) and sightings[chosen.step].height == chosen.height
  }

  claim every step in run.first..run.last + 1 {
    if sightings[step].height is some(height) {
      result is some(chosen) and chosen.is_no_harder_than(step, height)
    }
  }

  var found: Easiest? = none
  for step in run.first..run.last + 1 {
    height = sightings[step].height else continue
    if found is some(earlier) and earlier.height <= height { continue }
    found = Easiest { step, height }
  }

  found
}
