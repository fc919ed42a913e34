// viewpoints GRID --trail FILE --summits FILE --tripod HEIGHT [--walk SPACING [--reach HEIGHT]]
import cli
import io
import system
import ./camera { Camera }
import ./grid_file
import ./input { Mistake }
import ./places { Place, Summit }
import ./report
import ./route { Spacing }
import ./sight { Height }
import ./survey
import ./terrain { Terrain }
import ./walk
import ./walk_report

// Finds the trail points that see each summit, and the camera height needed where they don't.
data Options {
  grid: cli.File,     // rows of whole-number elevations, with ? where one is missing
  trail: cli.File,    // trail points, as lines of COLUMN ROW [NAME], counting from 0 at top left
  summits: cli.File,  // summits, in the same form, and then @ELEVATION if one was surveyed
  tripod: Height,     // the camera's height above the ground, in the elevations' unit
  walk: Spacing?,     // walk between the trail's points, on a grid whose columns are this far apart
  reach: Height?,     // on a walk, how high the camera can be lifted (default: the tripod height)
}
  where reach is none or walk is not none, "--reach needs --walk",
    (reach else tripod) >= tripod, "--reach can't be less than the tripod height"

Options is cli.Cli {
  grid as "GRID", tripod as "--tripod HEIGHT", walk as "--walk SPACING", reach as "--reach HEIGHT"
}

type BadInput { message: Text }

fn read_file<T: Owned>(file: cli.File, parse: fn(Str) -> T fails Mistake) -> T {
  text = io.read_text(file.path()) catch e { fail BadInput { message: "{e.unquoted()}" } }
  parse(text) catch mistake {
    line = if mistake.line_number is some(number) { ":{number}" } else { "" }
    fail BadInput { message: "{file.text()}{line}: {mistake.message}" }
  }
}

fn read_grid(file: cli.File) -> Terrain {
  claim if succeeds { grid_file.has_no_void_as_ground(result) }

  read_file(file, grid_file.parse)
}

fn read_trail(file: cli.File, terrain: Terrain) -> List<Place> {
  read_file(file, text => places.parse_trail(text, terrain))
}

fn read_summits(file: cli.File, terrain: Terrain) -> List<Summit> {
  read_file(file, text => places.parse_summits(text, terrain))
}

fn make_report(options: Options) -> Text {
  // The report is of every trail point in turn, for the grid, summits and tripod that were given.
  claim before report.text(viewpoints, summits, tripod) {
    tripod == options.tripod
      and (any read_summits(file, _) returned read { file == options.summits and read == summits })
      and any read_trail(file, terrain) returned trail {
        file == options.trail and viewpoints.size == trail.size and every index, place in trail {
          viewpoints[index] == survey.viewpoint(terrain, place, summits, tripod)
        }
      }
  }

  // A walk's report is of that trail's steps, for the spacing and the reach that were given too.
  claim before walk_report.text(steps, findings, summits, camera) {
    camera.tripod == options.tripod
      and camera.given_reach == options.reach
      and (any read_summits(file, _) returned read { file == options.summits and read == summits })
      and any read_trail(file, terrain) returned trail {
        file == options.trail
          and options.walk is some(spacing)
          and steps == route.steps(trail, spacing)
          and findings == walk.findings(terrain, steps, summits, camera)
      }
  }

  claim before read_trail(_, terrain) {
    any read_grid(file) returned read { file == options.grid and read == terrain }
  }

  claim before read_summits(_, terrain) {
    any read_grid(file) returned read { file == options.grid and read == terrain }
  }

  claim if succeeds {
    if options.walk is none {
      last report.text returned text and text == result
    } else {
      last walk_report.text returned text and text == result
    }
  }

  terrain = read_grid(options.grid)
  trail = read_trail(options.trail, terrain)
  summits = read_summits(options.summits, terrain)

  if options.walk is some(spacing) {
    steps = route.steps(trail, spacing)
    camera = Camera { tripod: options.tripod, given_reach: options.reach }
    findings = walk.findings(terrain, steps, summits, camera)
    return walk_report.text(steps, findings, summits, camera)
  }

  viewpoints = trail.map(place => survey.viewpoint(terrain, place, summits, options.tripod))
  report.text(viewpoints, summits, options.tripod)
}

fn main() -> u8 {
  // Success means that the whole report was printed, for the options that were given.
  claim before make_report(options) { last cli.read<Options> returned given and given == options }
  claim if result == 0 {
    last make_report returned text and io.printed() == text.bytes
  }

  options = cli.read<Options>("viewpoints", reject_repeats: true) catch e { return cli.report(e) }
  text = make_report(options) catch e {
    return io.report(2, "viewpoints: {system.unquoted_line(e.message)}")
  }

  io.write_stdout(text) catch e {
    return io.report(3, "viewpoints: the output is incomplete: {e}")
  }

  0
}
