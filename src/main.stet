// viewpoints GRID --trail FILE --summits FILE --tripod HEIGHT [--walk SPACING [--reach HEIGHT]]
import cli
import io
import system
import ./camera { Camera }
import ./grid_file
import ./input { Mistake }
import ./places { Place, Summit }
import ./report
import ./route { Spacing }
import ./sight { Height }
import ./survey
import ./terrain { Terrain }
import ./walk
import ./walk_report

// Finds the trail points that see each summit, and the camera height needed where they don't.
data Options {
  grid: cli.File,     // rows of whole-number elevations, with ? where one is missing
  trail: cli.File,    // trail points, as lines of COLUMN ROW [NAME], counting from 0 at top left
  summits: cli.File,  // summits, in the same form, and then @ELEVATION if one was surveyed
  tripod: Height,     // the camera's height above the ground, in the elevations' unit
  walk: Spacing?,     // walk between the trail's points, on a grid whose columns are this far apart
  reach: Height?,     // on a walk, how high the camera can be lifted (default: the tripod height)
}
  where reach is none or walk is not none, "--reach needs --walk",
    (reach else tripod) >= tripod, "--reach can't be less than the tripod height"

Options is cli.Cli {
  grid as "GRID", tripod as "--tripod HEIGHT", walk as "--walk SPACING", reach as "--reach HEIGHT"
}

// What the three files hold.
data Inputs { terrain: Terrain, trail: List<Place>, summits: List<Summit> }

type BadInput { message: Text }

fn read_file<T: Owned>(file: cli.File, parse: fn(Str) -> T fails Mistake) -> T {
  text = io.read_text(file.path()) catch e { fail BadInput { message: "{e.unquoted()}" } }
  parse(text) catch mistake {
    line = if mistake.line_number is some(number) { ":{number}" } else { "" }
    fail BadInput { message: "{file.text()}{line}: {mistake.message}" }
  }
}

fn read_grid(file: cli.File) -> Terrain {
  claim if succeeds { grid_file.has_no_void_as_ground(result) }

  read_file(file, grid_file.parse)
}

fn read_trail(file: cli.File, terrain: Terrain) -> List<Place> {
  read_file(file, text => places.parse_trail(text, terrain))
}

fn read_summits(file: cli.File, terrain: Terrain) -> List<Summit> {
  read_file(file, text => places.parse_summits(text, terrain))
}

fn read_inputs(options: Options) -> Inputs {
  // Each part is from the file that was named for it, and the places were read for that grid.
  claim if succeeds {
    (last read_grid(options.grid) returned terrain and terrain == result.terrain)
      and (last read_trail(options.trail, result.terrain) returned trail and trail == result.trail)
      and (last read_summits(options.summits, result.terrain) returned summits
        and summits == result.summits)
  }

  terrain = read_grid(options.grid)
  trail = read_trail(options.trail, terrain)
  summits = read_summits(options.summits, terrain)
  Inputs { terrain, trail, summits }
}

fn report_viewpoints(inputs: Inputs, tripod: Height) -> Text {
  // The report is of every trail point in turn, for this grid, these summits and this tripod.
  claim last report.text(_, inputs.summits, tripod) returned text and text == result
  claim before report.text(viewpoints, _, _) {
    viewpoints.size == inputs.trail.size and every index, place in inputs.trail {
      viewpoints[index] == survey.viewpoint(inputs.terrain, place, inputs.summits, tripod)
    }
  }

  Inputs { terrain, trail, summits } = inputs
  viewpoints = trail.map(place => survey.viewpoint(terrain, place, summits, tripod))
  report.text(viewpoints, summits, tripod)
}

fn report_walk(inputs: Inputs, spacing: Spacing, camera: Camera) -> Text {
  // The report is of this trail's steps, and of what this camera sees from them.
  claim last walk_report.text(_, _, inputs.summits, camera) returned text and text == result
  claim before walk_report.text(steps, findings, _, _) {
    steps == route.steps(inputs.trail, spacing)
      and findings == walk.findings(inputs.terrain, steps, inputs.summits, camera)
  }

  Inputs { terrain, trail, summits } = inputs
  steps = route.steps(trail, spacing)
  findings = walk.findings(terrain, steps, summits, camera)
  walk_report.text(steps, findings, summits, camera)
}

fn make_report(options: Options) -> Text {
  // It's the report that was asked for, of the files, the spacing and the heights that were given.
  claim if succeeds {
    last read_inputs(options) returned inputs
      and if options.walk is some(spacing) {
        camera = Camera { tripod: options.tripod, given_reach: options.reach }
        last report_walk(inputs, spacing, camera) returned text and text == result
      } else {
        last report_viewpoints(inputs, options.tripod) returned text and text == result
      }
  }

  inputs = read_inputs(options)
  spacing = options.walk else return report_viewpoints(inputs, options.tripod)
  report_walk(inputs, spacing, Camera { tripod: options.tripod, given_reach: options.reach })
}

fn main() -> u8 {
  // Success means that the whole report was printed, for the options that were given.
  claim before make_report(options) { last cli.read<Options> returned given and given == options }
  claim if result == 0 {
    last make_report returned text and io.printed() == text.bytes
  }

  options = cli.read<Options>("viewpoints", reject_repeats: true) catch e { return cli.report(e) }
  text = make_report(options) catch e {
    return io.report(2, "viewpoints: {system.unquoted_line(e.message)}")
  }

  io.write_stdout(text) catch e {
    return io.report(3, "viewpoints: the output is incomplete: {e}")
  }

  0
}
