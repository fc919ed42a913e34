// viewpoints GRID --trail FILE --summits FILE --tripod HEIGHT
import cli
import io
import system
import ./grid_file
import ./input { Mistake }
import ./places
import ./report
import ./sight { Height }
import ./survey

// Finds the trail points that see each summit, and the camera height needed where they don't.
data Options {
  grid: cli.File,     // rows of whole-number elevations, with ? where one is missing
  trail: cli.File,    // trail points, as lines of COLUMN ROW [NAME], counting from 0 at top left
  summits: cli.File,  // summits, in the same form
  tripod: Height,     // the camera's height above the ground, in the elevations' unit
}

Options is cli.Cli { grid as "GRID", tripod as "--tripod HEIGHT" }

type BadInput { message: Text }

fn read_file<T: Owned>(file: cli.File, parse: fn(Str) -> T fails Mistake) -> T {
  text = io.read_text(file.path()) catch e { fail BadInput { message: "{e.unquoted()}" } }
  parse(text) catch mistake {
    line = if mistake.line_number is some(number) { ":{number}" } else { "" }
    fail BadInput { message: "{file.text()}{line}: {mistake.message}" }
  }
}

fn make_report(options: Options) -> Text {
  terrain = read_file(options.grid, grid_file.parse)
  trail = read_file(options.trail, text => places.parse(text, terrain))
  summits = read_file(options.summits, text => places.parse(text, terrain))

  viewpoints = trail.map(place => survey.viewpoint(terrain, place, summits, options.tripod))
  report.text(viewpoints, summits, options.tripod)
}

fn main() -> u8 {
  options = cli.read<Options>("viewpoints") catch e { return cli.report(e) }
  text = make_report(options) catch e {
    return io.report(2, "viewpoints: {system.unquoted_line(e.message)}")
  }

  io.write_stdout(text) catch e {
    return io.report(3, "viewpoints: the output is incomplete: {e}")
  }

  0
}
