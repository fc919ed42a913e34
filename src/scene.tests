// A drawn grid, trail and summits, for the tests that compare a whole report with a slow model. It
// writes their files and labels by itself, and shares no code with the program.
import random
import ./command { Files }
import ./model { Pair, Side }

// A point of the trail, a step of a walk, or where a summit stands.
pub data Place { at: Pair, name: Text }

pub data Summit { place: Place, surveyed: Int? }
pub data Scene { rows: List<List<Int?>>, trail: List<Place>, summits: List<Summit> }

// A label is what a report prints, and a line is what a file holds.
pub fn Place.label(self) -> Text { "{@name} ({@at.0}, {@at.1})".trim() }
fn Place.line(self) -> Text { "{@at.0} {@at.1} {@name}" }

pub fn Summit.label(self) -> Text {
  @place.label() + (@surveyed.map(level => " at {level}") else "")
}

fn Summit.line(self) -> Text {
  @place.line() + (@surveyed.map(level => " @{level}") else "")
}

pub fn random_scene(
  seed: u64,
  columns: Side,
  rows: Side,
  has_gaps: Bool,
  longest_trail: Int,
) -> Scene {
  var rng = random.new(seed)
  trail = random_places(edit rng, longest_trail, columns, rows)
  tops = random_places(edit rng, 4, columns, rows)
  Scene {
    rows: model.random_terrain(seed, columns, rows, has_gaps).rows,
    trail,
    summits: tops.map(place => Summit { place, surveyed: random_surveyed(edit rng) }),
  }
}

// There are few names and positions, so that both are often repeated.
fn random_places(edit rng: random.Rng, most: Int, columns: Side, rows: Side) -> List<Place> {
  names = ["", "Hut", "Old mill"]
  List.filled_by(1 + rng.below(most), _ => Place {
    at: (rng.below(columns), rng.below(rows)),
    name: names[rng.below(names.size)],
  })
}

// Half of all summits have one. It may be below, at or above a random terrain's ground.
fn random_surveyed(edit rng: random.Rng) -> Int? {
  if rng.below(2) == 0 { none } else { rng.below(9) - 2 }
}

pub table FileForm | header_mark: Int? | missing_mark: Str | line_end: Str {
  plain            | none              | "?"               | "\n"
  default_mark     | none              | "-9999"           | "\r\n"
  esri             | -32768            | "-32768"          | "\n"
  old_mac          | 99                | "99"              | "\r"
  joined           | -999              | "-32768"          | "\n"
}

pub fn Scene.files(self, form: FileForm) -> Files {
  Files {
    grid: @grid_lines(form).join(form.line_end),
    trail: @trail.map(place => place.line()).join(form.line_end),
    summits: @summits.map(summit => summit.line()).join(form.line_end),
  }
}

fn Scene.grid_lines(self, form: FileForm) -> List<Text> {
  var lines = List<Text>()
  if form.header_mark is some(mark) {
    lines = ["ncols {@rows[0].size}", "nrows {@rows.size}", "NODATA_value {mark}"]
  }

  for row in @rows {
    lines.push(
      row.map(z => if z is some(level) { "{level}" } else { "{form.missing_mark}" }).join(" ")
    )
  }

  lines
}
