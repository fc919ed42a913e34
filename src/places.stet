// Reads a list of trail points or summits: COLUMN ROW, and then an optional name, on each line.
// A summit's line may end with its surveyed elevation, as in @3012.
import printf
import unicode
import ./crossings { Line }
import ./input { InputLine, Mistake }
import ./terrain { Point, Terrain }

pub data Place { point: Point, name: Text }

// `surveyed` is none if sight lines to the summit end at the grid's elevation.
pub data Summit { place: Place, surveyed: Int? = none }

// The position is always shown, since a name may be missing or used twice.
pub fn Place.label(self) -> Text {
  position = "({@point.column}, {@point.row})"
  if @name.is_empty() { position } else { "{printf.replace_control_chars(@name)} {position}" }
}

pub fn Summit.label(self) -> Text {
  if @surveyed is some(elevation) { "{@place.label()} at {elevation}" } else { @place.label() }
}

pub fn Summit.line_from(self, start: Point) -> Line {
  Line { start, end: @place.point, end_elevation: @surveyed }
}

pub fn parse_trail(text: Str, terrain: Terrain) -> List<Place> {
  place_lines(text).map(line => parse_place(line, line.text.words().list(), terrain))
}

pub fn parse_summits(text: Str, terrain: Terrain) -> List<Summit> {
  place_lines(text).map(line => parse_summit(line, terrain))
}

fn place_lines(text: Str) -> List<InputLine> {
  lines = input.checked_lines(text).filter(line => not line.text.is_blank())
  if lines.is_empty() { fail Mistake { message: "there are no points" } }
  lines
}

fn parse_summit(line: InputLine, terrain: Terrain) -> Summit {
  text = with_plain_spaces_before_at(line.text)
  words = text.words().list()
  last = words[words.size - 1]
  number = last.strip_prefix("@") else return Summit { place: parse_place(line, words, terrain) }
  surveyed = number.to_int() else fail line.unexpected(last, "a whole number after @")
  Summit { place: parse_place(line, words[..words.size - 1], terrain), surveyed }
}

// Text from a web page may have a no-break space before an @, which looks the same as a plain one.
fn with_plain_spaces_before_at(text: Str) -> Text {
  var pieces = text.split('@').map(piece => copy piece)
  for edit piece in pieces[..pieces.size - 1] {
    (before, spaces) = unicode.split_suffix_where(piece, character => character.is_space())
    if not spaces.is_empty() { piece = "{before} " }
  }

  pieces.join("@")
}

fn parse_place(line: InputLine, words: [Str], terrain: Terrain) -> Place {
  if words.size < 2 {
    fail line.mistake("expected a column, a row and an optional name")
  }

  (column, row) = (line.whole_number(words[0]), line.whole_number(words[1]))
  point = terrain.point_at(column, row)
    else fail line.mistake("column {column}, row {row} is off the grid, where both count from 0")
  Place { point, name: words[2..].join(" ") }
}
