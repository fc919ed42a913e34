// Reads a list of trail points or summits: COLUMN ROW, and then an optional name, on each line.
import printf
import ./input { InputLine, Mistake }
import ./terrain { Point, Terrain }

pub data Place { point: Point, name: Text }

// The position is always shown, since a name may be missing or used twice.
pub fn Place.label(self) -> Text {
  position = "({@point.column}, {@point.row})"
  if @name.is_empty() { position } else { "{printf.replace_control_chars(@name)} {position}" }
}

pub fn parse(text: Str, terrain: Terrain) -> List<Place> {
  lines = input.uncommented_lines(text).filter(line => not line.text.is_blank())
  places = lines.map(line => parse_place(line, terrain))
  if places.is_empty() { fail Mistake { message: "there are no points" } }
  places
}

fn parse_place(line: InputLine, terrain: Terrain) -> Place {
  words = line.text.words().list()
  if words.size < 2 {
    fail line.mistake("expected a column, a row and an optional name")
  }

  (column, row) = (line.whole_number(words[0]), line.whole_number(words[1]))
  point = terrain.point_at(column, row)
    else fail line.mistake("column {column}, row {row} is off the grid, where both count from 0")
  Place { point, name: words[2..].join(" ") }
}
