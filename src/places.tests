fn read(text: Str) -> List<Place> { parse(text, Terrain { rows: [[1, 2, 3], [4, none, 6]] }) }

fn mistake_in(text: Str) -> Text {
  _ = read(text) catch e { return "{e.line_number else 0}: {e.message}" }
  "accepted"
}

test "a place has a column, a row and perhaps a name" {
  expect read("# Trail\n2 0  Großer\tSee #2\n\n1 1\n").map(place => place.label())
    == ["Großer See #2 (2, 0)", "(1, 1)"]
}

test "a lone CR ends a line, so no point is lost in the name before it" {
  expect read("# Trail\r0 0 Hut\r2 0 Cave\r").map(place => place.label())
    == ["Hut (0, 0)", "Cave (2, 0)"]
  expect mistake_in("0 0\r\r1 0\r\n2 0\n1") == "5: expected a column, a row and an optional name"
}

test "an editor's soft line break ends a line, so no point is lost in a name or a comment" {
  end = each("\u{2028}", "\u{b}")
  expect read("# Trail{end}0 0 Hut\n1 0 Mill{end}2 0 Cave").map(place => place.label())
    == ["Hut (0, 0)", "Mill (1, 0)", "Cave (2, 0)"]
}

test "a name can't control the terminal" {
  expect read("0 0 a\u{1b}[2J")[0].label() == "a\u{fffd}[2J (0, 0)"
}

test "a place has to be on the grid" {
  (column, row) = each((3, 0), (0, 2), (-1, 0), (0, -1), (Int.max_value(), Int.min_value()))
  expect mistake_in("0 0\n{column} {row}")
    == "2: column {column}, row {row} is off the grid, where both count from 0"
}

test "a line that isn't a place is refused, and so is an empty list" {
  expect mistake_in("1") == "1: expected a column, a row and an optional name"
  expect mistake_in("1 0.5") == "1: expected a whole number, but found \"0.5\""
  expect mistake_in("# Nothing") == "0: there are no points"
}
