const grid = Terrain { rows: [[1, 2, 3], [4, none, 6]] }

fn read(text: Str) -> List<Place> { parse_trail(text, grid) }

fn mistake_in(text: Str) -> Text {
  _ = read(text) catch e { return "{e.line_number else 0}: {e.message}" }
  "accepted"
}

test "a place has a column, a row and perhaps a name" {
  expect read("# Trail\n2 0  Großer\tSee #2\n\n1 1\n").map(place => place.label())
    == ["Großer See #2 (2, 0)", "(1, 1)"]
}

test "a lone CR ends a line, so no point is lost in the name before it" {
  expect read("# Trail\r0 0 Hut\r2 0 Cave\r").map(place => place.label())
    == ["Hut (0, 0)", "Cave (2, 0)"]
  expect mistake_in("0 0\r\r1 0\r\n2 0\n1") == "5: expected a column, a row and an optional name"
}

test "an editor's soft line break ends a line, so no point is lost in a name or a comment" {
  end = each("\u{2028}", "\u{b}")
  expect read("# Trail{end}0 0 Hut\n1 0 Mill{end}2 0 Cave").map(place => place.label())
    == ["Hut (0, 0)", "Mill (1, 0)", "Cave (2, 0)"]
}

test "a name can't control the terminal" {
  expect read("0 0 a\u{1b}[2J")[0].label() == "a\u{fffd}[2J (0, 0)"
}

test "a place has to be on the grid" {
  (column, row) = each((3, 0), (0, 2), (-1, 0), (0, -1), (Int.max_value(), Int.min_value()))
  expect mistake_in("0 0\n{column} {row}")
    == "2: column {column}, row {row} is off the grid, where both count from 0"
}

test "a line that isn't a place is refused, and so is an empty list" {
  expect mistake_in("1") == "1: expected a column, a row and an optional name"
  expect mistake_in("1 0.5") == "1: expected a whole number, but found \"0.5\""
  expect mistake_in("# Nothing") == "0: there are no points"
}

// Returns the label of the summit on this line, or else the mistake.
fn summit_on(line: Str) -> Text {
  summits = parse_summits(line, grid) catch e { return "{e.line_number else 0}: {e.message}" }
  summits[0].label()
}

test "a summit's last word may be its elevation, which isn't part of its name" {
  expect summit_on("2 1 Great Horn @3012") == "Great Horn (2, 1) at 3012"
  expect summit_on("2 1\t@-9999 \t") == "(2, 1) at -9999"
  expect summit_on("2 1 @+050") == "(2, 1) at 50"
  expect summit_on("2 1 @0") == "(2, 1) at 0"
}

test "any other @ is part of a name" {
  expect summit_on("2 1 @5 @x @7") == "@5 @x (2, 1) at 7"
  expect summit_on("2 1 Horn@5") == "Horn@5 (2, 1)"
  expect summit_on("2 1 Horn @ 5") == "Horn @ 5 (2, 1)"
  expect read("0 0 @5\n0 0 Camp @dusk").map(place => place.name) == ["@5", "Camp @dusk"]
}

test "a last word that begins with @ has to be a whole number" {
  word = each("@", "@-", "@@5", "@5.0", "@5m", "@3,012", "@1e3", "@?", "@9223372036854775808")
  expect summit_on("# Summits\n0 0\n2 1 Horn {word}")
    == "3: expected a whole number after @, but found \"{word}\""
}

// These are the tab and Unicode's category Zs. Its other white space ends a line.
fn is_space_code(code: Int) -> Bool {
  code is 0x09 | 0x20 | 0xa0 | 0x1680 | 0x2000..=0x200a | 0x202f | 0x205f | 0x3000
}

fn all_spaces() -> List<Char> {
  var spaces = List<Char>()
  for code in 0..=0x3000 {
    if is_space_code(code) and Char.of(u32(code)) is some(space) { spaces.push(space) }
  }

  spaces
}

// Each _ stands for a run of spaces.
test "the kind of space before any @ never changes a summit, or the mistake in it" {
  line =
    each("2 1_@7", "2 1 Horn_@7", "2 1 A_@b_@7", "2 1_@5 m", "2 1_@7.5", "2 1 A_@", "2_@7", "_@7")
  expected = summit_on(line.replace("_", " "))
  spaces = all_spaces()
  for a in spaces {
    expect summit_on(line.replace("_", "{a}")) == expected
    for b in spaces { expect summit_on(line.replace("_", "{a}{b}{a}")) == expected }
  }
}

test "a name keeps any other Unicode space, and a number can't have one" {
  for space in all_spaces().filter(each_space => Int(each_space) > 0x7f) {
    expect summit_on("2 1 A{space}B{space}@7") == "A{space}B (2, 1) at 7"
    expect summit_on("2 1 {space}A@{space}7{space}") == "{space}A@{space}7{space} (2, 1)"
    expect read("0 0 Camp{space}@7")[0].name == "Camp{space}@7"
    for word in ["@1{space}250", "@{space}7", "@7{space}"] {
      expect summit_on("2 1 {word}") == "1: expected a whole number after @, but found \"{word}\""
    }
  }
}

test "nothing but a space sets off an @ from a name" {
  for code in 0x21..=0xffff {
    if is_space_code(code) or code is 0x85 | 0x2028 | 0x2029 { continue }
    character = Char.of(u32(code)) else continue
    summit = parse_summits("2 1 A{character}@7", grid)[0]
    expect summit.place.name == "A{character}@7" and summit.surveyed is none
  }
}

test "an elevation doesn't stand in for a column or a row" {
  expect summit_on(each("@5", "1 @5")) == "1: expected a column, a row and an optional name"
  expect summit_on("3 0 @5") == "1: column 3, row 0 is off the grid, where both count from 0"
  expect summit_on("# Nothing @5") == "0: there are no points"
}
