import random

fn mistake_in(text: Str) -> Text {
  _ = parse(text) catch e { return "{e.line_number else 0}: {e.message}" }
  "accepted"
}

test "a plain grid may have comments, blank lines, tabs, CR LF and a byte-order mark" {
  expect parse("\u{feff}# Hills\r\n 1\t-2 \t 3\r\n\r\n4 ? 6").rows == [[1, -2, 3], [4, none, 6]]
}

test "a lone CR ends a row" { expect parse("1 2\r3 4\r").rows == [[1, 2], [3, 4]] }

test "an ESRI header can name one more mark for a missing elevation" {
  header = "ncols 2\nnrows 2\nxllcorner 7.5\nyllcorner -4.25\ncellsize 30\nNODATA_value -999\n"
  expect parse(header + "1 -999\n-9999 4\n").rows == [[1, none], [none, 4]]
}

test "-9999 is missing, whatever the header says" {
  expect parse(each("1 -9999", "ncols 2\n1 -9999", "NODATA_value -32768\n1 -9999")).rows
    == [[1, none]]
}

test "the voids of an SRTM or USGS tile are missing, though no header says so" {
  (header, void) = (each("", "ncols 3\n"), each(-32768, -32767))
  expect parse("{header}100 {void} 100").rows == [[100, none, 100]]
}

// Land reaches from the Dead Sea's shore to Everest, with room to spare in feet or in decimeters.
type Land = Int where -9998 <= it <= 90_000
type FarBelowLand = Int where it <= -9999

test "where no mark is named, land is kept and nothing far below it is taken for ground" (
  land: Land,
  void: FarBelowLand,
) {
  header = each("", "ncols 2\nnrows 1\n")
  expect parse("{header}{land} {void}").rows == [[land, none]]
}

test "where a mark is named, it and the voids are missing, and every other number is ground" (
  mark: Int,
  land: Land,
  void: FarBelowLand,
  other: Int,
) {
  numbers = [mark, land, void, other, -9998, -9999]
  row = numbers.map(number => "{number}").join(" ")
  expected =
    numbers.map(number => if number == mark or number < -9998 { none } else { some(number) })
  expect parse("NODATA_value {mark}\n{row}").rows == [expected]
}

type ZeroCount = Int where 1 <= it <= 30

test "a mark means the same whole number with any zeros after a decimal point" (
  drawn: Int,
  zeros: ZeroCount,
) {
  // The last two would be one number if they were read as floats.
  for mark in [drawn, -9999, 0, 100, Int.max_value(), Int.max_value() - 1] {
    (plain, row) = ("NODATA_value {mark}\n", "{mark} 0 1 10 100 1000 {Int.max_value()}")
    decimal = "NODATA_value {mark}.{"0".repeat(zeros)}\n"
    expect parse(decimal + row) == parse(plain + row)
    expect parse(plain + decimal + row) == parse(plain + row)
  }
}

test "no other decimal is a mark" {
  word = each("-9999.5", "-9999.05", "-9999.50", "-9999.", ".0", "-.0", "1.0.0", "1.0e3", "1,0")
  expect mistake_in("NODATA_value {word}\n1") == "1: expected a whole number, but found \"{word}\""
}

test "only the header's mark may have a decimal point" {
  expect mistake_in(each("ncols 1.0\n1", "nrows 1.0\n1", "1.0"))
    == "1: expected a whole number, but found \"1.0\""
  expect mistake_in("NODATA_value -9999.0\n1 -9999.0")
    == "2: expected a whole number, but found \"-9999.0\""
}

test "a header can't name two marks, since one would be read as an elevation" {
  expect mistake_in("nodata_value -32768\nNODATA_value -1\n0 -32768 0")
    == "2: the mark for a missing elevation is already -32768"
  expect parse("nodata_value -1\nnodata_value -1\n0 -1").rows == [[0, none]]
}

test "a header can't give two sizes, since one wouldn't be checked" {
  expect mistake_in("nrows 3\nnrows 1\n1 2") == "2: the number of rows is already 3"
  expect mistake_in("ncols 3\nNCOLS 2\n1 2") == "2: the number of columns is already 3"
}

type HeaderKey = ncols | nrows | nodata_value
type HeaderValue = Int where 1 <= it <= 3

test "a grid is accepted just if all of its header can be true, and is then read that way" (
  header: List<(HeaderKey, HeaderValue)>,
) {
  for size in 0..=header.size {
    entries = header[..size]
    mark = entries.first_where(entry => entry.0 is :nodata_value).map(entry => entry.1)
    is_true = entries.all(((key, value)) => match key {
      :ncols => value == 3
      :nrows => value == 1
      :nodata_value => value == mark
    })

    text = entries.map(((key, value)) => "{key.name} {value}\n").join("") + "1 2 3"
    expect (mistake_in(text) == "accepted") == is_true
    if is_true {
      for column, z in parse(text).rows[0] { expect (z is none) == (column + 1 == mark) }
    }
  }
}

test "a grid that's ragged or cut short is refused" {
  expect mistake_in("1 2\n\n3") == "3: expected 2 elevations, but found 1"
  expect mistake_in("ncols 3\n1 2") == "2: expected 3 elevations, but found 2"
  expect mistake_in("nrows 3\n1 2\n3 4") == "0: expected 3 rows, but found 2"
  expect mistake_in(each("", "# Nothing\n", "ncols 2\n")) == "0: there are no elevations"
}

test "a spreadsheet's empty column or row is refused, since the ground would close over it" {
  message = "a tab leaves an empty cell, so remove it, or write ? for a missing elevation"
  expect mistake_in(each("1\t\t3\n4\t\t6", "\t2\t3\n4\t5\t", "1\t \t3")) == "1: {message}"
  expect mistake_in("1\t2\t3\n\t\t\n7\t8\t9") == "2: {message}"
}

test "tabs may pad a header or a comment, and follow the last elevation of a row or the grid" {
  expect parse("\t# Hills\nncols\t\t2\t\n1\t2\t\t\n\n3\t4\t\n\t\t\n").rows == [[1, 2], [3, 4]]
}

type SheetWidth = Int where 1 <= it <= 4
type SheetHeight = Int where 1 <= it <= 4

test "a sheet with empty cells is refused, or else every cell is read in its own place" (
  seed: u64,
  columns: SheetWidth,
  rows: SheetHeight,
) {
  var rng = random.new(seed)
  for holes_in_four in 0..4 {
    sheet = Terrain {
      rows: List.filled_by(rows, row => List.filled_by(columns, column => {
        if rng.below(4) < holes_in_four { none } else { some(row * columns + column) }
      })),
    }

    lines = sheet.rows.map(row => row.map(z => z.map(level => "{level}") else "").join("\t"))
    terrain = parse(lines.join("\n")) catch _ {
      expect sheet.rows.any(row => row.has(none))
      continue
    }

    for row in 0..rows {
      for column in 0..columns {
        expect terrain.elevation(column, row) == sheet.elevation(column, row)
      }
    }
  }
}

// Returns every file that has at most `most` of these lines, in any order.
fn all_files(lines: [Text], most: Int) -> List<List<Text>> {
  if most == 0 { return [[]] }
  shorter = all_files(lines, most - 1)
  [[]] + lines.flat_map(first => shorter.map(rest => [first] + rest))
}

test "a blank line is refused just where it could be an empty cell that moves an elevation" {
  (row, blank) = (each("7", "?", "7\t", "7 8"), each("", " ", "\u{a0}"))
  for lines in all_files([row, blank, "# Note"], 5) {
    last_row = lines.find_last_where(line => line == row) else continue
    (body, count) = (lines.join("\n"), lines.count(line => line == row))
    expect parse("nrows {count}\n{body}").rows.size == count

    for header in ["", "cellsize 30\n"] {
      if row != "7 8" and lines[..last_row].find(blank) is some(index) {
        number = header.count("\n") + index + 1
        expect mistake_in(header + body).starts_with("{number}: a blank line")
      } else {
        expect parse(header + body).rows.size == count
      }
    }
  }
}

test "a blank line before or inside a profile's header needs nrows too" {
  expect mistake_in("\nncols 1\n5").starts_with("1: a blank line")
  expect mistake_in("ncols 1\n\ncellsize 30\n5").starts_with("2: a blank line")
  expect parse("\nncols 1\n\nnrows 1\n\n5").rows == [[5]]
}

table CellFormat | before: Str | thousands: Str | after: Str {
  plain          | ""          | ""             | ""
  padded         | "  "        | ""             | " "
  space          | ""          | " "            | ""
  padded_spaces  | " "         | "  "           | " "
  no_break_space | ""          | "\u{a0}"       | ""
  narrow_space   | ""          | "\u{202f}"     | ""
  comma          | ""          | ","            | ""
  point          | ""          | "."            | ""
}

fn CellFormat.write(self, elevation: Int) -> Text {
  "{@before}{elevation.with_commas().replace(",", @thousands)}{@after}"
}

type SheetRow = List<Land?> where 2 <= it.size <= 4

test "in any format, a row with tabs is refused, or else each cell is one elevation" (
  cells: SheetRow,
) {
  for format in CellFormat.all {
    texts = cells.map(cell => cell.map(elevation => format.write(elevation)) else "?")
    terrain = parse(texts.join("\t")) catch e {
      expect e.line_number == 1
      expect texts.any(text => text != "?" and text.trim().to_int() is none)
      continue
    }

    expect terrain.rows.map(row => row.size) == [cells.size]
    for column, cell in cells { expect terrain.elevation(column, 0) == cell }
  }
}

test "a row may have tabs or spaces between its elevations, but not both" {
  gaps = [" ", "  ", "\t", " \t", "\t "]
  (a, b, c) = (gaps[each(0..gaps.size)], gaps[each(0..gaps.size)], gaps[each(0..gaps.size)])
  row = "{each("", " ")}1{a}200{b}?{c}-4{each("", " ", "\t")}"
  if a.has('\t') == b.has('\t') and b.has('\t') == c.has('\t') {
    expect parse("0 0 0 0\n{row}\n0\t0\t0\t0").rows[1] == [1, 200, none, -4]
  } else {
    expect parse("0 0 0 0\n{row}\n0\t0\t0\t0") fails Mistake { line_number: 2, .. }
  }
}

test "anything but a whole number is refused" {
  word = each("1.5", "x", "1,2", "9223372036854775808")
  expect mistake_in("1 {word}") == "1: expected a whole number, but found \"{word}\""
  expect mistake_in("nodata_value {word}\n1") == "1: expected a whole number, but found \"{word}\""
}

test "a header line can't come after a row, which it would have changed" {
  expect mistake_in("1 2\nnodata_value 2")
    == "2: expected a whole number, but found \"nodata_value\""
}
