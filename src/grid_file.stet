// Reads a grid of elevations: one row on each line, after an optional ESRI ASCII grid header.
import ./input { InputLine, Mistake }
import ./terrain { Terrain }

// Sources mark a missing elevation by a number far below any land, such as ESRI's -9999 or SRTM's
// -32768. Read as an elevation, it would be a pit that every sight line clears. A header's mark
// doesn't replace these, since a grid that's joined from two sources can hold both.
const highest_void = -9999

type Header { columns: Int? = none, rows: Int? = none, missing_mark: Int? = none }

// The limit is written out here, so that a slip in the code's own can't change it.
pub spec fn has_no_void_as_ground(terrain: Terrain) -> Bool {
  every row in terrain.rows {
    every cell in row {
      if cell is some(elevation) { elevation > -9999 }
    }
  }
}

pub fn parse(text: Str) -> Terrain {
  claim if succeeds { has_no_void_as_ground(result) }

  var header = Header {}, rows = List<List<Int?>>(), first_blank: InputLine? = none
  for line in input.uncommented_lines(text.trim_end()) {
    if rows.is_empty() and header.accept(line) { continue }
    if has_empty_cell(line.text) { fail empty_cell(line, "a tab") }
    if line.text.is_blank() {
      if first_blank is none { first_blank = line }
      continue
    }

    row = parse_row(line, header)
    if has_split_cell(line.text, row.size) {
      fail line.mistake("a space splits a cell, so remove it, or use only tabs between elevations")
    }

    columns = header.columns else rows.first()?.size else row.size
    if row.size != columns {
      fail line.mistake(
        "expected {columns.with_noun("elevation", "elevations")}, but found {row.size}"
      )
    }

    // In one column, an empty cell is a blank line, and only nrows can show that it's just spacing.
    if columns == 1 and header.rows is none and first_blank is some(blank) {
      fail empty_cell(blank, "a blank line")
    }

    rows.push(row)
  }

  if rows.is_empty() { fail Mistake { message: "there are no elevations" } }
  if header.rows is some(count) and count != rows.size {
    fail Mistake { message: "expected {count.with_noun("row", "rows")}, but found {rows.size}" }
  }

  Terrain { rows }
}

// Returns false if the line isn't part of a header.
fn Header.accept(edit self, line: InputLine) -> Bool {
  [key, value] = line.text.words().list() else return false
  match key.lower_ascii() {
    "ncols" => set_once(edit @columns, "the number of columns", line, line.whole_number(value))
    "nrows" => set_once(edit @rows, "the number of rows", line, line.whole_number(value))
    "nodata_value" => {
      mark = parse_mark(value) else fail line.unexpected(value, "a whole number")
      set_once(edit @missing_mark, "the mark for a missing elevation", line, mark)
    }
    // Moving or stretching the grid doesn't change what can be seen.
    "xllcorner" | "xllcenter" | "yllcorner" | "yllcenter" | "cellsize" | "dx" | "dy" => {}
    else => return false
  }

  true
}

// Some programs write the mark as -9999.0, even over rows of whole numbers.
fn parse_mark(word: Str) -> Int? {
  (whole, some(decimals)) = word.cut('.') else return word.to_int()
  if decimals.is_empty() or decimals.bytes.any(digit => digit != '0') { return none }
  whole.to_int()
}

// A header may repeat a value, but not change it.
fn set_once(edit field: Int?, description: Str, line: InputLine, number: Int) {
  if field is some(earlier) and earlier != number {
    fail line.mistake("{description} is already {earlier}")
  }

  field = number
}

fn Header.is_missing(self, number: Int) -> Bool {
  number <= highest_void or number == @missing_mark
}

// A spreadsheet writes nothing between its tabs for an empty cell, and skipping that would move
// the elevations after it. The same tabs may only be there for alignment, so neither is assumed.
fn has_empty_cell(row: Str) -> Bool {
  row.has('\t') and row.trim_end().split('\t').any(cell => cell.is_blank())
}

fn empty_cell(line: InputLine, cause: Str) -> Mistake {
  line.mistake("{cause} leaves an empty cell, so remove it, or write ? for a missing elevation")
}

// A spreadsheet may write 1900 as "1 900". Only the tabs between its cells can show that, so a row
// without any is taken as it stands.
fn has_split_cell(row: Str, elevation_count: Int) -> Bool {
  cell_count = row.trim().count("\t") + 1
  1 < cell_count < elevation_count
}

fn parse_row(line: InputLine, header: Header) -> List<Int?> {
  line.text.words().map(word => {
    if word == "?" { return none }
    elevation = line.whole_number(word)
    if header.is_missing(elevation) { none } else { some(elevation) }
  })
}
