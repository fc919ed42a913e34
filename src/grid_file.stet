// Reads a grid of elevations: one row on each line, after an optional ESRI ASCII grid header.
import ./input { InputLine, Mistake }
import ./terrain { Terrain }

// Sources mark a missing elevation by a number far below any land, such as ESRI's -9999 or SRTM's
// -32768. Read as an elevation, it would be a pit that every sight line clears. A header's mark
// doesn't replace these, since a grid that's joined from two sources can hold both.
const highest_void = -9999

type Header { columns: Int? = none, rows: Int? = none, missing_mark: Int? = none }

// The part of a grid that has been read so far.
type Draft {
  header: Header = Header {},
  rows: List<List<Int?>> = [],
  first_blank: InputLine? = none,
}

// The limit is written out here, so that a slip in the code's own can't change it.
pub spec fn has_no_void_as_ground(terrain: Terrain) -> Bool {
  every row in terrain.rows {
    every cell in row {
      if cell is some(elevation) { elevation > -9999 }
    }
  }
}

pub fn parse(text: Str) -> Terrain {
  claim if succeeds { has_no_void_as_ground(result) }

  // Empty cells after the grid's last elevation can't move one. Without the trim, a line of only
  // tabs that a spreadsheet leaves there would be refused.
  lines = input.checked_lines(text.trim_end())

  var draft = Draft {}
  for line in lines {
    if draft.rows.is_empty() and draft.header.accept(line) { continue }
    if line.text.is_blank() { draft.add_blank(line) } else { draft.add_row(line) }
  }

  draft.check_height()
  Terrain { rows: take draft.rows }
}

fn Draft.add_blank(edit self, line: InputLine) {
  from line

  if line.text.has('\t') { fail empty_cell(line, "a tab") }
  if @first_blank is none { @first_blank = line }
}

fn Draft.add_row(edit self, line: InputLine) {
  row = parse_row(line, @header)
  @check_width(line, row.size)

  // In one column, an empty cell is a blank line, and only nrows can show that it's just spacing.
  if row.size == 1 and @header.rows is none and @first_blank is some(blank) {
    fail empty_cell(blank, "a blank line")
  }

  @rows.push(row)
}

fn Draft.check_width(self, line: InputLine, width: Int) {
  columns = @header.columns else @rows.first()?.size else width
  if width != columns {
    fail line.mistake("expected {columns.with_noun("elevation", "elevations")}, but found {width}")
  }
}

fn Draft.check_height(self) {
  if @rows.is_empty() { fail Mistake { message: "there are no elevations" } }
  if @header.rows is some(count) and count != @rows.size {
    fail Mistake { message: "expected {count.with_noun("row", "rows")}, but found {@rows.size}" }
  }
}

fn parse_row(line: InputLine, header: Header) -> List<Int?> {
  cell_count = count_filled_cells(line)
  row = line.text.words().map(word => {
    if word == "?" { return none }
    elevation = line.whole_number(word)
    if header.is_missing(elevation) { none } else { some(elevation) }
  })

  // A spreadsheet may write 1900 as "1 900". No cell is empty, so more elevations than cells means
  // that one has been split. Only tabs can show that, so a row of one cell is taken as it stands.
  if 1 < cell_count < row.size {
    fail line.mistake("a space splits a cell, so remove it, or use only tabs between elevations")
  }

  row
}

// Counts the cells that tabs divide a row into, up to its last elevation, and refuses an empty one.
// A spreadsheet writes nothing between its tabs for an empty cell, and skipping that would move
// the elevations after it. The same tabs may only be there for alignment, so neither is assumed.
fn count_filled_cells(line: InputLine) -> Int {
  if not line.text.has('\t') { return 1 }

  var count = 0
  for cell in line.text.trim_end().split('\t') {
    if cell.is_blank() { fail empty_cell(line, "a tab") }
    count += 1
  }

  count
}

fn empty_cell(line: InputLine, cause: Str) -> Mistake {
  line.mistake("{cause} leaves an empty cell, so remove it, or write ? for a missing elevation")
}

// Returns false if the line isn't part of a header.
fn Header.accept(edit self, line: InputLine) -> Bool {
  [key, value] = line.text.words().list() else return false
  match key.lower_ascii() {
    "ncols" => set_once(edit @columns, "the number of columns", line, line.whole_number(value))
    "nrows" => set_once(edit @rows, "the number of rows", line, line.whole_number(value))
    "nodata_value" => {
      mark = parse_mark(value) else fail line.unexpected(value, "a whole number")
      set_once(edit @missing_mark, "the mark for a missing elevation", line, mark)
    }
    // Moving or stretching the grid doesn't change what can be seen.
    "xllcorner" | "xllcenter" | "yllcorner" | "yllcenter" | "cellsize" | "dx" | "dy" => {}
    else => return false
  }

  true
}

// Some programs write the mark as -9999.0, even over rows of whole numbers.
fn parse_mark(word: Str) -> Int? {
  (whole, some(decimals)) = word.cut('.') else return word.to_int()
  if decimals.is_empty() or decimals.bytes.any(digit => digit != '0') { return none }
  whole.to_int()
}

// A header may repeat a value, but not change it.
fn set_once(edit field: Int?, description: Str, line: InputLine, number: Int) {
  if field is some(earlier) and earlier != number {
    fail line.mistake("{description} is already {earlier}")
  }

  field = number
}

fn Header.is_missing(self, number: Int) -> Bool {
  number <= highest_void or number == @missing_mark
}
