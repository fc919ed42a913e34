// What the input files have in common: line ends, comments, and how a mistake is reported.

// A mistake in a file. It has no line number if it's about the whole file.
pub data Mistake { line_number: Int? = none, message: Text }

pub data InputLine { number: Int, text: Str }

// Unicode's line ends besides LF and CR LF. Taken as part of a line, one would join two rows, or
// hide a point in a name or a comment.
const other_line_ends: List<Text> = ["\r", "\u{b}", "\u{c}", "\u{85}", "\u{2028}", "\u{2029}"]

// The lines keep their spacing, since a tab may stand for a spreadsheet's cell.
pub fn uncommented_lines(text: Str) -> List<InputLine> {
  var all_lines = text.trim_prefix("\u{feff}").lines()
  for end in other_line_ends { all_lines = all_lines.flat_map(line => line.split_text(end)) }

  var lines = List<InputLine>()
  for index, line in all_lines {
    if line.trim().starts_with("#") { continue }
    lines.push(InputLine { number: index + 1, text: line })
  }

  lines
}

pub fn InputLine.mistake(self, message: Str) -> Mistake {
  Mistake { line_number: @number, message }
}

pub fn InputLine.whole_number(self, word: Str) -> Int {
  word.to_int() else fail @mistake("expected a whole number, but found \"{word.first_bytes(40)}\"")
}
