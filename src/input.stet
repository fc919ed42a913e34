// What the input files have in common: line ends, comments, and how a mistake is reported.

// A mistake in a file. It has no line number if it's about the whole file.
pub data Mistake { line_number: Int? = none, message: Text }

pub data InputLine { number: Int, text: Str }

// Unicode's line ends besides LF and CR LF. Taken as part of a line, one would join two rows, or
// hide a point in a name or a comment.
const other_line_ends: List<Text> = ["\r", "\u{b}", "\u{c}", "\u{85}", "\u{2028}", "\u{2029}"]

// Returns the lines that aren't comments, and refuses the file if one of them begins with #. They
// keep their spacing, since a tab may stand for a spreadsheet's cell.
pub fn checked_lines(text: Str) -> List<InputLine> {
  var all_lines = text.trim_prefix("\u{feff}").lines()
  for end in other_line_ends { all_lines = all_lines.flat_map(line => line.split_text(end)) }

  var lines = List<InputLine>()
  for index, line_text in all_lines {
    line = InputLine { number: index + 1, text: line_text }

    // A comment's # stands alone, since a spreadsheet writes its errors as #N/A, #REF! or ####.
    first_word = line.text.words().first() else ""
    if first_word == "#" { continue }
    if first_word.starts_with("#") {
      fail line.unexpected(first_word, "a whole number, or # and a space to begin a comment")
    }

    lines.push(line)
  }

  lines
}

pub fn InputLine.mistake(self, message: Str) -> Mistake {
  Mistake { line_number: @number, message }
}

pub fn InputLine.unexpected(self, word: Str, expected: Str) -> Mistake {
  @mistake("expected {expected}, but found \"{word.first_bytes(40)}\"")
}

pub fn InputLine.whole_number(self, word: Str) -> Int {
  word.to_int() else fail @unexpected(word, "a whole number")
}
