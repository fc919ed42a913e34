import ./grid_file
import ./places
import ./terrain { Terrain }

// These are the classes LF, BK, CR and NL of Unicode's line breaking rules (UAX #14).
fn must_break(code: Int) -> Bool { code is 0x0a..=0x0d | 0x85 | 0x2028 | 0x2029 }

test "a line ends at each character that Unicode ends one at, and at no other" {
  for code in 0..=0xffff {
    character = Char.of(u32(code)) else continue
    text = "0 0 Hut{character}1 0 Cave"
    lines = checked_lines(text).map(line => "{line.number}: {line.text}")
    expected: List<Text> = if must_break(code) {
      ["1: 0 0 Hut", "2: 1 0 Cave"]
    } else {
      ["1: {text}"]
    }

    expect (code, lines) == (code, expected)
  }
}

type FileKind = grid | trail | summits

// Returns how many rows or points the file gives, or else the line at which it's refused.
fn outcome(kind: FileKind, text: Str) -> Text {
  terrain = Terrain { rows: [[1]] }
  count = match kind {
    :grid => grid_file.parse(text).rows.size
    :trail => places.parse_trail(text, terrain).size
    :summits => places.parse_summits(text, terrain).size
  } catch e {
    return "refused at {e.line_number else 0}"
  }

  "read {count}"
}

// Puts the line between two that are right in any of the files.
fn expect_not_lost(line: Str) {
  if line.is_blank() { return }
  unindented = line.trim_start()
  is_comment = unindented == "#" or unindented.starts_with("# ") or unindented.starts_with("#\t")
  for kind in FileKind.all {
    found = outcome(kind, "0 0\n{line}\n0 0\n")
    if found == "refused at 2" and not is_comment { continue }
    expect (kind, line, found) == (kind, line, if is_comment { "read 2" } else { "read 3" })
  }
}

test "in every file, a comment is skipped, and any other text is read or refused" {
  pieces = ["", " ", "\t", "\u{a0}", "#", "N/A", "?", "0 0"]
  for a in pieces {
    for b in pieces {
      for c in pieces {
        for d in pieces { expect_not_lost("{a}{b}{c}{d}") }
      }
    }
  }
}

// This goes as far as Unicode's last space.
test "no other character opens a comment, or follows its #" {
  for code in 0..=0x3000 {
    if must_break(code) { continue }
    character = Char.of(u32(code)) else continue
    expect_not_lost("{character} 0 0")
    expect_not_lost("#{character}0 0")
  }
}
