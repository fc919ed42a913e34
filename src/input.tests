import extra/ucd/breaks

// Unicode's own tables say which characters have to end a line.
fn must_break(character: Char) -> Bool {
  breaks.line_segments("a{character}b")
    .any(segment => segment.break_kind is :mandatory and not segment.text.ends_with("b"))
}

test "a line ends at each character that Unicode ends one at, and at no other" {
  for code in 0..=0xffff {
    character = Char.of(u32(code)) else continue
    text = "0 0 Hut{character}1 0 Cave"
    lines = uncommented_lines(text).map(line => "{line.number}: {line.text}")
    expected: List<Text> = if must_break(character) {
      ["1: 0 0 Hut", "2: 1 0 Cave"]
    } else {
      ["1: {text}"]
    }

    expect (code, lines) == (code, expected)
  }
}
