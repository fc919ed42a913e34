// These are the classes LF, BK, CR and NL of Unicode's line breaking rules (UAX #14).
fn must_break(code: Int) -> Bool { code is 0x0a..=0x0d | 0x85 | 0x2028 | 0x2029 }

test "a line ends at each character that Unicode ends one at, and at no other" {
  for code in 0..=0xffff {
    character = Char.of(u32(code)) else continue
    text = "0 0 Hut{character}1 0 Cave"
    lines = uncommented_lines(text).map(line => "{line.number}: {line.text}")
    expected: List<Text> = if must_break(code) {
      ["1: 0 0 Hut", "2: 1 0 Cave"]
    } else {
      ["1: {text}"]
    }

    expect (code, lines) == (code, expected)
  }
}
