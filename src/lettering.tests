test "widths follow the font" {
  expect width("Will", 1000) == 944 + 3 * 222
  expect width("e\u{301}", 2000) == width("e", 2000)
  expect width("会議", 1000) == 2500
}

test "lines break at spaces, and inside a word only if they must" {
  expect wrap("00 00  00", 1000, 2502) == ["00 00", "00"]
  expect wrap("0 000000 0", 1000, 2502) == ["0", "0000", "00 0"]
  expect words_fit("00 0000", 1000, 2502) and not words_fit("00 00000", 1000, 2502)
}

test "a long text is shortened" {
  expect shorten("0000", 1000, 2224) == "0000"
  expect shorten("0000", 1000, 2223) == "00…"
  expect shorten("0000", 1000, 1500) is none
}

test "wrapping loses nothing, and keeps to the width" (text: Text, max_width: u16) {
  lines = wrap(text, 1000, max_width)
  expect lines.join("").replace(" ", "") == text.words().list().join("")
  expect lines.all(line => width(line, 1000) <= max_width or unicode.grapheme_count(line) == 1)
}
