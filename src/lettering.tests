test "widths follow the font" {
  expect width("Will", 1000) == 944 + 3 * 222
  expect width("e\u{301}", 2000) == width("e", 2000)
  expect width("会議", 1000) == 2500
}

// Read from Liberation Sans: all that it has beyond ASCII that's wider than 700 thousandths of its
// size. Each row begins with the width of its widest character.
const wide_in_the_font: List<(Int, Text)> = [
  (719, "ψЄЏИЙПЭы∑∞∩─┌┐└┘├┤┬┴┼═║╒╓╔╕╖╗╘╙╚╛╜╝╞╟╠╡╢╣╤╥╦╧╨╩╪╫╬▀▄█▌▐░▒"),
  (722, "ÇÐÑÙÚÛÜĆĈĊČĎĐĤĦŃŅŇŔŖŘŨŪŬŮŰŲŵΗΝΠЍНСЯẁẃẅ"),
  (750, "©®ĲŊΩЦю▓♀♂♫♬"),
  (784, "ÒÓÔÕÖØĜĞĠĢŌŎŐǾΈΌΏΘΟωώОФѲΩ"),
  (835, "¼½¾ΜΦΨМЪфшщњ⅛⅜⅝⅞∏"),
  (944, "æœŴǽΉΎЂЋЖШЩЫљẀẂẄ℅☼"),
  (1000, "ÆŒǼ—―…‰™←→↔∟▬▲►▼◄"),
  (1094, "ЉЊЮ₧№☺☻"),
]

test "no character of the font is wider than it's measured" {
  for (widest, row) in wide_in_the_font {
    expect row.char_list().filter(c => width("{c}", 1000) < widest) == []
  }

  // These scripts have the rest of its letters.
  letters = chars_with("Latin") + chars_with("Greek") + chars_with("Cyrillic")
  expect letters.filter(c => c > '~' and unicode.is_letter(c) and width("{c}", 1000) < 700) == []
}

// The same for the Armenian and Georgian of DejaVu Sans, which a browser falls back on.
const wide_in_dejavu: List<(Int, Text)> = [
  (772, "ԱԲԳԴԵԶԸԺԿՀՁՂՃՅՆՇՈՉՋՍՎՏՑՔթႡႥႦႵႿჅ"),
  (828, "ՄՊՌՓՕՖֆևႮႺდთორფღჶⴏⴕ"),
  (922, "ԹԽԾႠႣႧႪႫႭႰႳႴႻჀⴅⴜⴠⴥ"),
  (980, "ախպտփⴇⴊⴍⴐⴓⴔ"),
  (1065, "ლ"),
  (1202, "ﬓﬔﬕﬖ"),
  (1530, "ﬗ"),
]

test "nothing in Armenian or Georgian is wider than it's measured" {
  mark = each("", "\u{fe0f}")
  too_wide = (chars_with("Armenian") + chars_with("Georgian")).filter(c => {
    row = wide_in_dejavu.first_where(((_, chars)) => chars.contains("{c}"))
    width("{c}{mark}", 1000) < (row?.0 else 700)
  })

  expect too_wide == []
}

// Measured in a browser, with Noto Color Emoji.
const drawn_emoji_width = 1248

test "no emoji is wider than it's measured, however it's spelled" {
  // Those before U+2300, such as © and the digits, are plain text unless they're marked.
  spellings = chars_with("Emoji").flat_map(c => {
    marked: List<Text> = ["{c}\u{fe0f}", "{c}\u{fe0f}\u{20e3}", "{c}\u{20e3}"]
    if c < '\u{2300}' { marked } else { marked + ["{c}"] }
  })

  expect spellings.filter(emoji => width(emoji, 1000) < drawn_emoji_width) == []
}

test "a control character has room for the sign that's drawn in its place" {
  expect chars_with("Cc").filter(c => width("{c}", 1000) < 1025) == []
}

fn chars_with(property: Str) -> List<Char> {
  ranges = unicode.property_ranges(property) else panic("Unicode has that property")
  var chars = List<Char>()
  for range in ranges.chunks(2) {
    for code in range[0]..=range[1] {
      chars.push(Char.of(u32(code)) else panic("it's a character"))
    }
  }

  chars
}

test "lines break at spaces, and inside a word only if they must" {
  expect wrap("00 00  00", 1000, 2502) == ["00 00", "00"]
  expect wrap("0 000000 0", 1000, 2502) == ["0", "0000", "00 0"]
  expect words_fit("00 0000", 1000, 2502) and not words_fit("00 00000", 1000, 2502)
}

test "a long text is shortened" {
  expect shorten("0000", 1000, 2224) == "0000"
  expect shorten("0000", 1000, 2223) == "00…"
  expect shorten("0000", 1000, 1500) is none
}

test "wrapping loses nothing, and keeps to the width" (text: Text, max_width: u16) {
  lines = wrap(text, 1000, max_width)
  expect lines.join("").replace(" ", "") == text.words().list().join("")
  expect lines.all(line => width(line, 1000) <= max_width or unicode.grapheme_count(line) == 1)
}
