// Measures and wraps text. SVG can't wrap, so the widths come from the metrics that Helvetica,
// Arial and Liberation Sans share. For Armenian and Georgian they come from DejaVu Sans.
import unicode

// Every character's width is in thousandths of the font's size. These are from the space to the
// tilde.
const ascii_widths: [Int; 95] = [
  278, 278, 355, 556, 556, 889, 667, 191, 333, 333, 389, 584, 278, 333, 278, 278,
  556, 556, 556, 556, 556, 556, 556, 556, 556, 556, 278, 278, 584, 584, 584, 556,
  1015, 667, 667, 722, 722, 667, 611, 778, 722, 278, 500, 667, 556, 833, 722, 778,
  667, 778, 722, 667, 611, 722, 667, 944, 667, 667, 611, 278, 278, 278, 469, 556,
  333, 556, 556, 500, 556, 556, 278, 556, 556, 222, 222, 500, 222, 833, 556, 556,
  556, 556, 333, 500, 278, 556, 500, 722, 500, 500, 500, 334, 260, 334, 584,
]

const en_dash_width = 556

// Other widths are estimates, which err on the wide side.
const small_letter_width = 700
const capital_width = 1000     // which also does for signs, and for letters with no case
const extra_wide_width = 1250  // for those that are wider still
const long_ligature_width = 1600
const control_sign_width = 1250  // for the sign that's drawn in a control character's place
const emoji_width = 1250
const symbol_width = emoji_width  // since many are drawn as emoji; it does for ideographs too

// The claims go by this. Only a character of several bytes may be wider.
const max_width_per_byte = 1250

// The characters that `estimated_width` would make too narrow, and the dash between two times. To
// add a script, measure it in the font that draws it, and put its wide characters here and in
// lettering.tests.
table listed_width(c: Char) -> Int? {
  // Liberation Sans: punctuation and currency
  '–'               => en_dash_width
  '₧'               => extra_wide_width

  // Liberation Sans: Latin
  'æ' or 'ǽ' or 'œ' or 'ŵ' or 'ẁ' or 'ẃ' or 'ẅ' => capital_width

  // Liberation Sans: Greek
  'ψ' or 'ω' or 'ώ' => capital_width

  // Liberation Sans: Cyrillic
  'ф' or 'ш' or 'щ' or 'ы' or 'ю' or 'љ' or 'њ' => capital_width
  'Љ' or 'Њ' or 'Ю' => extra_wide_width

  // DejaVu Sans: Armenian
  'ա' or 'թ' or 'խ' or 'պ' or 'տ' or 'փ' or 'ֆ' or 'և' => capital_width
  'ﬗ'               => long_ligature_width

  // DejaVu Sans: Georgian
  'დ' or 'თ' or 'ო' or 'რ' or 'ფ' or 'ღ' or 'ჶ' => capital_width
  'ლ'               => extra_wide_width

  else              => none
}

fn estimated_width(c: Char) -> Int {
  if unicode.category(c) == :control { return control_sign_width }

  columns = unicode.char_width(c)
  if columns == 0 { return 0 }

  is_past_the_alphabets = c >= '\u{2100}'
  if columns == 2 or is_past_the_alphabets { return symbol_width }
  if unicode.is_lower(c) { small_letter_width } else { capital_width }
}

fn char_width(c: Char) -> Int {
  claim 0 <= result <= max_width_per_byte * c.utf8_size()

  if c is ' '..='~' { return ascii_widths[Int(c) - Int(' ')] }
  listed_width(c) else estimated_width(c)
}

// Reports whether this turns the character before it into an emoji, as in ❤️ and 1️⃣.
fn makes_an_emoji(c: Char) -> Bool { c is '\u{fe0f}' | '\u{20e3}' }

// Returns the width of a line in a font of this size.
pub fn width(text: Str, size: Int) -> Int {
  claim if size >= 0 { 0 <= result and 4 * result < 5 * text.size * size + 4 }

  var before_last = 0, last = 0
  for c in text.chars {
    invariant 0 <= before_last and 0 <= last
    invariant before_last + last <= max_width_per_byte * (text.size - _rest.size)

    if makes_an_emoji(c) {
      last = max(last, emoji_width)
    } else {
      before_last += last
      last = char_width(c)
    }
  }

  ((before_last + last) * size).ceil_div(1000)
}

// Returns the size of small text, where ordinary text's is `em`.
pub fn small_size(em: Int) -> Int { em * 17 / 20 }

// Returns the distance from one line of text to the next.
pub fn line_height(size: Int) -> Int { size * 6 / 5 }

// Reports whether `wrap` would keep every word whole.
pub fn words_fit(text: Str, size: Int, max_width: Int) -> Bool {
  text.words().all(word => width(word, size) <= max_width)
}

// Breaks text into lines at its spaces, and inside any word that's too wide for a line of its own.
pub fn wrap(text: Str, size: Int, max_width: Int) -> List<Text> {
  var lines = List<Text>()
  for word in text.words() {
    if edit lines.last() is some(line) and width("{line} {word}", size) <= max_width {
      line.add(" {word}")
    } else {
      lines.append(split_word(word, size, max_width))
    }
  }

  lines
}

// Each piece has at least one character, even if that's too wide.
fn split_word(word: Str, size: Int, max_width: Int) -> List<Text> {
  var pieces = List<Text>()
  for grapheme in unicode.graphemes(word) {
    if edit pieces.last() is some(piece) and width("{piece}{grapheme}", size) <= max_width {
      piece.add(grapheme)
    } else {
      pieces.push(grapheme)
    }
  }

  pieces
}

// Returns the text if it fits on one line, and otherwise its start and an ellipsis. Returns none if
// there's no room for even one of its characters.
pub fn shorten(text: Str, size: Int, max_width: Int) -> Text? {
  if width(text, size) <= max_width { return text }

  var start = ""
  for grapheme in unicode.graphemes(text) {
    if width("{start}{grapheme}…", size) > max_width { break }
    start.add(grapheme)
  }

  if start.is_blank() { none } else { "{start.trim_end()}…" }
}
