// Writes on the paper. A viewer may not have our fonts, so text is fitted to an estimated width.
import markup
import unicode

pub const fonts = "Helvetica, Arial, 'Liberation Sans', sans-serif"

// In bold, at a font size.
pub fn width(text: Str, size: Int) -> Int {
  var hundredths = 0
  for letter in unicode.graphemes(text) { hundredths += letter_width(letter) }
  (hundredths * size).ceil_div(100)
}

fn letter_width(letter: Str) -> Int {
  if unicode.display_width(letter) > 1 { return 110 }
  match letter[0] {
    ' ' | 'i' | 'j' | 'l' | 'I' | '.' | ',' | '\'' => 28
    'f' | 't' | 'r' | '-' | '!' | ':' | '(' | ')' => 35
    'm' | 'M' | 'W' | '%' | '@' => 88
    'w' | 'A'..='Z' | '&' => 71
    else => 58
  }
}

pub fn shortened(text: Str, letters: Int) -> Text {
  if unicode.grapheme_count(text) <= letters { return text }
  "{unicode.first_graphemes(text, letters - 1).trim_end()}…"
}

// `x` is the left of the text, and `y` is its baseline.
pub fn write(text: Str, x: Int, y: Int, size: Int, color: Str) -> Html {
  fit = width(text, size)
  "<text x='{x}' y='{y}' font-size='{size}' fill='{color}' textLength='{fit}' lengthAdjust='spacingAndGlyphs'>{text}</text>"
}

test "long text is cut between letters" {
  expect shortened("Emma", 4) == "Emma"
  expect shortened("War and Peace", 9) == "War and…"
  expect shortened("e\u{301}e\u{301}e\u{301}", 2) == "e\u{301}…"
}

test "wide letters take more room" {
  expect width("ill", 10) < width("Mum", 10) < width("火山だ", 10)
}
