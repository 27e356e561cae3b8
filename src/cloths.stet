// What a flag says, and how large its cloth has to be for that.
import time
import ./flow { Piece, Sheet }
import ./lettering

// From the largest to the smallest. `subfont` is for the line of details. Small flags have none,
// and their toothpicks are fine enough that a forest of them doesn't hide the foam.
pub table Style | most: Int? | font: Int | subfont: Int? | height: Int | letters: Int | pick: Str {
  large         | 24         | 15        | 10            | 36          | 28           | "2.4"
  medium        | 50         | 12        | 9             | 29          | 22           | "1.8"
  small         | 110        | 11        | none          | 17          | 18           | "1.3"
  tiny          | 300        | 8         | none          | 12          | 14           | ".7"
  speck         | none       | 6         | none          | 9           | 12           | ".2"
}

pub fn Style.suits(self, sheet: Sheet) -> Bool {
  if @most is some(most) { sheet.poured.size <= most } else { true }
}

pub fn name_of(piece: Piece) -> Str {
  if piece.event.label.is_empty() { piece.event.kind } else { piece.event.label }
}

pub fn details_of(piece: Piece) -> Text {
  date = piece.event.date
  size = piece.event.size.text().without_trailing_zeros()
  "{date.day} {time.month_names[date.month - 1].first_bytes(3)} · {size}"
}

pub fn cloth_width(piece: Piece, style: Style) -> Int {
  name = lettering.width(lettering.shortened(name_of(piece), style.letters), style.font)
  details = style.subfont.map(font => lettering.width(details_of(piece), font)) else 0
  max(name, details) + style.font + style.height / 3
}
