// Plants a toothpick flag in each tongue. A flag stays on its event's sheet, so no label is cut by
// a join, and it flies above the foam, so it hides none.
import markup
import time
import ./craft
import ./flow { Piece, Sheet }
import ./foam { Tongue }
import ./lettering
import ./paper { Patch }

// From the largest to the smallest. Small flags have no line of details, and their toothpicks are
// fine enough that a forest of them doesn't hide the foam.
table Style | most: Int? | font: Int | details_font: Int? | height: Int | letters: Int | pick: Str {
  large     | 24         | 15        | 10                 | 36          | 28           | "2.4"
  medium    | 50         | 12        | 9                  | 29          | 22           | "1.8"
  small     | 110        | 11        | none               | 17          | 18           | "1.3"
  tiny      | 300        | 8         | none               | 12          | 14           | ".7"
  speck     | none       | 6         | none               | 9           | 12           | ".2"
}

// The toothpick stands at `x`, from `foot` up to the cloth, which flies to one side of it.
data Flag { x: Int, foot: Int, cloth: Patch }

// There is a flag for each of a sheet's events, in the same order.
data Planting { style: Style, flags: List<Flag>, is_crowded: Bool }

const edge_margin = 6
const longest_lift = 520

// Crossing another flag or its toothpick is as bad as this much more toothpick.
const crossing_cost = 60

// Two toothpicks in one line leave it unclear which flag is whose.
const sharing_cost = 150

// `top` is the top of the paper, and the flags keep off the `obstacles`.
pub fn draw(sheet: Sheet, top: Int, obstacles: [Patch]) -> Html {
  Planting { style, flags, .. } = plant(sheet, top, obstacles)
  var picks = List<Html>(), cloths = List<Html>()
  for at, flag in flags {
    picks.push(draw_pick(flag, sheet.poured[at], style))
    cloths.push(draw_cloth(flag, sheet.poured[at], style))
  }

  craft.raised("{picks}{cloths}")
}

// Uses the largest flags that all find room.
fn plant(sheet: Sheet, top: Int, obstacles: [Patch]) -> Planting {
  claim result.flags.size == sheet.poured.size

  for style in Style.all {
    if style.most is some(most) and sheet.poured.size <= most {
      planting = plant_in_style(sheet, style, top, obstacles)
      if not planting.is_crowded { return planting }
    }
  }

  plant_in_style(sheet, :speck, top, obstacles)
}

fn plant_in_style(sheet: Sheet, style: Style, top: Int, obstacles: [Patch]) -> Planting {
  claim result.flags.size == sheet.poured.size

  ceiling = top + paper.heading_height
  var flags = List<Flag>(), cloths = copy obstacles, picks = List<Patch>(), is_crowded = false
  for piece in sheet.poured {
    choices = lowest_flags(piece, sheet.surface, style)
    fitting = choices.filter_map(flag => flag.lifted_clear(cloths, ceiling))
    if fitting.min_by(flag => flag.cost(piece.tongue, cloths, picks)) is some(best) {
      cloths.push(best.cloth.grown(2))
      picks.push(best.pick().grown(3))
      flags.push(best)
    } else {
      // The sky is full, so the rest are scattered over the others.
      flag = choices[piece.number % choices.size]
      flags.push(flag.lifted(min(piece.number * 37 % longest_lift, flag.cloth.top - ceiling)))
      is_crowded = true
    }
  }

  Planting { style, flags, is_crowded }
}

// Every way to plant a flag, with its cloth just above the foam.
fn lowest_flags(piece: Piece, surface: [Int], style: Style) -> List<Flag> {
  tongue = piece.tongue
  width = cloth_width(piece, style)
  var flags = List<Flag>()
  for x in footholds(tongue) {
    foot = foam.page_y(tongue.base[x - tongue.start] + tongue.thickness_at(x) * 2 / 5)
    for left in [x, x - width] {
      if left < edge_margin or left + width > paper.width - edge_margin { continue }
      crest = surface[left..left + width + 1].max() else panic("a flag has width")
      bottom = foam.page_y(crest) - style.font
      cloth = Patch { left, top: bottom - style.height, right: left + width, bottom }
      flags.push(Flag { x, foot, cloth })
    }
  }

  flags
}

// Some columns, on the tongue's own sheet, where it's thick enough to hold a toothpick.
fn footholds(tongue: Tongue) -> List<Int> {
  first = tongue.start + edge_margin
  last = min(tongue.end() - 1, paper.width - edge_margin)
  step = (last - first) / 16 + 1
  columns = List.filled_by((last - first) / step + 1, at => first + at * step)
  deepest = columns.map(x => tongue.thickness_at(x)).max() else panic("a tongue has columns")
  columns.filter(x => tongue.thickness_at(x) * 3 >= deepest)
}

fn Flag.lifted(self, rise: Int) -> Flag {
  Flag { ..self, cloth: Patch { ..@cloth, top: @cloth.top - rise, bottom: @cloth.bottom - rise } }
}

fn Flag.lifted_clear(self, others: [Patch], ceiling: Int) -> Flag? {
  shaft = Patch { ..@cloth, top: max(ceiling, @cloth.top - longest_lift) }
  var flag = self
  for other in others.filter(other => other.overlaps(shaft)).sorted_by(other => -other.bottom) {
    if other.overlaps(flag.cloth) { flag = flag.lifted(flag.cloth.bottom - other.top) }
  }

  if flag.cloth.top >= shaft.top { flag } else { none }
}

fn Flag.pick(self) -> Patch {
  Patch { left: @x, top: @cloth.bottom, right: @x + 1, bottom: @foot }
}

// The best flag has a short toothpick, stands near its date and crosses nothing.
fn Flag.cost(self, tongue: Tongue, cloths: [Patch], picks: [Patch]) -> Int {
  pick = @pick()
  crossings =
    cloths.count(cloth => cloth.overlaps(pick)) + picks.count(other => other.overlaps(@cloth))
  sharing = if picks.any(other => other.overlaps(pick)) { sharing_cost } else { 0 }
  @foot - @cloth.bottom + (@x - tongue.start) / 4 + min(crossings, 3) * crossing_cost + sharing
}

fn name_of(piece: Piece) -> Str {
  if piece.event.label.is_empty() { piece.event.kind } else { piece.event.label }
}

fn details_of(piece: Piece) -> Text {
  date = piece.event.date
  size = piece.event.size.text().without_trailing_zeros()
  "{date.day} {time.month_names[date.month - 1].first_bytes(3)} · {size}"
}

fn cloth_width(piece: Piece, style: Style) -> Int {
  name = lettering.width(lettering.shortened(name_of(piece), style.letters), style.font)
  details = style.details_font.map(font => lettering.width(details_of(piece), font)) else 0
  max(name, details) + style.font + style.height / 3
}

fn draw_pick(flag: Flag, piece: Piece, style: Style) -> Html {
  """
    <g stroke-width="{style.pick}" stroke-linecap="round"><circle cx="{flag.x}" cy="{flag.foot}" r="{style.pick}" fill="{craft.ink}"/>
    <path id="pick-{piece.number}" d="M{flag.x} {flag.foot}V{flag.cloth.top - 3}" stroke="#e6bf80"/></g>

    """
}

// A swallowtail of the kind's pale paper, with a band of its colour round the toothpick.
fn draw_cloth(flag: Flag, piece: Piece, style: Style) -> Html {
  Patch { left, top, right, bottom } = flag.cloth
  color = craft.color(piece.kind_number)
  notch = style.height / 3
  flies_right = left == flag.x
  (tip, inward) = if flies_right { (right, -notch) } else { (left, notch) }
  band = if flies_right { style.font / 3 } else { -style.font / 3 }
  text_x = left + if flies_right { style.font * 2 / 3 } else { notch + style.font / 4 }

  name = lettering.shortened(name_of(piece), style.letters)
  var words = lettering.write(name, text_x, top + style.font * 9 / 8, style.font, craft.ink)
  if style.details_font is some(font) {
    words.add(lettering.write(details_of(piece), text_x, bottom - font / 2, font, "#5d5068"))
  }

  """
    <g><title>{name_of(piece)} ({piece.event.kind}, {details_of(piece)})</title>
    <path d="M{flag.x} {top}L{tip} {top - 1}l{inward} {style.height / 2 + 1}L{tip} {bottom}H{flag.x}z" fill="{color.pale}" stroke="{color.main}" stroke-width=".7"/>
    <path d="M{flag.x} {top}h{band}V{bottom}H{flag.x}z" fill="{color.main}"/>{words}</g>

    """
}
