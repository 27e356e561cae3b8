// Plants a toothpick flag in each tongue. A flag stays on its event's sheet, so no label is cut by
// a join. Where there's room it flies straight above the foam, so it hides none.
import markup
import time
import ./berths { Berths }
import ./craft
import ./flow { Piece, Sheet }
import ./foam { Tongue }
import ./lettering
import ./paper { Patch, edge_margin }

// From the largest to the smallest. Small flags have no line of details, and their toothpicks are
// fine enough that a forest of them doesn't hide the foam.
table Style | most: Int? | font: Int | details_font: Int? | height: Int | letters: Int | pick: Str {
  large     | 24         | 15        | 10                 | 36          | 28           | "2.4"
  medium    | 50         | 12        | 9                  | 29          | 22           | "1.8"
  small     | 110        | 11        | none               | 17          | 18           | "1.3"
  tiny      | 300        | 8         | none               | 12          | 14           | ".7"
  speck     | none       | 6         | none               | 9           | 12           | ".2"
}

fn Style.suits(self, sheet: Sheet) -> Bool {
  if @most is some(most) { sheet.poured.size <= most } else { true }
}

// The toothpick stands at `x` and `foot`, and runs to the cloth's `hoist`, which is the x of its
// left or right edge.
data Flag { x: Int, foot: Int, hoist: Int, cloth: Patch }

// There is a flag for each of a sheet's events, in the same order.
data Planting { style: Style, flags: List<Flag> }

const longest_lift = 520

// Ordinary paper has 1,020 berths for the widest specks, and the obstacles take fewer than 500. So
// there's always room for this many flags.
const most_kept_apart = 400

// A leaning flag looks for a berth near a point that's this far above its tongue.
const rise_sought = 100

// Crossing another flag or its toothpick is as bad as this much more toothpick.
const crossing_cost = 60

// Two toothpicks in one line leave it unclear which flag is whose.
const sharing_cost = 150

// Flying in front of the foam hides a little of it.
const hiding_cost = 250

pub data Drawing { picture: Html, has_covered_flag: Bool }

// `top` is the top of the paper, and the flags keep off the `obstacles`.
pub fn draw(sheet: Sheet, top: Int, obstacles: [Patch]) -> Drawing {
  Planting { style, flags } = plant(sheet, top, obstacles)
  var picks = List<Html>(), cloths = List<Html>()
  for at, flag in flags {
    picks.push(draw_pick(flag, sheet.poured[at], style))
    cloths.push(draw_cloth(flag, sheet.poured[at], style))
  }

  Drawing { picture: craft.raised("{picks}{cloths}"), has_covered_flag: is_any_covered(flags) }
}

fn is_any_covered(flags: [Flag]) -> Bool {
  for at, flag in flags {
    if flags[..at].any(earlier => earlier.cloth.overlaps(flag.cloth)) { return true }
  }

  false
}

// Uses the largest flags that all find room, and only lets them lean if no size has room upright.
fn plant(sheet: Sheet, top: Int, obstacles: [Patch]) -> Planting {
  claim result.flags.size == sheet.poured.size

  ceiling = top + paper.heading_height
  if sheet.poured.size > most_kept_apart { return plant_overfull(sheet, ceiling, obstacles) }
  for style in Style.all.filter(style => style.suits(sheet)) {
    flags = upright_flags(sheet, style, ceiling, obstacles).filter_map(flag => flag)
    if flags.size == sheet.poured.size { return Planting { style, flags } }
  }

  plant_leaning(sheet, ceiling, obstacles.map(with_overhang))
}

// A flag that has no room is scattered over the others.
fn plant_overfull(sheet: Sheet, ceiling: Int, obstacles: [Patch]) -> Planting {
  claim result.flags.size == sheet.poured.size

  upright = upright_flags(sheet, :speck, ceiling, obstacles)
  flags = List.filled_by(upright.size, at => {
    upright[at] else scattered(sheet.poured[at], sheet.surface, ceiling)
  })

  Planting { style: :speck, flags }
}

fn scattered(piece: Piece, surface: [Int], ceiling: Int) -> Flag {
  choices = lowest_flags(piece, surface, :speck)
  flag = choices[piece.number % choices.size]
  flag.lifted(min(piece.number * 37 % longest_lift, flag.cloth.top - ceiling))
}

// Tilted debris can stick out of its patch. A flag that leans or flies in front of the foam can
// come at it from any side, and the head teacher's legs dangle furthest.
fn with_overhang(patch: Patch) -> Patch { Patch { ..patch.grown(9), bottom: patch.bottom + 36 } }

fn plant_leaning(sheet: Sheet, ceiling: Int, obstacles: [Patch]) -> Planting {
  claim result.flags.size == sheet.poured.size

  for style in Style.all.filter(style => style.suits(sheet)) {
    upright = upright_flags(sheet, style, ceiling, obstacles)
    if with_rest_berthed(upright, sheet, style, ceiling, obstacles) is some(flags) {
      return Planting { style, flags }
    }
  }

  // An upright flag can spoil several berths, so the last resort has none.
  no_upright = List.filled<Flag?>(sheet.poured.size, none)
  flags = with_rest_berthed(no_upright, sheet, :speck, ceiling, obstacles)
    else panic("there's always room for 400 specks")
  Planting { style: :speck, flags }
}

// Each event's flag, or none if there's no room for it above its tongue.
fn upright_flags(sheet: Sheet, style: Style, ceiling: Int, obstacles: [Patch]) -> List<Flag?> {
  claim result.size == sheet.poured.size

  var flags = List<Flag?>(), cloths = copy obstacles, picks = List<Patch>()
  for piece in sheet.poured {
    choices = lowest_flags(piece, sheet.surface, style)
    fitting = choices.filter_map(flag => flag.lifted_clear(cloths, ceiling))
    best = fitting.min_by(flag => flag.cost(piece.tongue, cloths, picks))
    if best is some(flag) {
      cloths.push(flag.cloth.grown(2))
      picks.push(flag.pick().grown(3))
    }

    flags.push(best)
  }

  flags
}

// Keeps the upright flags, and gives each of the rest a berth. Returns none if the berths run out.
fn with_rest_berthed(
  upright: [Flag?],
  sheet: Sheet,
  style: Style,
  ceiling: Int,
  obstacles: [Patch],
) -> List<Flag>? {
  claim if result is some(flags) { flags.size == sheet.poured.size }

  widest = sheet.poured.map(piece => cloth_width(piece, style)).max() else panic("it has flags")
  var berths = Berths.new(widest, style.height, sheet.surface, ceiling), flags = List<Flag>()
  for patch in obstacles + upright.filter_map(flag => flag?.cloth) { berths.fill(patch) }
  for at, piece in sheet.poured {
    flag = upright[at] else try berthed(piece, style, berths)
    berths.fill(flag.cloth)
    flags.push(flag)
  }

  flags
}

// Takes the nearest berth, which is in front of the foam only if there's no sky near.
fn berthed(piece: Piece, style: Style, berths: Berths) -> Flag? {
  tongue = piece.tongue
  columns = footholds(tongue)
  middle = columns[columns.size / 2]
  aim = foot_at(tongue, middle) - rise_sought
  berth = try berths.free_near(aim).min_by(berth => {
    Patch { left, right, bottom, .. } = berth.patch
    distance = (((left + right) / 2 - middle).pow(2) + (bottom - aim).pow(2)).isqrt()
    if berth.is_above_foam { distance } else { distance + hiding_cost }
  })

  // The cloth flies away from the tongue, so that it doesn't hide its own toothpick.
  Patch { left, right, .. } = berth.patch
  width = cloth_width(piece, style)
  (hoist, cloth) = if (left + right) / 2 >= middle {
    (left, Patch { ..berth.patch, right: left + width })
  } else {
    (right, Patch { ..berth.patch, left: right - width })
  }

  x = columns.min_by(x => (x - hoist).abs()) else panic("a tongue has footholds")
  Flag { x, foot: foot_at(tongue, x), hoist, cloth }
}

// Every way to plant a flag, with its cloth just above the foam.
fn lowest_flags(piece: Piece, surface: [Int], style: Style) -> List<Flag> {
  tongue = piece.tongue
  width = cloth_width(piece, style)
  var flags = List<Flag>()
  for x in footholds(tongue) {
    foot = foot_at(tongue, x)
    for left in [x, x - width] {
      if left < edge_margin or left + width > paper.width - edge_margin { continue }
      crest = surface[left..left + width + 1].max() else panic("a flag has width")
      bottom = foam.page_y(crest) - style.font
      cloth = Patch { left, top: bottom - style.height, right: left + width, bottom }
      flags.push(Flag { x, foot, hoist: x, cloth })
    }
  }

  flags
}

fn foot_at(tongue: Tongue, x: Int) -> Int {
  foam.page_y(tongue.base[x - tongue.start] + tongue.thickness_at(x) * 2 / 5)
}

// Some columns, on the tongue's own sheet, where it's thick enough to hold a toothpick.
fn footholds(tongue: Tongue) -> List<Int> {
  first = tongue.start + edge_margin
  last = min(tongue.end() - 1, paper.width - edge_margin)
  step = (last - first) / 16 + 1
  columns = List.filled_by((last - first) / step + 1, at => first + at * step)
  deepest = columns.map(x => tongue.thickness_at(x)).max() else panic("a tongue has columns")
  columns.filter(x => tongue.thickness_at(x) * 3 >= deepest)
}

fn Flag.lifted(self, rise: Int) -> Flag {
  Flag { ..self, cloth: Patch { ..@cloth, top: @cloth.top - rise, bottom: @cloth.bottom - rise } }
}

fn Flag.lifted_clear(self, others: [Patch], ceiling: Int) -> Flag? {
  shaft = Patch { ..@cloth, top: max(ceiling, @cloth.top - longest_lift) }
  var flag = self
  for other in others.filter(other => other.overlaps(shaft)).sorted_by(other => -other.bottom) {
    if other.overlaps(flag.cloth) { flag = flag.lifted(flag.cloth.bottom - other.top) }
  }

  if flag.cloth.top >= shaft.top { flag } else { none }
}

fn Flag.pick(self) -> Patch {
  Patch { left: @x, top: @cloth.bottom, right: @x + 1, bottom: @foot }
}

// The best flag has a short toothpick, stands near its date and crosses nothing.
fn Flag.cost(self, tongue: Tongue, cloths: [Patch], picks: [Patch]) -> Int {
  pick = @pick()
  crossings =
    cloths.count(cloth => cloth.overlaps(pick)) + picks.count(other => other.overlaps(@cloth))
  sharing = if picks.any(other => other.overlaps(pick)) { sharing_cost } else { 0 }
  @foot - @cloth.bottom + (@x - tongue.start) / 4 + min(crossings, 3) * crossing_cost + sharing
}

fn name_of(piece: Piece) -> Str {
  if piece.event.label.is_empty() { piece.event.kind } else { piece.event.label }
}

fn details_of(piece: Piece) -> Text {
  date = piece.event.date
  size = piece.event.size.text().without_trailing_zeros()
  "{date.day} {time.month_names[date.month - 1].first_bytes(3)} · {size}"
}

fn cloth_width(piece: Piece, style: Style) -> Int {
  name = lettering.width(lettering.shortened(name_of(piece), style.letters), style.font)
  details = style.details_font.map(font => lettering.width(details_of(piece), font)) else 0
  max(name, details) + style.font + style.height / 3
}

// One that leans ends halfway up its cloth, since a corner is as near to the next flag.
fn draw_pick(flag: Flag, piece: Piece, style: Style) -> Html {
  Patch { top, bottom, .. } = flag.cloth
  is_upright = flag.hoist == flag.x and bottom < flag.foot
  line = if is_upright { "V{top - 3}" } else { "L{flag.hoist} {(top + bottom) / 2}" }
  """
    <g stroke-width="{style.pick}" stroke-linecap="round"><circle cx="{flag.x}" cy="{flag.foot}" r="{style.pick}" fill="{craft.ink}"/>
    <path id="pick-{piece.number}" d="M{flag.x} {flag.foot}{line}" stroke="#e6bf80"/></g>

    """
}

// A swallowtail of the kind's pale paper, with a band of its colour round the toothpick.
fn draw_cloth(flag: Flag, piece: Piece, style: Style) -> Html {
  Patch { left, top, right, bottom } = flag.cloth
  color = craft.color(piece.color)
  notch = style.height / 3
  flies_right = left == flag.hoist
  (tip, inward) = if flies_right { (right, -notch) } else { (left, notch) }
  band = if flies_right { style.font / 3 } else { -style.font / 3 }
  text_x = left + if flies_right { style.font * 2 / 3 } else { notch + style.font / 4 }

  name = lettering.shortened(name_of(piece), style.letters)
  var words = lettering.write(name, text_x, top + style.font * 9 / 8, style.font, craft.ink)
  if style.details_font is some(font) {
    words.add(lettering.write(details_of(piece), text_x, bottom - font / 2, font, "#5d5068"))
  }

  """
    <g><title>{name_of(piece)} ({piece.event.kind}, {details_of(piece)})</title>
    <path d="M{flag.hoist} {top}L{tip} {top - 1}l{inward} {style.height / 2 + 1}L{tip} {bottom}H{flag.hoist}z" fill="{color.pale}" stroke="{color.main}" stroke-width=".7"/>
    <path d="M{flag.hoist} {top}h{band}V{bottom}H{flag.hoist}z" fill="{color.main}"/>{words}</g>

    """
}
