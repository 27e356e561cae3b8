// Plants a toothpick flag in each tongue. A flag stays on its event's sheet, so no label is cut by
// a join. Where there's room it flies straight above the foam, so it hides none.
import ./berths { Berths }
import ./cloths { Style, cloth_width }
import ./flow { Piece, Sheet }
import ./foam { Tongue }
import ./paper { Patch, edge_margin }

// The toothpick stands at `x` and `foot`, and runs to the cloth's `hoist`, which is the x of its
// left or right edge.
pub data Flag { x: Int, foot: Int, hoist: Int, cloth: Patch }

// There is a flag for each of a sheet's events, in the same order.
pub data Planting { style: Style, flags: List<Flag> }

pub fn Planting.has_covered_flag(self) -> Bool {
  for at, flag in @flags {
    if @flags[..at].any(earlier => earlier.cloth.overlaps(flag.cloth)) { return true }
  }

  false
}

const longest_lift = 520

// Each scattered flag is lifted this much more than the one before, wrapping at `longest_lift`. The
// two have no common factor, so every lift is used before any comes round again.
const scatter_step = 37

// Ordinary paper has 1,020 berths for the widest specks, and the obstacles take fewer than 500. So
// there's always room for this many flags.
const most_kept_apart = 400

// A leaning flag looks for a berth near a point that's this far above its tongue.
const rise_sought = 100

// Crossing another flag or its toothpick is as bad as this much more toothpick.
const crossing_cost = 60

// Two toothpicks in one line leave it unclear which flag is whose.
const sharing_cost = 150

// Flying in front of the foam hides a little of it.
const hiding_cost = 250

// Uses the largest flags that all find room, and only lets them lean if no size has room upright.
// `top` is the top of the paper, and the flags keep off the `obstacles`.
pub fn plant(sheet: Sheet, top: Int, obstacles: [Patch]) -> Planting {
  claim result.flags.size == sheet.poured.size

  ceiling = top + paper.heading_height
  if sheet.poured.size > most_kept_apart { return plant_overfull(sheet, ceiling, obstacles) }
  all_upright = in_largest_style(sheet, style => {
    flags = upright_flags(sheet, style, ceiling, obstacles).filter_map(flag => flag)
    if flags.size == sheet.poured.size { flags } else { none }
  })

  all_upright else plant_leaning(sheet, ceiling, obstacles.map(with_overhang))
}

// `place` returns every flag in a style, or none if they don't all find room.
fn in_largest_style(sheet: Sheet, place: fn(Style) -> List<Flag>?) -> Planting? {
  for style in Style.all.filter(style => style.suits(sheet)) {
    if place(style) is some(flags) { return Planting { style, flags } }
  }

  none
}

// A flag that has no room is scattered over the others.
fn plant_overfull(sheet: Sheet, ceiling: Int, obstacles: [Patch]) -> Planting {
  claim result.flags.size == sheet.poured.size

  upright = upright_flags(sheet, :speck, ceiling, obstacles)
  flags = List.filled_by(upright.size, at => {
    upright[at] else scattered(sheet.poured[at], sheet.surface, ceiling)
  })

  Planting { style: :speck, flags }
}

fn scattered(piece: Piece, surface: [Int], ceiling: Int) -> Flag {
  choices = lowest_flags(piece, surface, :speck)
  flag = choices[piece.number % choices.size]
  flag.lifted(min(piece.number * scatter_step % longest_lift, flag.cloth.top - ceiling))
}

// Tilted debris can stick out of its patch. A flag that leans or flies in front of the foam can
// come at it from any side, and the head teacher's legs dangle furthest.
fn with_overhang(patch: Patch) -> Patch { Patch { ..patch.grown(9), bottom: patch.bottom + 36 } }

fn plant_leaning(sheet: Sheet, ceiling: Int, obstacles: [Patch]) -> Planting {
  claim result.flags.size == sheet.poured.size

  some_upright = in_largest_style(sheet, style => {
    upright = upright_flags(sheet, style, ceiling, obstacles)
    with_rest_berthed(upright, sheet, style, ceiling, obstacles)
  })

  if some_upright is some(planted) { return planted }

  // An upright flag can spoil several berths, so the last resort has none.
  no_upright = List.filled<Flag?>(sheet.poured.size, none)
  flags = with_rest_berthed(no_upright, sheet, :speck, ceiling, obstacles)
    else panic("there's always room for 400 specks")
  Planting { style: :speck, flags }
}

// Each event's flag, or none if there's no room for it above its tongue.
fn upright_flags(sheet: Sheet, style: Style, ceiling: Int, obstacles: [Patch]) -> List<Flag?> {
  claim result.size == sheet.poured.size

  var flags = List<Flag?>(), cloths = copy obstacles, picks = List<Patch>()
  for piece in sheet.poured {
    choices = lowest_flags(piece, sheet.surface, style)
    fitting = choices.filter_map(flag => flag.lifted_clear(cloths, ceiling))
    best = fitting.min_by(flag => flag.cost(piece.tongue, cloths, picks))
    if best is some(flag) {
      cloths.push(flag.cloth.grown(2))
      picks.push(flag.pick().grown(3))
    }

    flags.push(best)
  }

  flags
}

// Keeps the upright flags, and gives each of the rest a berth. Returns none if the berths run out.
fn with_rest_berthed(
  upright: [Flag?],
  sheet: Sheet,
  style: Style,
  ceiling: Int,
  obstacles: [Patch],
) -> List<Flag>? {
  claim if result is some(flags) { flags.size == sheet.poured.size }

  widest = sheet.poured.map(piece => cloth_width(piece, style)).max() else panic("it has flags")
  var berths = Berths.new(widest, style.height, sheet.surface, ceiling), flags = List<Flag>()
  for patch in obstacles + upright.filter_map(flag => flag?.cloth) { berths.fill(patch) }
  for at, piece in sheet.poured {
    flag = upright[at] else try berthed(piece, style, berths)
    berths.fill(flag.cloth)
    flags.push(flag)
  }

  flags
}

// Takes the nearest berth, which is in front of the foam only if there's no sky near.
fn berthed(piece: Piece, style: Style, berths: Berths) -> Flag? {
  tongue = piece.tongue
  columns = footholds(tongue)
  middle = columns[columns.size / 2]
  aim = foot_at(tongue, middle) - rise_sought
  berth = try berths.free_near(aim).min_by(berth => {
    Patch { left, right, bottom, .. } = berth.patch
    distance = (((left + right) / 2 - middle).pow(2) + (bottom - aim).pow(2)).isqrt()
    if berth.is_above_foam { distance } else { distance + hiding_cost }
  })

  // The cloth flies away from the tongue, so that it doesn't hide its own toothpick.
  Patch { left, right, .. } = berth.patch
  width = cloth_width(piece, style)
  (hoist, cloth) = if (left + right) / 2 >= middle {
    (left, Patch { ..berth.patch, right: left + width })
  } else {
    (right, Patch { ..berth.patch, left: right - width })
  }

  x = columns.min_by(x => (x - hoist).abs()) else panic("a tongue has footholds")
  Flag { x, foot: foot_at(tongue, x), hoist, cloth }
}

// Every way to plant a flag, with its cloth just above the foam.
fn lowest_flags(piece: Piece, surface: [Int], style: Style) -> List<Flag> {
  tongue = piece.tongue
  width = cloth_width(piece, style)
  var flags = List<Flag>()
  for x in footholds(tongue) {
    foot = foot_at(tongue, x)
    for left in [x, x - width] {
      if left < edge_margin or left + width > paper.width - edge_margin { continue }
      crest = surface[left..left + width + 1].max() else panic("a flag has width")
      bottom = foam.page_y(crest) - style.font
      cloth = Patch { left, top: bottom - style.height, right: left + width, bottom }
      flags.push(Flag { x, foot, hoist: x, cloth })
    }
  }

  flags
}

fn foot_at(tongue: Tongue, x: Int) -> Int {
  foam.page_y(tongue.base[x - tongue.start] + tongue.thickness_at(x) * 2 / 5)
}

// Some columns, on the tongue's own sheet, where it's thick enough to hold a toothpick.
fn footholds(tongue: Tongue) -> List<Int> {
  first = tongue.start + edge_margin
  last = min(tongue.end() - 1, paper.width - edge_margin)
  step = (last - first) / 16 + 1
  columns = List.filled_by((last - first) / step + 1, at => first + at * step)
  deepest = columns.map(x => tongue.thickness_at(x)).max() else panic("a tongue has columns")
  columns.filter(x => tongue.thickness_at(x) * 3 >= deepest)
}

fn Flag.lifted(self, rise: Int) -> Flag {
  Flag { ..self, cloth: Patch { ..@cloth, top: @cloth.top - rise, bottom: @cloth.bottom - rise } }
}

fn Flag.lifted_clear(self, others: [Patch], ceiling: Int) -> Flag? {
  shaft = Patch { ..@cloth, top: max(ceiling, @cloth.top - longest_lift) }
  var flag = self
  for other in others.filter(other => other.overlaps(shaft)).sorted_by(other => -other.bottom) {
    if other.overlaps(flag.cloth) { flag = flag.lifted(flag.cloth.bottom - other.top) }
  }

  if flag.cloth.top >= shaft.top { flag } else { none }
}

fn Flag.pick(self) -> Patch {
  Patch { left: @x, top: @cloth.bottom, right: @x + 1, bottom: @foot }
}

// The best flag has a short toothpick, stands near its date and crosses nothing.
fn Flag.cost(self, tongue: Tongue, cloths: [Patch], picks: [Patch]) -> Int {
  pick = @pick()
  crossings =
    cloths.count(cloth => cloth.overlaps(pick)) + picks.count(other => other.overlaps(@cloth))
  sharing = if picks.any(other => other.overlaps(pick)) { sharing_cost } else { 0 }
  @foot - @cloth.bottom + (@x - tongue.start) / 4 + min(crossings, 3) * crossing_cost + sharing
}
