// What a reader needs to make sense of a sheet: its heading, its dates and its key.
import markup
import random
import time
import unicode
import ./craft
import ./flow { Sheet }
import ./lettering
import ./paper
import ./scale
import ./timeline { Period }

const banner = "THE VOLCANO IS STILL GOING"
const right_margin = paper.width - 36
const tape_top = paper.floor + 22
const key_top = paper.floor + 64

pub fn draw(sheet: Sheet, top: Int, title: Str, unit: Str = "") -> Html {
  heading: Html =
    "<g transform='translate(0 {top})'>{banner_letters(sheet.index)}{card(sheet, title)}</g>"
  "{craft.raised(heading)}{tape(sheet.period)}{craft.raised(key(sheet, unit))}"
}

// Each letter is on its own scrap, and they're cut afresh for each sheet.
fn banner_letters(sheet_index: Size) -> List<Html> {
  var rng = random.stream(2, sheet_index), scraps = List<Html>(), x = 128
  for at, letter in banner.char_list() {
    if letter == ' ' {
      x += 17
      continue
    }

    color = craft.color((at + sheet_index) % 6)
    (scrap, ink) = if rng.chance(0.25) {
      (craft.cream, color.main[..])
    } else {
      (color.main[..], craft.cream)
    }

    corners = [(-19, -27), (19, -27), (19, 27), (-19, 27)].map(
      ((across, down)) => "{across + rng.between(-2, 2)},{down + rng.between(-3, 3)}"
    )
    scraps.push("""
      <g transform="translate({x} {rng.between(54, 62)}) rotate({rng.between(-7, 7)})"><polygon points="{corners.join(" ")}" fill="{scrap}"/>
      <text y="14" font-size="39" text-anchor="middle" fill="{ink}">{letter}</text></g>
      """)
    x += 38
  }

  scraps
}

fn card(sheet: Sheet, title: Str) -> Html {
  month = sheet.period.title()
  tally = "Sheet {sheet.index + 1} · {sheet.poured.size.with_noun("event", "events")}"
  lines: List<Html> = if title.is_blank() {
    [line_of(month, 55, 27), line_of(tally, 79, 14)]
  } else {
    [
      line_of(lettering.shortened(title, 48), 44, 19),
      line_of(month, 68, 21),
      line_of(tally, 86, 12),
    ]
  }

  """
    <g transform="rotate(1.2 1220 58)"><path d="M1072 21H{right_margin}V96H1072z" fill="{craft.cream}"/>{lines}
    <path d="M1055 34l28-24 11 13-28 24zM1353 10l28 24-11 13-28-24z" fill="#f5df8e" opacity=".85"/></g>
    """
}

// A line in the middle of the card, in as large a font as fits.
fn line_of(text: Str, y: Int, largest: Int) -> Html {
  size = fitting_font(text, largest, 256)
  lettering.write(text, 1218 - lettering.width(text, size) / 2, y, size, craft.ink)
}

fn fitting_font(text: Str, largest: Int, room: Int) -> Int {
  var size = largest
  while size > 5 and lettering.width(text, size) > room { size -= 1 }
  size
}

// A tape measure of days, which runs on from sheet to sheet. Mondays have a longer mark.
fn tape(period: Period) -> Html {
  var ticks = "", numbers = List<Html>()
  for date in period.first.through(period.last) {
    x = period.column(date)
    if x > 0 {
      ticks.add("M{x} {tape_top}v{if date.weekday() == 1 { 26 } else { 9 }}")
    }

    label = if date.day == 1 and period.days() <= 31 {
      "1 {time.month_names[date.month - 1].first_bytes(3)}"
    } else {
      "{date.day}"
    }

    numbers.push("<text x='{x + 4}' y='{tape_top + 19}'>{label}</text>")
  }

  left = period.left - 12
  """
    <path d="M{left + 2} {tape_top + 3}H{paper.width}v26H{left + 2}z" fill="{craft.shade}" opacity=".25"/>
    <path d="M{left} {tape_top}H{paper.width}v26H{left}z" fill="#ffd95a"/>
    <path d="{ticks}" stroke="{craft.ink}" stroke-width="1.3"/><g font-size="12" fill="{craft.ink}">{numbers}</g>

    """
}

// The spoonful's card grows to fit its words, until they're this wide. The kinds need the rest.
const widest_spoonful = 480

// The kinds that are on this sheet, and a square that shows the scale.
fn key(sheet: Sheet, unit: Str = "") -> Html {
  var spoon = "= {sheet.spoon.text().without_trailing_zeros().with_commas()}"
  if not unit.is_blank() {
    spoon.add(" {lettering.shortened(unicode.words(unit).join(" "), 48)}")
  }

  font = fitting_font(spoon, 16, widest_spoonful)
  words_left =
    right_margin - 12 - max(lettering.width(spoon, font), lettering.width("one spoonful", 11))
  square_left = words_left - 8 - scale.spoon_side
  """
    {kind_tags(sheet, square_left - 24)}
    <path d="M{square_left - 7} {key_top - 3}H{right_margin}v54H{square_left - 7}z" fill="{craft.cream}"/>
    <rect x="{square_left}" y="{key_top + 4}" width="{scale.spoon_side}" height="{scale.spoon_side}" fill="#b5a6c2"/>
    {lettering.write("one spoonful", words_left, key_top + 18, 11, craft.ink)}
    {lettering.write(spoon, words_left, key_top + 38, font, craft.ink)}
    """
}

// The kinds are in the order that they first appeared, whatever their colours.
fn kind_tags(sheet: Sheet, right: Int) -> List<Html> {
  var kinds = Map<Size, (Text, Size)>()
  for piece in sheet.carried { kinds[piece.kind_number] = (piece.event.kind, piece.color) }
  for piece in sheet.poured { kinds[piece.kind_number] = (piece.event.kind, piece.color) }

  var tags = List<Html>(), x = 36, y = key_top
  for done, number in kinds.keys().sorted() {
    (kind, color) = kinds[number]
    name = lettering.shortened(kind, 24)
    width = lettering.width(name, 14) + 40
    if y == key_top and x + width > right {
      x = 36
      y += 29
    }

    if y > key_top and x + width > right - 130 {
      tags.push(lettering.write("and {kinds.size - done} more", x, y + 17, 14, craft.cream))
      break
    }

    tags.push("""
      <path d="M{x} {y}h{width}v24H{x}z" fill="{craft.cream}"/>
      <path d="M{x + 5} {y + 19}a5 5 0 0 1 3-9a6 6 0 0 1 12-1a5 5 0 0 1 5 10z" fill="{craft.color(color).main}"/>
      {lettering.write(name, x + 32, y + 17, 14, craft.ink)}
      """)
    x += width + 8
  }

  tags
}
