// The craft box: the coloured papers, and what every part of the picture needs to cut and stick.
import markup
import ./paper

pub const ink = "#33283f"
pub const cream = "#fffaea"
pub const shade = "#331f38"  // For shadows, which each have their own opacity.

// A kind's paper, and the paler one that its froth is cut from.
pub data Color { main: Text, pale: Text }

pub table Paper | main: Str | pale: Str {
  red           | "#e8493c" | "#ffc4b5"
  yellow        | "#f7a91c" | "#ffe8ae"
  teal          | "#16a096" | "#b2ece0"
  purple        | "#7c55c7" | "#dbcbf8"
  pink          | "#f272a8" | "#ffd6e6"
  blue          | "#2f7fd6" | "#bddffc"
  green         | "#7db932" | "#dcf2ae"
  plum          | "#a32a5e" | "#eeb2cb"
  brown         | "#9a6238" | "#e8cba8"
  navy          | "#34457f" | "#b7c1ea"
}

// Colours are numbered from 0: the ten papers, then one for each degree of hue, and then mid-tones.
const hue_count = 360
const papers_and_hues = Paper.all.size + hue_count

// When the papers run out, hues go round by the golden angle, which keeps neighbours apart.
pub fn color(number: Size) -> Color {
  if Paper.all.get(number) is some(named) { return Color { main: named.main, pale: named.pale } }
  if number >= papers_and_hues { return mid_tone(number - papers_and_hues) }
  hue = number * 137 % hue_count
  Color { main: "hsl({hue},{45 + number % 3 * 12}%,47%)", pale: "hsl({hue},70%,86%)" }
}

// The number that a colour had before there were mid-tones, when the hues just went round again.
pub fn without_mid_tones(number: Size) -> Size {
  claim result <= number

  if number < papers_and_hues { return number }
  Paper.all.size + (number - Paper.all.size) % hue_count
}

// An odd stride visits all two million colours whose channels are from 86 to 213. Every paper and
// hue has a channel outside that range.
fn mid_tone(number: Size) -> Color {
  spot = number * 1_296_121
  channels = [spot / 128 / 128, spot / 128, spot].map(part => 86 + part % 128)
  Color {
    main: "#{channels.map(level => level.hex(2)).join("")}",
    pale: "#{channels.map(level => (170 + level / 3).hex(2)).join("")}",
  }
}

// Lifts pieces off the page, so that they cast a shadow. It needs `definitions` and `backing`.
pub fn raised(pieces: Html) -> Html {
  "<g filter='url(#raised)'><use href='#backing'/>{pieces}</g>\n"
}

// A clear sheet, the size of the paper, that every raised group begins with, in art/ too. If pieces
// have only gaps between them, Chromium splits them and all that's in front into layers, which it
// blurs as it puts them together.
pub fn backing(top: Int, height: Int) -> Html {
  "<rect id='backing' y='{top}' width='{paper.width}' height='{height}' fill-opacity='0' pointer-events='none'/>"
}

// The grain's tile divides a sheet's width, so it lines up across a join.
pub const definitions: Html = """
  <filter id="raised" x="-1%" y="-1%" width="102%" height="102%" color-interpolation-filters="sRGB">
  <feGaussianBlur in="SourceAlpha" stdDeviation="1.2"/><feOffset dx="2.5" dy="3.5"/>
  <feColorMatrix values="0 0 0 0 .2 0 0 0 0 .12 0 0 0 0 .22 0 0 0 .32 0"/>
  <feMerge><feMergeNode/><feMergeNode in="SourceGraphic"/></feMerge>
  </filter>
  <pattern id="grain" width="100" height="110" patternUnits="userSpaceOnUse" fill="none" stroke-width=".7">
  <path d="M6 9l5 2M41 21l-3 5M77 6l6-1M19 47l6-3M62 54l2 5M88 38l4 4M9 88l2-5M47 82l6 1M79 97l-4 4" stroke="#fff" opacity=".35"/>
  <path d="M25 14l3 4M59 33l5-1M92 70l-2 5M33 65l-4 2M28 102l5-2M67 77l2-3M4 30l1 4" stroke="#321" opacity=".1"/>
  </pattern>
  """
