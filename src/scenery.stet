// The places that the foam runs through. A place begins a little way into its sheet, so the two
// sides of a join always show the same wall or sky, and nothing else in the scenery touches one.
import markup
import random
import ./craft
import ./outdoors
import ./paper { Patch }

// Outdoors, `upper` is the sky and `lower` is the hills.
table Place   | upper: Str | lower: Str | ground: Str | is_indoors: Bool {
  hall        | "#a9cbc6"  | "#86b0ad"  | "#b07f52"   | true
  corridor    | "#ecd3a2"  | "#cfa97e"  | "#6f8f88"   | true
  car_park    | "#a8cfe0"  | "#a3c2a4"  | "#6d6f7f"   | false
  high_street | "#a8cfe0"  | "#a3c2a4"  | "#8d8489"   | false
  avenue      | "#a8cfe0"  | "#a3c2a4"  | "#7c8088"   | false
  park        | "#a8cfe0"  | "#a3c2a4"  | "#5f9160"   | false
  harbour     | "#a8cfe0"  | "#a3c2a4"  | "#9a8268"   | false
}

// Once it's out of the school, the foam goes round and round the town.
const town: List<Place> = [:high_street, :avenue, :park, :harbour]

fn place_of(sheet_index: Size) -> Place {
  match sheet_index {
    0 => :hall
    1 => :corridor
    2 => :car_park
    else => town[(sheet_index - 3) % town.size]
  }
}

const threshold = 64
const skirting = 796

const hall: Html = embed "art/hall.svg"
const volcano: Html = embed "art/volcano.svg"
const corridor: Html = embed "art/corridor.svg"

// The part of the scenery that nothing should be put in front of.
pub fn keep_clear(sheet_index: Size) -> List<Patch> {
  if sheet_index == 0 {
    [Patch { left: 20, top: 460, right: 240, bottom: paper.floor }]
  } else {
    []
  }
}

pub fn draw(sheet_index: Size, top: Int) -> Html {
  place = place_of(sheet_index)
  var rng = random.stream(3, sheet_index)
  var layers: List<Html> = [background(place, paper.width, top), ground(place, paper.width)]
  if sheet_index > 0 { layers.push(end_of(place_of(sheet_index - 1), top)) }
  if not place.is_indoors { layers.push(outdoors.sky(edit rng)) }
  layers.push(match place {
    :hall => "{hall}{bunting()}{volcano}"
    :corridor => "{corridor}{doorway(top, "#8f7a78")}"
    :car_park => "{outdoors.car_park(edit rng)}{doorway(top, "#b5796a")}"
    :high_street => outdoors.high_street(edit rng)
    :avenue => outdoors.avenue(edit rng)
    :park => outdoors.park(edit rng)
    :harbour => outdoors.harbour(edit rng)
  })

  Html.join(layers)
}

// The last of the place before. The sky and the hills just carry on.
fn end_of(place: Place, top: Int) -> Html {
  if not place.is_indoors { return ground(place, threshold) }
  "{background(place, threshold, top)}{ground(place, threshold)}"
}

// Covers the sheet from its left edge as far as `right`. The hills are level at both edges.
fn background(place: Place, right: Int, top: Int) -> Html {
  lower: Html = if place.is_indoors {
    """
      <path d="M0 620H{right}V{skirting}H0z" fill="{place.lower}"/>
      <path d="M0 614H{right}v9H0zM0 {skirting - 12}H{right}v12H0z" fill="#f3ead2"/>
      """
  } else {
    """
      <path d="M0 600C180 600 240 500 440 500S700 610 860 610 980 530 1120 530 1280 600 1400 600V{skirting}H0z" fill="#aecdc4"/>
      <path d="M0 640C160 640 300 690 460 690S700 600 900 600 1240 640 1400 640V{skirting}H0z" fill="{place.lower}"/>
      """
  }

  "<path d='M0 {top}H{right}V{paper.height}H0z' fill='{place.upper}'/>{lower}\n"
}

// Outdoors there's no doorway to hide the change of ground, so it's cut on the slant.
fn ground(place: Place, right: Int) -> Html {
  slant = if place.is_indoors { 0 } else { 90 }
  """
    <path d="M0 {skirting}H{right}L{right + slant} {paper.height}H0z" fill="{place.ground}"/>
    <path d="M0 816H{right}M0 842H{right}M0 874H{right}M0 918H{right}M0 966H{right}" stroke="{craft.shade}" stroke-width="2" opacity=".12"/>

    """
}

// The end of a wall, with its door swung open by the foam.
fn doorway(top: Int, wall: Str) -> Html {
  craft.raised("""
    <path d="M{threshold + 16} 436l92 22v372l-92 26z" fill="#c4574d"/>
    <path d="M{threshold + 36} 480l52 9v104l-52-2z" fill="#cfe4e4"/><circle cx="{threshold + 94}" cy="660" r="6" fill="#f0cf73"/>
    <path d="M{threshold - 20} {top}h40V430h-40z" fill="{wall}"/>
    <path d="M{threshold - 26} 420h52v16h-10V858h-32V436h-10z" fill="#f3ead2"/>
    <path d="M{threshold - 9} 858h18V{paper.height}h-18z" fill="#c9b48d"/>
    """)
}

fn bunting() -> Html {
  var pennants = List<Html>()
  for number in 0..30 {
    x = 30 + number * 45
    along = number % 10 * 45 + 18
    y = 128 + along * (450 - along) / 900
    tilt = (225 - along) / 9
    pennants.push("""
      <path transform="translate({x + 13} {y}) rotate({tilt})" d="M-17 0h34L0 42z" fill="{craft.color(number % 6).pale}"/>
      """)
  }

  craft.raised("""
    <path d="M25 128q225 112 450 0q225 112 450 0q225 112 450 0" fill="none" stroke="#f3f1e2" stroke-width="2"/>{pennants}
    """)
}

test "the volcano is on the first sheet only" {
  index = each(0..10)
  expect draw(index, 0).text().contains("MY VOLCANO") == (index == 0)
}

test "a sheet begins with the wall and the ground that the one before ended with" {
  index = each(1..10)
  before = place_of(index - 1)
  place = place_of(index)
  svg = draw(index, 0).into_text()
  expect svg.contains(ground(before, threshold).text())
  expect svg.contains(background(before, threshold, 0).text())
    or background(before, paper.width, 0).text() == background(place, paper.width, 0).text()
}

test "the foam goes through the corridor and the car park, and then round the town" {
  expect List.filled_by(8, index => place_of(index))
    == [:hall, :corridor, :car_park, :high_street, :avenue, :park, :harbour, :high_street]
  expect draw(3, 0).text() != draw(7, 0).text()
}
