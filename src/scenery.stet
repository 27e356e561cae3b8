// The places that the foam runs through. A place begins a little way into its sheet, so the two
// sides of a join always show the same wall or sky, and nothing else in the scenery touches one.
import markup
import ./craft
import ./paper { Patch }

pub table Place | wall: Str | dado: Str | ground: Str {
  hall          | "#a9cbc6" | "#86b0ad" | "#b07f52"
  corridor      | "#ecd3a2" | "#cfa97e" | "#6f8f88"
}

pub fn place_of(sheet_index: Size) -> Place {
  if sheet_index == 0 { :hall } else { :corridor }
}

const threshold = 64
const skirting = 796

const hall: Html = embed "art/hall.svg"
const volcano: Html = embed "art/volcano.svg"
const corridor: Html = embed "art/corridor.svg"

// The part of the scenery that nothing should be put in front of.
pub fn keep_clear(sheet_index: Size) -> List<Patch> {
  if sheet_index == 0 {
    [Patch { left: 20, top: 460, right: 240, bottom: paper.floor }]
  } else {
    []
  }
}

pub fn draw(sheet_index: Size, top: Int) -> Html {
  place = place_of(sheet_index)
  var layers: List<Html> = [backdrop(place, paper.width, top)]
  if sheet_index > 0 {
    layers.push(backdrop(place_of(sheet_index - 1), threshold, top))
  }

  layers.push(match place {
    :hall => "{hall}{bunting()}{volcano}"
    :corridor => "{corridor}{doorway(top, "#8f7a78")}"
  })

  Html.join(layers)
}

// Covers the sheet from its left edge as far as `right`.
fn backdrop(place: Place, right: Int, top: Int) -> Html {
  """
    <path d="M0 {top}H{right}V{paper.height}H0z" fill="{place.wall}"/>
    <path d="M0 620H{right}V{skirting}H0z" fill="{place.dado}"/>
    <path d="M0 614H{right}v9H0zM0 {skirting - 12}H{right}v12H0z" fill="#f3ead2"/>
    <path d="M0 {skirting}H{right}V{paper.height}H0z" fill="{place.ground}"/>
    <path d="M0 816H{right}M0 842H{right}M0 874H{right}M0 918H{right}M0 966H{right}" stroke="#331f38" stroke-width="2" opacity=".12"/>

    """
}

// The end of a wall, with its door swung open by the foam.
fn doorway(top: Int, wall: Str) -> Html {
  craft.raised("""
    <path d="M{threshold + 16} 436l92 22v372l-92 26z" fill="#c4574d"/>
    <path d="M{threshold + 36} 480l52 9v104l-52-2z" fill="#cfe4e4"/><circle cx="{threshold + 94}" cy="660" r="6" fill="#f0cf73"/>
    <path d="M{threshold - 20} {top}h40V430h-40z" fill="{wall}"/>
    <path d="M{threshold - 26} 420h52v16h-10V858h-32V436h-10z" fill="#f3ead2"/>
    <path d="M{threshold - 9} 858h18V{paper.height}h-18z" fill="#c9b48d"/>
    """)
}

fn bunting() -> Html {
  var pennants = List<Html>()
  for number in 0..30 {
    x = 30 + number * 45
    along = number % 10 * 45 + 18
    y = 128 + along * (450 - along) / 900
    tilt = (225 - along) / 9
    pennants.push("""
      <path transform="translate({x + 13} {y}) rotate({tilt})" d="M-17 0h34L0 42z" fill="{craft.color(number % 6).pale}"/>
      """)
  }

  craft.raised("""
    <path d="M25 128q225 112 450 0q225 112 450 0q225 112 450 0" fill="none" stroke="#f3f1e2" stroke-width="2"/>{pennants}
    """)
}

test "the volcano is on the first sheet only" {
  index = each(0..10)
  expect draw(index, 0).text().contains("MY VOLCANO") == (index == 0)
}

test "a sheet begins with the wall that the one before ended with" {
  index = each(1..10)
  expect draw(index, 0).text().contains(backdrop(place_of(index - 1), threshold, 0).text())
}
