// Draws the foam. Its outlines are written in the heap's own whole numbers, so a tongue has the
// same exact shape in the file, and on both sheets if it crosses a join.
import markup
import random
import ./craft
import ./flow { Piece, Sheet }
import ./foam { Tongue }
import ./paper
import ./scallops

// The plain foam is drawn this far past each edge, so that its shadow crosses the join.
const overhang = 12

const shade = "#331f38"

// The underside of the first sheet's spill, from the floor, up the table's edge, to the crater.
const spill_underside = "H372q-22 0-14 2000q20 1500 12 4500q-8 4000-12 8500q-6-2500-12 300"
  + "q-4-5000-12-4200q-6 600-6 4400q-8-2200-16 400q-18 600-18 3200q-2-1800-10-1400q-6 600-8 5200"
  + "q-4-5200-14-4600q-8 600-6 6400q-6-2600-14-1800q-6 800-4 5600q-4-5600-14-5200q-8 600-6 6000"
  + "q-4-3200-12-2600q-6 600-4 3200q-14-200-14 1400z"

pub fn draw(sheet: Sheet) -> Html {
  var pieces: List<Html> = [plain_foam(sheet.index)]
  for piece in sheet.carried { pieces.push(draw_tongue(piece)) }
  for piece in sheet.poured { pieces.push(draw_tongue(piece)) }
  "<g transform='translate(0 {paper.floor}) scale(1 -.01)'>\n{pieces}</g>\n"
}

fn plain_foam(sheet_index: Size) -> Html {
  dribble = scallops.dribble()
  outline = if sheet_index == 0 {
    left = paper.crater - 26
    "{edge(left, scallops.spill()[left..] + dribble[..overhang])}V0{spill_underside}"
  } else {
    levels = dribble[paper.width - overhang..] + dribble + dribble[..overhang]
    "{edge(-overhang, levels)}V0H{-overhang}z"
  }

  shadow: Html = "<use href='#plain' x='1.8' y='-250' fill='{shade}' opacity='.3'/>"
  "{shadow}<g fill='{craft.cream}'><path id='plain' d='{outline}'/></g>\n"
}

fn draw_tongue(piece: Piece) -> Html {
  tongue = piece.tongue
  color = craft.color(piece.kind_number)
  whole = band(tongue, depth => depth)

  // The colour stops short of the top, which leaves a rim of pale froth.
  body = band(tongue, depth => depth - min(depth / 4, 7 * foam.per_unit))
  """
    {shadow_of(piece)}<g fill="{color.pale}"><path id="tongue-{piece.number}" d="{whole}"/>
    <path fill="{color.main}" d="{body}"/>{bubbles(piece)}</g>

    """
}

// A thin tongue has a thin shadow, or it would black out the ones below.
fn shadow_of(piece: Piece) -> Html {
  drop = min(piece.tongue.thickness.sum() / piece.tongue.thickness.size / 4, 350)
  x = (F64(drop) * 0.007).to_fixed(1)
  "<use href='#tongue-{piece.number}' x='{x}' y='{-drop}' fill='{shade}' opacity='.3'/>"
}

// The outline of the part of a tongue that's within `reach` of its base.
fn band(tongue: Tongue, reach: fn(Int) -> Int) -> Text {
  top = List.filled_by(tongue.base.size, at => tongue.base[at] + reach(tongue.thickness[at]))
  "{edge(tongue.start, top)}{steps(tongue.base.reversed(), -1)}z"
}

fn edge(start: Int, levels: [Int]) -> Text { "M{start} {levels[0]}{steps(levels, 1)}" }

// A line through the levels, a column apart, in which each straight run is one step.
fn steps(levels: [Int], direction: Int) -> Text {
  var path = "l", from = 0
  for at in 1..levels.size {
    rise = levels[at] - levels[at - 1]
    if at + 1 < levels.size and levels[at + 1] - levels[at] == rise { continue }
    path.add("{(at - from) * direction} {levels[at] - levels[from]} ")
    from = at
  }

  path
}

// Dots from a hole punch, stuck wherever there's room for them inside the tongue.
fn bubbles(piece: Piece) -> List<Html> {
  tongue = piece.tongue
  var rng = random.stream(1, piece.number), dots = List<Html>(), at = 8
  while at < tongue.base.size - 8 {
    radius = rng.between(2, 6)
    reach = radius * foam.per_unit
    y = tongue.base[at] + tongue.thickness[at] / 100 * rng.between(15, 75)
    near = List.filled_by(2 * radius + 3, step => at - radius - 1 + step)
    has_room = near.all(column => {
      bottom = tongue.base[column]
      bottom + 200 < y - reach and y + reach < bottom + tongue.thickness[column] * 3 / 4
    })

    if has_room {
      x = tongue.start + at
      dots.push("<ellipse cx='{x}' cy='{y}' rx='{radius}' ry='{reach}' opacity='.55'/>")
    }

    at += rng.between(9, 24)
  }

  dots
}
