// Draws the foam. Its outlines are written in the heap's own whole numbers, so a tongue has the
// same exact shape in the file, and on both sheets if it crosses a join. Those are hundredths of a
// unit, across as well as up, since a viewer may smear what's scaled more one way than the other.
import markup
import random
import ./craft
import ./flow { Piece, Sheet }
import ./foam { Tongue }
import ./paper
import ./scallops

// The plain foam is drawn this far past each edge, so that its shadow crosses the join.
const overhang = 12

// The underside of the first sheet's spill, from the floor, up the table's edge, to the crater.
const spill_underside = "H37200q-2200 0-1400 2000q2000 1500 1200 4500q-800 4000-1200 8500"
  + "q-600-2500-1200 300q-400-5000-1200-4200q-600 600-600 4400q-800-2200-1600 400"
  + "q-1800 600-1800 3200q-200-1800-1000-1400q-600 600-800 5200q-400-5200-1400-4600"
  + "q-800 600-600 6400q-600-2600-1400-1800q-600 800-400 5600q-400-5600-1400-5200"
  + "q-800 600-600 6000q-400-3200-1200-2600q-600 600-400 3200q-1400-200-1400 1400z"

pub fn draw(sheet: Sheet) -> Html {
  var pieces: List<Html> = [plain_foam(sheet.index)]
  for piece in sheet.carried { pieces.push(draw_tongue(piece)) }
  for piece in sheet.poured { pieces.push(draw_tongue(piece)) }
  "<g transform='translate(0 {paper.floor}) scale(.01 -.01)'>\n{pieces}</g>\n"
}

fn plain_foam(sheet_index: Size) -> Html {
  dribble = scallops.dribble()
  outline = if sheet_index == 0 {
    left = paper.crater - 26
    "{edge(left, scallops.spill()[left..] + dribble[..overhang])}V0{spill_underside}"
  } else {
    levels = dribble[paper.width - overhang..] + dribble + dribble[..overhang]
    "{edge(-overhang, levels)}V0H{across(-overhang)}z"
  }

  shadow: Html = "<use href='#plain' x='180' y='-250' fill='{craft.shade}' opacity='.3'/>"
  "{shadow}<g fill='{craft.cream}'><path id='plain' d='{outline}'/></g>\n"
}

fn draw_tongue(piece: Piece) -> Html {
  tongue = piece.tongue
  color = craft.color(piece.color)
  whole = band(tongue, depth => depth)

  // The colour stops short of the top, which leaves a rim of pale froth.
  body = band(tongue, depth => depth - min(depth / 4, 7 * foam.per_unit))
  """
    {shadow_of(piece)}<g fill="{color.pale}"><path id="tongue-{piece.number}" d="{whole}"/>
    <path fill="{color.main}" d="{body}"/>{bubbles(piece)}</g>

    """
}

// A thin tongue has a thin shadow, or it would black out the ones below.
fn shadow_of(piece: Piece) -> Html {
  drop = min(piece.tongue.thickness.sum() / piece.tongue.thickness.size / 4, 350)
  x = (drop * 7 + 50) / 100 * 10  // This is 0.7 of the drop, to the nearest tenth of a unit.
  "<use href='#tongue-{piece.number}' x='{x}' y='{-drop}' fill='{craft.shade}' opacity='.3'/>"
}

// The outline of the part of a tongue that's within `reach` of its base.
fn band(tongue: Tongue, reach: fn(Int) -> Int) -> Text {
  top = List.filled_by(tongue.base.size, at => tongue.base[at] + reach(tongue.thickness[at]))
  "{edge(tongue.start, top)}{steps(tongue.base.reversed(), -1)}z"
}

fn across(columns: Int) -> Int { columns * foam.per_unit }

fn edge(start: Int, levels: [Int]) -> Text { "M{across(start)} {levels[0]}{steps(levels, 1)}" }

// A line through the levels, a column apart, in which each straight run is one step.
fn steps(levels: [Int], direction: Int) -> Text {
  var path = "l", from = 0
  for at in 1..levels.size {
    rise = levels[at] - levels[at - 1]
    if at + 1 < levels.size and levels[at + 1] - levels[at] == rise { continue }
    path.add("{across(at - from) * direction} {levels[at] - levels[from]} ")
    from = at
  }

  path
}

// Dots from a hole punch, stuck wherever there's room for them inside the tongue.
fn bubbles(piece: Piece) -> List<Html> {
  tongue = piece.tongue
  var rng = random.stream(1, piece.number), dots = List<Html>(), at = 8
  while at < tongue.base.size - 8 {
    radius = rng.between(2, 6)
    reach = radius * foam.per_unit
    y = tongue.base[at] + tongue.thickness[at] / 100 * rng.between(15, 75)
    near = List.filled_by(2 * radius + 3, step => at - radius - 1 + step)
    has_room = near.all(column => {
      bottom = tongue.base[column]
      bottom + 200 < y - reach and y + reach < bottom + tongue.thickness[column] * 3 / 4
    })

    if has_room {
      x = across(tongue.start + at)
      dots.push("<circle cx='{x}' cy='{y}' r='{reach}' opacity='.55'/>")
    }

    at += rng.between(9, 24)
  }

  dots
}
