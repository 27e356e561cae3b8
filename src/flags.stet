// Draws the toothpick flags where they were planted.
import markup
import ./cloths { Style, details_of, name_of }
import ./craft
import ./flow { Piece, Sheet }
import ./lettering
import ./paper { Patch }
import ./planting { Flag, Planting }

pub fn draw(sheet: Sheet, planted: Planting) -> Html {
  Planting { style, flags } = planted
  var picks = List<Html>(), cloths = List<Html>()
  for at, flag in flags {
    picks.push(draw_pick(flag, sheet.poured[at], style))
    cloths.push(draw_cloth(flag, sheet.poured[at], style))
  }

  craft.raised("{picks}{cloths}")
}

// One that leans ends halfway up its cloth, since a corner is as near to the next flag.
fn draw_pick(flag: Flag, piece: Piece, style: Style) -> Html {
  Patch { top, bottom, .. } = flag.cloth
  is_upright = flag.hoist == flag.x and bottom < flag.foot
  line = if is_upright { "V{top - 3}" } else { "L{flag.hoist} {(top + bottom) / 2}" }
  """
    <g stroke-width="{style.pick}" stroke-linecap="round"><circle cx="{flag.x}" cy="{flag.foot}" r="{style.pick}" fill="{craft.ink}"/>
    <path id="pick-{piece.number}" d="M{flag.x} {flag.foot}{line}" stroke="#e6bf80"/></g>

    """
}

// A swallowtail of the kind's pale paper, with a band of its colour round the toothpick.
fn draw_cloth(flag: Flag, piece: Piece, style: Style) -> Html {
  Patch { left, top, right, bottom } = flag.cloth
  color = craft.color(piece.color)
  notch = style.height / 3
  flies_right = left == flag.hoist
  (tip, inward) = if flies_right { (right, -notch) } else { (left, notch) }
  band = if flies_right { style.font / 3 } else { -style.font / 3 }
  text_x = left + if flies_right { style.font * 2 / 3 } else { notch + style.font / 4 }

  name = lettering.shortened(name_of(piece), style.letters)
  var words = lettering.write(name, text_x, top + style.font * 9 / 8, style.font, craft.ink)
  if style.subfont is some(font) {
    words.add(lettering.write(details_of(piece), text_x, bottom - font / 2, font, "#5d5068"))
  }

  """
    <g><title>{name_of(piece)} ({piece.event.kind}, {details_of(piece)})</title>
    <path d="M{flag.hoist} {top}L{tip} {top - 1}l{inward} {style.height / 2 + 1}L{tip} {bottom}H{flag.hoist}z" fill="{color.pale}" stroke="{color.main}" stroke-width=".7"/>
    <path d="M{flag.hoist} {top}h{band}V{bottom}H{flag.hoist}z" fill="{color.main}"/>{words}</g>

    """
}
