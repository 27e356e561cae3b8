// What the foam carries off where it's deep, and the cat that steps over it where it's thin.
import markup
import random { Rng }
import ./craft
import ./flow { Sheet }
import ./foam
import ./paper { Patch }
import ./scallops

// Each drawing's origin is where it meets the foam.
type Thing = head_teacher | chair | rosette | trophy | cone | umbrella | duck

const head_teacher: Html = embed "art/head_teacher.svg"
const chair: Html = embed "art/chair.svg"
const rosette: Html = embed "art/rosette.svg"
const trophy: Html = embed "art/trophy.svg"
const cone: Html = embed "art/cone.svg"
const umbrella: Html = embed "art/umbrella.svg"
const duck: Html = embed "art/duck.svg"
const cat: Html = embed "art/cat.svg"
const cat_far_legs: Html = embed "art/cat_far_legs.svg"

fn Thing.drawing(self) -> Html {
  match self {
    :head_teacher => head_teacher
    :chair => chair
    :rosette => rosette
    :trophy => trophy
    :cone => cone
    :umbrella => umbrella
    :duck => duck
  }
}

// Depths of coloured foam, in units.
const floats_head_teacher = 170
const floats_the_rest = 70
const wets_a_cat = 8

const cat_room = 170
const elbow_room = 50

data Floater { thing: Thing, x: Int, y: Int, tilt: Int }

pub type Debris { floaters: List<Floater>, cat_x: Int? }

// `top` is the top of the paper, and the debris keeps off the `obstacles`.
pub fn Debris.new(sheet: Sheet, top: Int, obstacles: [Patch]) -> Debris {
  bed = if sheet.index == 0 { scallops.spill() } else { scallops.dribble() }
  depths = List.filled_by(paper.width, x => (sheet.surface[x] - bed[x]) / foam.per_unit)
  var rng = random.stream(4, sheet.index), taken = copy obstacles, floaters = List<Floater>()

  // The deepest places are filled first, so the head teacher gets the crest.
  var waiting = cargo(sheet.index, edit rng)
  for x in List.filled_by(paper.width / 10 - 3, at => 20 + at * 10).sorted_by(x => -depths[x]) {
    if depths[x] < floats_the_rest { break }
    if depths[x] < floats_head_teacher { waiting.retain(thing => thing != :head_teacher) }
    thing = waiting.first() else break
    floater = afloat(thing, x, sheet.surface, edit rng)
    patch = floater.patch()
    if is_on_sheet(patch, top) and not taken.any(other => other.overlaps(patch)) {
      floaters.push(floater)
      taken.push(patch.grown(elbow_room))
      _ = waiting.remove(0)
    }
  }

  Debris { floaters, cat_x: quietest(sheet.surface) }
}

// The foam picks up new things as it goes, and never puts the old ones down.
fn cargo(sheet_index: Size, edit rng: Rng) -> List<Thing> {
  var extras: List<Thing> = [:trophy, :chair, :rosette]
  if sheet_index >= 2 { extras.push(:cone) }
  if sheet_index >= 3 { extras.extend([Thing.umbrella, Thing.duck]) }
  rng.shuffle(edit extras)
  regulars: List<Thing> = [:head_teacher, :chair, :rosette]
  regulars + extras[..3]
}

// It leans with the foam, and is sunk to the lowest point nearby so that it never hovers.
fn afloat(thing: Thing, x: Int, surface: [Int], edit rng: Rng) -> Floater {
  slope = F64(surface[x - 20] - surface[x + 20]) / F64(40 * foam.per_unit)
  lean = slope.atan().to_degrees().to_int_clamped(-35, 35)
  level = surface[x - 8..x + 9].min() else panic("that's 17 columns")
  Floater { thing, x, y: foam.page_y(level), tilt: lean + rng.between(-10, 10) }
}

fn Floater.patch(self) -> Patch {
  (reach, height) = if @thing == :head_teacher { (74, 146) } else { (40, 78) }
  shift = (F64(@tilt).to_radians().sin() * F64(height) * 0.7).to_int_clamped()
  Patch {
    left: @x - reach + min(shift, 0),
    top: @y - height,
    right: @x + reach + max(shift, 0),
    bottom: @y + 20,
  }
}

fn is_on_sheet(patch: Patch, top: Int) -> Bool {
  patch.left >= 20 and patch.right <= paper.width - 20 and patch.top >= top + paper.heading_height
}

// The middle of the longest stretch that's only a dribble, if a cat fits there.
fn quietest(surface: [Int]) -> Int? {
  dribble = scallops.dribble()
  var run = 0, longest = 0, middle = 0
  for x in 0..paper.width {
    run = if surface[x] - dribble[x] <= wets_a_cat * foam.per_unit { run + 1 } else { 0 }
    if run > longest {
      longest = run
      middle = x - run / 2
    }
  }

  if longest >= cat_room { middle } else { none }
}

pub fn Debris.patches(self) -> List<Patch> {
  var patches = @floaters.map(floater => floater.patch())
  if @cat_x is some(x) {
    patches.push(Patch { left: x - 76, top: paper.floor - 134, right: x + 82, bottom: paper.floor })
  }

  patches
}

// Floating things go behind the foam, so that they hide none of a tongue's area.
pub fn Debris.behind_foam(self) -> Html {
  var pieces = List<Html>()
  for floater in @floaters {
    Floater { thing, x, y, tilt } = floater
    pieces.push("<g transform='translate({x} {y}) rotate({tilt})'>{thing.drawing()}</g>\n")
  }

  if @cat_x is some(x) { pieces.push(on_floor(cat_far_legs, x)) }
  craft.raised(Html.join(pieces))
}

pub fn Debris.before_foam(self) -> Html {
  if @cat_x is some(x) { craft.raised(on_floor(cat, x)) } else { "" }
}

fn on_floor(drawing: Html, x: Int) -> Html {
  "<g transform='translate({x} {paper.floor})'>{drawing}</g>\n"
}
