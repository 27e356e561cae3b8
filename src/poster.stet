// Sticks the layers of a sheet together, from the back to the front, as an SVG file.
import markup
import ./captions
import ./craft
import ./debris { Debris }
import ./flags
import ./flow { Sheet }
import ./foam
import ./froth
import ./lettering
import ./paper
import ./planting
import ./scenery

// The room that's kept above the foam for the heading and the flags.
const headroom = 190

// Extra paper comes in strips of this height.
const strip = 110

// How much taller than usual the paper has to be, so that it cuts off none of the foam.
pub fn extra_height(surface: [Int]) -> Size {
  claim every level in surface { level <= (paper.floor + result - headroom) * foam.per_unit }
  claim if surface.all(level => level <= 670 * foam.per_unit) { result == 0 }

  peak = surface.max() else return 0
  max(peak.ceil_div(foam.per_unit) + headroom - paper.floor, 0).round_up(strip)
}

pub data Poster { svg: Text, has_covered_flag: Bool }

// This mustn't read the clock or anything else, or a finished sheet could change.
pub fn draw(sheet: Sheet, title: Str = "", unit: Str = "") -> Poster uses nothing {
  top = -extra_height(sheet.surface)
  height = paper.height - top
  fixtures = scenery.keep_clear(sheet.index)
  debris = Debris.new(sheet, top, fixtures)
  planted = planting.plant(sheet, top, fixtures + debris.patches())
  layers: List<Html> = [
    scenery.draw(sheet.index, top),
    debris.behind_foam(),
    froth.draw(sheet),
    debris.before_foam(),
    flags.draw(sheet, planted),
    captions.draw(sheet, top, title, unit),
  ]

  page: Html = """
    <svg xmlns="http://www.w3.org/2000/svg" width="{millimetres(paper.width)}mm" height="{millimetres(height)}mm" viewBox="0 {top} {paper.width} {height}">
    <defs>{craft.definitions}{craft.backing(top, height)}
    <clipPath id="sheet"><rect y="{top}" width="{paper.width}" height="{height}"/></clipPath></defs>
    <g clip-path="url(#sheet)" font-family="{lettering.fonts}" font-weight="bold">
    {layers}
    <rect y="{top}" width="{paper.width}" height="{height}" fill="url(#grain)" pointer-events="none"/>
    </g></svg>

    """
  Poster { svg: page.xml(), has_covered_flag: planted.has_covered_flag() }
}

fn millimetres(units: Int) -> Int { units * 3 / 10 }
