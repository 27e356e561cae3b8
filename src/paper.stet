// The measurements that all of the modules share. A unit is 0.3 mm, so a sheet is A3.

pub const width = 1400
pub const height = 990

// How far the floor that the foam runs on is below the top of the paper.
pub const floor = 860

// The middle of the volcano, on the first sheet.
pub const crater = 215

// A position across a sheet, in units from its left edge.
pub type Column = Int where 0 <= it < width

// The heading takes this much from the top of the paper.
pub const heading_height = 108

// Flags keep this far from a sheet's left and right edges.
pub const edge_margin = 6

// A rectangle on a sheet, with y running down the page.
pub data Patch { left: Int, top: Int, right: Int, bottom: Int }

pub fn Patch.overlaps(self, other: Patch) -> Bool {
  @left < other.right and other.left < @right and @top < other.bottom and other.top < @bottom
}

pub fn Patch.grown(self, margin: Int) -> Patch {
  Patch {
    left: @left - margin,
    top: @top - margin,
    right: @right + margin,
    bottom: @bottom + margin,
  }
}
