// The measurements that all of the modules share. A unit is 0.3 mm, so a sheet is A3.

pub const width = 1400
pub const height = 990

// How far the floor that the foam runs on is below the top of the paper.
pub const floor = 860

// The middle of the volcano, on the first sheet.
pub const crater = 215

// A position across a sheet, in units from its left edge.
pub type Column = Int where 0 <= it < width
