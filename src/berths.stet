// Rules a sheet into equal berths, between the heading and the floor, for flags that have no room
// above their tongues. A flag that's put in a berth wastes none of the others, so a sheet holds as
// many as it has berths, in whatever order they come.
import ./foam
import ./paper { Patch }

// A berth has this much clear paper on every side.
const margin = 1

pub data Berth { patch: Patch, is_above_foam: Bool }

// Columns are counted from the left, and rows up from the floor. Paper can be very tall, so only
// the berths that are taken are listed.
pub type Berths {
  across: Int,
  down: Int,
  row_count: Int,
  crests: List<Int>,  // The y of the top of the foam, in each column.
  taken: Set<(Int, Int)> = Set(),
}

// Each berth is `width` by `height`, and none is above `ceiling`.
pub fn Berths.new(width: Int, height: Int, surface: [Int], ceiling: Int) -> Berths {
  (across, down) = (width + 2 * margin, height + 2 * margin)
  crests = List.filled_by((paper.width - 2 * paper.edge_margin) / across, column => {
    left = paper.edge_margin + column * across
    foam.page_y(surface[left..=left + across].max() else panic("a berth has width"))
  })

  Berths { across, down, row_count: (paper.floor - ceiling - margin) / down, crests }
}

// Takes every berth that this touches.
pub fn Berths.fill(edit self, patch: Patch) {
  Patch { left, top, right, bottom } = patch.grown(margin)
  first_column = (left - paper.edge_margin).floor_div(@across)
  for column in first_column..(right - paper.edge_margin).ceil_div(@across) {
    for row in (paper.floor - bottom).floor_div(@down)..(paper.floor - top).ceil_div(@down) {
      @taken.add((column, row))
    }
  }
}

// The free berths in the rows around `y`. It looks at as many rows as ordinary paper has.
pub fn Berths.free_near(self, y: Int) -> List<Berth> {
  rows = (paper.floor - paper.heading_height - margin) / @down
  first_row = ((paper.floor - y) / @down - rows / 2).clamp(0, @row_count - rows)
  var free = List<Berth>()
  for row in first_row..first_row + rows {
    for column, crest in @crests {
      if @taken.has((column, row)) { continue }
      (left, bottom) = (paper.edge_margin + column * @across, paper.floor - row * @down)
      patch = Patch { left, top: bottom - @down, right: left + @across, bottom }.grown(-margin)
      free.push(Berth { patch, is_above_foam: bottom < crest })
    }
  }

  free
}
