// The heap of foam, as a height at each column. Heights are whole hundredths of a unit above the
// floor, and areas are whole cells one unit wide and one hundredth high, so nothing is rounded.
import ./paper { Column }

pub const per_unit = 100
pub const thinnest = 300

// The largest area whose shares can be worked out in an Int.
pub type Area = Int where 0 <= it <= 1_000_000_000_000

// How a tongue's area is shared among the columns between its two tips. It's never longer than a
// sheet, so it reaches no further than the next.
pub type Outline = List<Weight> where 1 <= it.size < paper.width
pub type Weight = Int where 1 <= it <= 1_000_000

// One event's foam, whose edges join a point on each column from `start`. It comes to a tip at both
// ends, so its area is exactly the sum of its thicknesses.
pub type Tongue {
  pub readonly start: Int,
  pub readonly base: List<Int>,
  pub readonly thickness: List<Int>,
}
  claim @base.size == @thickness.size >= 3
  claim @thickness[0] == 0 and @thickness[@thickness.size - 1] == 0
  claim every depth in @thickness { depth >= 0 }

pub fn Tongue.end(self) -> Int { @start + @thickness.size - 1 }

pub fn Tongue.thickness_at(self, column: Int) -> Int { @thickness.get(column - @start) else 0 }

// The column of the right-hand tip.
pub spec fn Tongue.nose(self) -> Int { @start + @thickness.size - 1 }

pub spec fn Tongue.top_at(self, column: Int) -> Int {
  (@base.get(column - @start) else 0) + (@thickness.get(column - @start) else 0)
}

// No part of the tongue is above these heights.
pub spec fn Tongue.is_under(self, levels: [Int]) -> Bool {
  every column in 0..levels.size {
    if @start <= column <= @nose() { @top_at(column) <= levels[column] }
  }
}

// Wherever the two share a column, the upper tongue begins no lower than the top of this one.
pub spec fn Tongue.is_beneath(self, upper: Tongue) -> Bool {
  every column in max(@start, upper.start)..=min(@nose(), upper.nose()) {
    @top_at(column) <= upper.base[column - upper.start]
  }
}

// The same tongue, measured from the next sheet's left edge.
pub fn Tongue.on_next_sheet(take self) -> Tongue {
  claim result.start == old @start - paper.width
  claim result.base == old @base and result.thickness == old @thickness

  Tongue { start: @start - paper.width, base: @base, thickness: @thickness }
}

// The heights over the sheet that's being filled and the one after it, including both outer edges.
pub type Heap { pub readonly levels: List<Int> }
  claim @levels.size == 2 * paper.width + 1

  // The flow never breaks.
  claim every level in @levels { level >= thinnest }

// The heights of the plain foam under the tongues, from a sheet's left edge up to its right.
pub type Bed = List<Int> where it.size == paper.width and every level in it { level >= thinnest }

pub fn Heap.new(first: Bed, later: Bed) -> Heap { Heap { levels: first + later + later[..1] } }

pub fn Heap.pour(edit self, start: Column, area: Area, outline: Outline) -> Tongue {
  claim result.start == start and result.thickness.sum() == area
  claim result.nose() <= start + paper.width

  // The tongue rests on the heap and becomes its new surface, so there's no gap and no overlap.
  claim result.base == (old @levels)[start..start + result.base.size]
  claim every column in 0..@levels.size {
    @levels[column] == (old @levels)[column] + result.thickness_at(column)
  }

  // An event never moves the join with the sheet before, or any foam left of its own date.
  claim every column in 0..=start { @levels[column] == (old @levels)[column] }

  shares = share_out(area, outline)
  tip: List<Int> = [0]
  thickness = tip + shares + tip
  base = copy @levels[start..start + thickness.size]
  for step, depth in thickness { @levels[start + step] += depth }
  Tongue { start, base, thickness }
}

// Moves on to the next sheet.
pub fn Heap.turn_page(edit self, bed: Bed) {
  // The foam enters at the height at which it left, and all that had run over is still there.
  claim @levels[..paper.width + 1] == (old @levels)[paper.width..]

  @levels = @levels[paper.width..] + bed[1..] + bed[..1]
}

// What one column's share loses by rounding is carried to the next.
fn share_out(area: Area, weights: [Weight]) -> List<Int> {
  require weights.size > 0
  claim result.size == weights.size and result.sum() == area
  claim every share in result { share >= 0 }

  whole: Int = weights.sum()
  var shares = List<Int>(), carry = 0
  for at, weight in weights {
    invariant 0 <= carry < whole and shares.sum() * whole + carry == area * weights[..at].sum()

    due = area * weight + carry
    shares.push(due / whole)
    carry = due % whole
  }

  shares
}

// Where a height is on the page.
pub fn page_y(level: Int) -> Int { paper.floor - level.ceil_div(per_unit) }
