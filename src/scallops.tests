fn poured(area: Area, seed: Int) -> foam.Tongue {
  var heap = foam.Heap.new(dribble(), dribble()), rng = random.new(seed)
  heap.pour(100, area, outline(heap.levels[100..], area, edit rng))
}

fn crests(heights: [Int]) -> Int {
  var count = 0, is_rising = true
  for at in 1..heights.size {
    if is_rising and heights[at] < heights[at - 1] { count += 1 }
    if heights[at] != heights[at - 1] { is_rising = heights[at] > heights[at - 1] }
  }

  count
}

test "a tongue is one piece, longer than it's thick, with a scalloped top" {
  tongue = poured(each(100_000, 1_000_000, 5_000_000), each(0..5))
  inside = tongue.thickness[1..tongue.thickness.size - 1]
  expect inside.all(depth => 0 < depth < inside.size * foam.per_unit / 2)
  expect crests(List.filled_by(inside.size, at => tongue.base[at + 1] + inside[at])) >= 3
}

test "any area can be poured on any heap" (pours: List<(u8, Area)>) {
  var heap = foam.Heap.new(spill(), dribble()), rng = random.new(0)
  for (start, area) in pours {
    tongue = heap.pour(start, area, outline(heap.levels[start..], area, edit rng))
    expect tongue.thickness.sum() == area
  }
}

test "the spill falls from the crater to a thin dribble" {
  expect spill()[paper.crater] > 315 * foam.per_unit
  expect spill()[700..] == dribble()[700..]
  expect dribble().all(level => level < 15 * foam.per_unit)
}
