import ./helpers { day }

fn sized(count: Size, size: EventSize) -> List<Event> {
  List.filled(count, Event { date: day("2026-01-01"), size })
}

test "a spoonful is a square of 40 units" {
  expect area_of(250, 250) == 160_000
  expect area_of(1, 3) == 53_333
  expect area_of(0, 3) == 0
}

test "an area that's too large is refused" {
  expect area_of(each(7_000_000, 9_000_000_000_000), each(0.000001, 1)) is none
}

test "the spoon is a round number that suits the first sheet" {
  expect suitable_spoon(sized(240, 120), 30) == 240
  expect suitable_spoon(sized(12, 333), 30) == 33
}

test "one event is scaled as if it were one of a few" {
  expect suitable_spoon(sized(1, 320), 30) == suitable_spoon(sized(6, 320), 30)
}

test "the smallest and largest sizes have a spoon" {
  expect suitable_spoon(sized(3, 0), 30) == 1
  expect suitable_spoon(sized(1, 0.000001), 30) == 0.000001
  expect suitable_spoon(sized(500, 9_000_000_000_000), 1) == 9_200_000_000_000
}

test "a larger spoon is larger" (spoon: Spoon) {
  if larger(spoon) is some(next) { expect next > spoon } else { expect spoon > 7_000_000_000_000 }
}
