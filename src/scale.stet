// Turns an event's size into an area of paper.
import ./events { Amount, Event, EventSize }
import ./foam { Area }

// A spoonful makes as much foam as a square with sides this long.
pub const spoon_side = 40
const spoon_area = spoon_side * spoon_side * foam.per_unit

// The size of event that counts as one spoonful.
pub type Spoon = Amount where it > 0, "must be more than 0"

// The area is in proportion to the size, to the nearest cell. A spoonful has 160,000 cells, which
// is a square of 12 mm.
pub spec fn is_true_area(area: Int, size: EventSize, spoon: Spoon) -> Bool {
  2 * (area * spoon.units - size.units * 160_000).abs() <= spoon.units
}

// Returns none if the area is too large to work with.
pub fn area_of(size: EventSize, spoon: Spoon) -> Area? {
  claim if result is some(area) { is_true_area(area, size, spoon) }
  claim if size.units <= 6_250_000 * spoon.units { result is not none }

  Area.of(try size.units.mul_div(spoon_area, spoon.units, :half_up))
}

// This much foam fills a month's sheet pleasantly, and leaves room for a few times as much.
const spoons_a_day = 4.0

// A month with fewer events is taken to be a quiet one, so that no one tongue swamps the sheet.
const fewest_a_day = 0.2

// Chooses a round spoon that suits the first sheet's events and days.
pub fn suitable_spoon(first_events: [Event], days: Int) -> Spoon {
  total = first_events.sum(event => F64(event.size.units))
  if total == 0.0 { return 1 }

  per_day = total / F64(first_events.size) * max(F64(first_events.size) / F64(days), fewest_a_day)
  Amount.units(two_figures((per_day / spoons_a_day).to_int_clamped(1)))
}

// A round spoon that's about a quarter larger, or none if there's no such number.
pub fn larger(spoon: Spoon) -> Spoon? {
  Amount.units(two_figures(try spoon.units.checked_add(spoon.units / 4 + 1)))
}

fn two_figures(number: Int) -> Int {
  var step = 1
  while number / step >= 100 { step *= 10 }
  number / step * step
}
