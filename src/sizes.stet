// Reads the size in a log's cell.
import ./events { Amount, EventSize }

pub fn parse(cell: Str) -> EventSize? {
  number = try cell.to_float()
  if not (0.0 <= number <= 9e12) { return none }

  // Other programs export sizes such as 0.30000000000000004, which have to be rounded.
  EventSize.of(try (Amount.read(cell) else Amount.from_float(number, :half_even)))
}
