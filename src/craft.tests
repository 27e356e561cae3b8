// What a screen shows for a colour, as 0xRRGGBB, by the formula in CSS.
fn shown(written: Str) -> Int {
  if written.strip_prefix("#") is some(digits) {
    return Int(digits.parse_digits(16) else panic("not hexadecimal"))
  }

  numbers = written.trim_prefix("hsl(").trim_suffix(")").replace("%", "")
  parts = numbers.split(',').map(part => part.to_float() else panic("not a number"))
  (hue, saturation, lightness) = (parts[0], parts[1] / 100.0, parts[2] / 100.0)
  var packed = 0
  for offset in [0.0, 8.0, 4.0] {
    turn = offset + hue / 30.0
    hour = if turn < 12.0 { turn } else { turn - 12.0 }
    slope = min(hour - 3.0, 9.0 - hour).clamp(-1.0, 1.0)
    level = lightness - saturation * min(lightness, 1.0 - lightness) * slope
    packed = packed * 256 + (level * 255.0).round().to_int_clamped(0, 255)
  }

  packed
}

test "no two of the first 300,000 colours are the same on a screen" {
  expect Set.of(List.filled_by(300_000, number => shown(color(number).main))).size == 300_000
}
