// Decides which kind has which colour. Colours go by the numbers that `craft.color` takes.
import unicode
import ./cells { one_line }
import ./craft { Paper }

// A chosen paper is kept for its kind even if the log doesn't have that kind. Otherwise the kind's
// first event would take the paper from another, and change sheets that are finished.
pub type Palette {
  pub readonly chosen: Map<Text, Paper> = Map(),
  others: Map<Text, Size> = Map(),
  next: Size = 0,  // Every colour before this one is taken.
}
  claim every one, paper in @chosen {
    every other, its_paper in @chosen { one == other or paper != its_paper }
  }

  claim every _, color in @others {
    color < @next and every _, paper in @chosen { Int(paper) != color }
  }

  claim @chosen.is_empty() or every one, color in @others {
    every other, its_color in @others { one == other or color != its_color }
  }

pub spec fn Palette.gives(self, kind: Str, color: Int) -> Bool {
  if @chosen.get(kind) is some(paper) {
    Int(paper) == color
  } else {
    @others.get(kind) is some(given) and given == color
  }
}

// It has the same choices as the earlier palette, and no kind's colour has changed.
pub spec fn Palette.follows(self, earlier: Palette) -> Bool {
  identical(@chosen, earlier.chosen)
    and every kind, color in earlier.others { @others.get(kind) == some(color) }
}

pub fn Palette.new() -> Palette { Palette {} }

pub type BadChoice =
  | missing_half(Text)
  | unknown_color(Text)
  | repeated_kind(Text)
  | repeated_color(Paper)

// Each choice is written as KIND=COLOUR.
pub fn parse(choices: [Text]) -> Palette {
  var palette = Palette.new()
  for choice in choices {
    (left, right) = choice.cut_last('=')
    (kind, name) = (one_line(unicode.trim(left)), unicode.trim(right else ""))
    if kind.is_empty() or name.is_empty() { fail BadChoice.missing_half(choice) }
    paper = Paper.from_name(name.lower_ascii()) else fail BadChoice.unknown_color(name)
    if palette.chosen.has(kind) { fail BadChoice.repeated_kind(kind) }
    if palette.is_chosen(Int(paper)) { fail BadChoice.repeated_color(paper) }
    palette.chosen[kind] = paper
  }

  palette
}

fn Palette.is_chosen(self, color: Size) -> Bool { @chosen.any((_, paper) => Int(paper) == color) }

// A kind that has no colour yet takes the first that's free.
pub fn Palette.assign(edit self, kind: Str) -> Size {
  claim @gives(kind, result) and @follows(old self)

  if @chosen.get(kind) is some(paper) { return Int(paper) }
  if @others.get(kind) is some(color) { return color }

  var free = @next
  while @is_chosen(free) { free += 1 }
  @next = free + 1

  // With nothing chosen the hues go round again, as they do on sheets that are already printed.
  given = if @chosen.is_empty() { craft.without_mid_tones(free) } else { free }
  @others[kind] = given
  given
}
