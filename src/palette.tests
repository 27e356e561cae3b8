import random

test "a choice is split at its last =, and its kind is tidied as a log's is" {
  (choice, kind) = each(
    ("goal=blue", "goal"),
    (" Goal = BLUE ", "Goal"),
    ("e=mc2=Blue", "e=mc2"),
    ("==blue", "="),
    ("\u{a0}free \t kick\u{a0}=\u{a0}blue", "free kick"),
  )
  expect parse([choice]).chosen == Map.of_pairs([(Text(kind), Paper.blue)])
}

test "a choice needs both halves" {
  choice = each("", "goal", "blue", "=", "goal=", "goal= ", "=blue", " =blue", "goal=blue=")
  expect parse([choice]) fails :missing_half(_)
}

expect parse(["goal= Mauve"]) fails :unknown_color("Mauve")
expect parse(["goal=red", " goal =blue"]) fails :repeated_kind("goal")
expect parse(["goal=red", "goal=red"]) fails :repeated_kind("goal")
expect parse(["goal=blue", "save=red", "Goal=Blue"]) fails :repeated_color(:blue)

type Few = Int where 0 <= it <= 10

test "other kinds take the papers that are left, and then the extra colours from the first" (
  seed: Int,
  named: Few,
) {
  var rng = random.new(seed), papers = List.filled_by(10, at => at)
  rng.shuffle(edit papers)
  var palette = parse(List.filled_by(named, kind => "{kind}={Paper.all[papers[kind]].name}"))

  log = List.filled_by(30, _ => rng.below(20))
  unnamed = Set.of(log.filter(kind => kind >= named)).keys()
  left = papers[named..].sorted() + List.filled_by(20, at => 10 + at)
  for kind in log {
    wanted = if unnamed.find(kind) is some(at) { left[at] } else { papers[kind] }
    expect palette.assign("{kind}") == wanted
  }
}
