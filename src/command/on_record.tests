// Sheets as earlier versions printed them. They may be on someone's wall, so no measurement or
// fingerprint in this file may ever be updated, and nor may the logs that they're of.
import codec
import sha256
import server/scenarios { run_command }
import ../helpers { coffees, cup_goals, many_kinds, new_year_books, reading_week }
import ../main { with_tool }
import ../ruler

// The foam at a column, from the floor up: each paper's colour, and the heights of its two edges.
// A shadow has its offset instead.
fn foam_at(svg: Str, column: Int) -> Text {
  shapes = ruler.shapes_of(svg)
  var layers = List<Text>()
  for at, shape in shapes {
    id = shape.get("id")
    if id != "plain" and not id.starts_with("tongue-") { continue }
    whole = shape.spans().get(column) else continue
    if whole.low == whole.high { continue }  // Only its tip is here.

    shadow = shapes.first_where(other => other.get("href") == "#{id}") else panic("it has a shadow")
    (from, to) = (shadow.point(0.0, 0.0), shadow.point(shadow.number("x"), shadow.number("y")))
    var layer = "shadow {to.x - from.x} {to.height - from.height}"
    for paper in shapes[at..=if id == "plain" { at } else { at + 1 }] {
      span = paper.spans()[column]
      layer.add(", {paper.fill} {span.low} {span.high}")
    }

    layers.push(layer)
  }

  layers.join("\n")
}

// The options, a sheet's number and the foam at its right-hand edge.
const printed_joins: List<(Text, Int, Text)> = [
  (
    "books.csv",
    1,
    """
      shadow 180 -250, #fffaea 0 550
      shadow 250 -350, #ffe8ae 550 11373, #f7a91c 550 10673
      """,
  ),
  (
    "books.csv",
    2,
    """
      shadow 180 -250, #fffaea 0 550
      """,
  ),
  (
    "--invent books",
    1,
    """
      shadow 180 -250, #fffaea 0 550
      shadow 250 -350, #dbcbf8 550 6808, #7c55c7 550 6108
      shadow 250 -350, #b2ece0 6808 10944, #16a096 6808 10244
      shadow 250 -350, #ffd6e6 10944 14334, #f272a8 10944 13634
      """,
  ),
  (
    "--invent books",
    2,
    """
      shadow 180 -250, #fffaea 0 550
      shadow 250 -350, #dbcbf8 550 4383, #7c55c7 550 3683
      shadow 250 -350, #ffe8ae 4383 9705, #f7a91c 4383 9005
      """,
  ),
]

test "a sheet that was printed by an earlier version still joins the next" with scenarios {
  (options, number, printed) = printed_joins[each(0..printed_joins.size)]
  with_tool(() => {
    expect foam_at(run_command("{options} --print {number}").stdout, 1400) == printed
    expect foam_at(run_command("{options} --print {number + 1}").stdout, 0) == printed
  })
}

// The start of a sheet's SHA-256.
fn fingerprint(svg: Str) -> Text { codec.hex(sha256.sha256(svg)[..8]) }

// These are from before a toothpick could lean. The last has only just room for its flags.
test "a sheet with room above the foam for all of its flags keeps every byte" with scenarios {
  (options, log, printed) = each(
    ("-", Text(reading_week), "c662f5034c48edb5"),
    ("-", coffees(), "3c7c0433ae9fadfd"),
    ("--invent feeds", "", "678de9302990ea8b"),
    ("-", cup_goals().lines()[..35].join("\n"), "a1a158c3af1367ee"),
  )
  with_tool(() => {
    svg = run_command("{options} --print 1", input: log).stdout
    expect fingerprint(svg) == printed
  })
}

// These are from when the heading had one year, and leave out that line of the card.
test "a log that starts late in December keeps every byte but its first heading" with scenarios {
  (options, printed) = each(
    ("--print 1", "4977080a1a60c101"),
    ("--print 1 --title Books", "57827abb9d880a15"),
    ("--print 2", "b9b58b49c50a42c3"),
  )
  with_tool(() => {
    var svg = run_command("- {options}", input: new_year_books).stdout
    if svg.cut_text(">December ") is (before, some(after)) {
      svg = before.cut_last('<').0 + (after.cut('>').1 else panic("the heading has an end tag"))
    }

    expect fingerprint(svg) == printed
  })
}

// This is from before colours could be chosen.
test "740 kinds keep every byte if no colour is chosen" with scenarios {
  with_tool(() => {
    expect fingerprint(run_command("- --print 1", input: many_kinds()).stdout) == "4a452b8a52e4211b"
  })
}
