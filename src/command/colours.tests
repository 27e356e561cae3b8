// Choosing the colours of kinds, with --colour.
import server/scenarios { CommandResult, read_file, run_command }
import ./exported_logs { left_out_warning, shelf, shelf_listed, shelf_options }
import ../craft { Paper }
import ../helpers { many_kinds }
import ../main { books, refusal, saved_sheet, with_tool }
import ../ruler

test "the help gives the ten colours" with scenarios {
  with_tool(() => {
    names = Paper.all.map(paper => paper.name)
    expect run_command("--help").stdout.contains("{names[..9].join(", ")} or {names[9]}")
  })
}

test "each name is its paper, on the kind's tongue, flag and key, and nowhere else" with scenarios {
  (name, strong, pale) = each(
    ("red", "#e8493c", "#ffc4b5"),
    ("yellow", "#f7a91c", "#ffe8ae"),
    ("teal", "#16a096", "#b2ece0"),
    ("purple", "#7c55c7", "#dbcbf8"),
    ("pink", "#f272a8", "#ffd6e6"),
    ("blue", "#2f7fd6", "#bddffc"),
    ("green", "#7db932", "#dcf2ae"),
    ("plum", "#a32a5e", "#eeb2cb"),
    ("brown", "#9a6238", "#e8cba8"),
    ("navy", "#34457f", "#b7c1ea"),
  )
  with_tool(() => {
    before = run_command("- --print 1", input: "2026-01-03,goal").stdout
    after = run_command("- --print 1 --colour goal={name}", input: "2026-01-03,goal").stdout
    (usual, chosen) = (before.split('"').list(), after.split('"').list())
    var changes = List<Text>()
    for at, part in chosen {
      if part != usual[at] { changes.push(part) }
    }

    // The tongue's rim and body, the flag's cloth, edge and band, and the key's swatch.
    wanted = [pale, strong, pale, strong, strong, strong].join(" ")
    expect changes.join(" ") == if name == "red" { "" } else { wanted }
  })
}

// The novel and the comic are in January and the poems are in April, with no foam between them.
const books_far_apart = books.replace("01-28 21:30", "01-06").replace("02-10", "04-10")

fn four_sheets(january: Str, april: Str) -> Text {
  """
    posters/sheet-001.svg: January 2026, 2 events ({january})
    posters/sheet-002.svg: February 2026, 0 events (unchanged)
    posters/sheet-003.svg: March 2026, 0 events (unchanged)
    posters/sheet-004.svg: April 2026, 1 event ({april})

    """
}

test "choosing colours redraws just the sheets on which a kind's colour changes" with scenarios {
  with_tool(() => {
    expect run_command("-", input: books_far_apart).stdout.count("(new)") == 4
    for (options, january, april) in [
      ("--colour novel=red --colour ' comic = Yellow '", "unchanged", "unchanged"),
      ("--colour poetry=navy", "unchanged", "redrawn"),
      ("--colour comic=red --colour poetry=navy", "redrawn", "unchanged"),
      ("--colour poetry=navy --colour novel=yellow", "unchanged", "unchanged"),
    ] {
      expect run_command("- {options}", input: books_far_apart)
        == CommandResult { stdout: four_sheets(january, april) }
    }
  })
}

test "the first event of a chosen kind leaves finished sheets alone" with scenarios {
  with_tool(() => {
    command = "- --colour poetry={each("red", "yellow", "navy")} --sheets 4"
    _ = run_command(command, input: books_far_apart.lines()[..2].join("\n"))
    expect run_command(command, input: books_far_apart)
      == CommandResult { stdout: four_sheets("unchanged", "redrawn") }
  })
}

test "an export takes colours as its list does, and the list stays the same" with scenarios {
  with_tool(() => {
    colour = "--colour Paperback=navy"
    expect run_command("- {shelf_options} {colour} --list", input: shelf)
      == run_command("- {shelf_options} --list", input: shelf)

    svg = run_command("- {shelf_options} {colour} --print 1", input: shelf).stdout
    expect svg.contains("#b7c1ea")
    expect svg == run_command("- {colour} --print 1", input: shelf_listed).stdout
  })
}

test "an invented log takes colours, whether it's saved or printed" with scenarios {
  with_tool(() => {
    expect run_command("--invent goals --colour 'free kick=navy' -o posters").exit_code == 0
    expect saved_sheet(0).contains("#b7c1ea")
    expect run_command("--invent goals --colour 'free kick=navy' --print 1")
      == CommandResult { stdout: saved_sheet(0) }
  })
}

test "740 kinds have a colour each if any is chosen" with scenarios {
  with_tool(() => {
    svg = run_command("- --print 1 --colour k400=blue", input: many_kinds()).stdout
    expect Set.of(ruler.flags_of(ruler.shapes_of(svg)).map(flag => flag.band.fill)).size == 740
  })
}

fn absent_warning(kind: Str, color: Str) -> Text {
  "volcano: no event has the kind \"{kind}\", so no foam is {color}\n"
}

test "a chosen kind that isn't in the log is pointed out, and colours nothing" with scenarios {
  with_tool(() => {
    _ = run_command("-", input: books_far_apart)
    (stdout, stderr) = (four_sheets("unchanged", "unchanged"), absent_warning("Novel", "navy"))
    expect run_command("- --colour Novel=navy", input: books_far_apart)
      == CommandResult { stdout, stderr }
  })
}

test "I'm told of each kind that's absent, in a log that's printed, listed or invented"
    with scenarios {
  with_tool(() => {
    command = each("books.csv --print 2", "books.csv --list", "--print 2")
    stderr = absent_warning("atlas", "navy") + absent_warning("Comic", "brown")
    expect run_command("{command} --colour atlas=navy --colour Comic=brown")
      == CommandResult { stdout: run_command(command).stdout, stderr }
  })
}

test "a kind is absent if --only left it out, but not if it's on another sheet" with scenarios {
  with_tool(() => {
    (command, input) =
      ("- --print 1 --colour poetry=red", "date,kind,size,label\n{books_far_apart}")
    expect run_command(command, input: input).stderr == ""
    expect run_command("{command} --only kind=novel", input: input).stderr
      == left_out_warning("2 rows") + absent_warning("poetry", "red")
  })
}

test "a wrong --colour is refused, and nothing else is said or saved" with scenarios {
  (choices, message) = each(
    ("novel", `--colour takes KIND=COLOUR, and not "novel"`),
    ("novel=", `--colour takes KIND=COLOUR, and not "novel="`),
    ("=blue", `--colour takes KIND=COLOUR, and not "=blue"`),
    (
      "novel=mauve",
      `there's no colour "mauve". Choose from red, yellow, teal, purple, pink, blue, green, plum, brown, navy`,
    ),
    ("novel=blue --colour comic=Blue", "--colour gives blue to two kinds"),
    ("atlas=blue --colour atlas=red", `--colour names the kind "atlas" twice`),
  )
  with_tool(() => {
    command = "{each("-", "- --list", "- --print 1", "-o posters")} --colour {choices}"
    expect run_command(command, input: "date,kind,stars\n2026-01-03,novel,5") == refusal(message, 2)
    expect read_file("posters/sheet-001.svg") is none
  })
}
