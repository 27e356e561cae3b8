// These tests run the real main on a simulated machine.
import server/scenarios { CommandResult, read_file, run_command, write_file }
import ./command/exported_logs { left_out_warning, shelf, shelf_listed, shelf_options }
import ./craft { Paper }
import ./helpers { coffees, cup_goals, many_kinds }
import ./ruler

// This is the log in README.md.
pub const books =
  "2026-01-03,novel,320,Emma\n2026-01-28 21:30,comic,296,Maus\n2026-02-10,poetry,90,Ariel\n"

pub const march_book = "2026-03-01,novel,210,Persuasion\n"

pub fn with_tool(scene: fn()) {
  scenarios.run(main, autostart: false, files: [("books.csv", books)], scene)
}

pub fn refusal(message: Str, exit_code: u8 = 1) -> CommandResult {
  CommandResult { exit_code, stderr: "volcano: {message}\n" }
}

pub fn saved_sheet(index: Int) -> Text {
  read_file("posters/sheet-{(index + 1).zero_pad(3)}.svg") else panic("that sheet wasn't saved")
}

test "a printed sheet is the same as a saved one, even past the last event" with scenarios {
  with_tool(() => {
    expect run_command("books.csv --sheets 3 -o wall").stdout.contains("March 2026, 0 events")
    expect run_command("- --print 3", input: books).stdout == read_file("wall/sheet-003.svg")
    expect read_file("posters/sheet-003.svg") is none
  })
}

test "a larger spoon brings a tall sheet back to size" with scenarios {
  with_tool(() => {
    expect run_command("books.csv --spoon 0.5").stdout.contains("taller")
    expect not run_command("books.csv --spoon 50").stdout.contains("taller")
  })
}

test "no flag is covered after sixty goals on one day" with scenarios {
  with_tool(() => {
    expect run_command("-", input: cup_goals())
      == CommandResult { stdout: "posters/sheet-001.svg: January 2026, 65 events (new)\n" }
    expect ruler.covered_flags(ruler.shapes_of(saved_sheet(0))) == 0
  })
}

test "no flag is covered where the foam comes near the top of the paper" with scenarios {
  with_tool(() => {
    stdout = """
      posters/sheet-001.svg: January 2026, 31 events (new)
      posters/sheet-002.svg: February 2026, 140 events (new)

      """
    expect run_command("-", input: coffees()) == CommandResult { stdout }
    expect ruler.covered_flags(ruler.shapes_of(saved_sheet(1))) == 0
  })
}

fn crowd_warning(number: Int) -> Text {
  "volcano: sheet {number} has so many events that some flags cover each other\n"
}

test "a sheet that's so full that flags cover each other is pointed out" with scenarios {
  with_tool(() => {
    stdout = "posters/sheet-001.svg: January 2026, 401 events (new)\n"
    expect run_command("-", input: "2026-01-10,cup,1,Cup goal\n".repeat(401))
      == CommandResult { stdout, stderr: crowd_warning(1) }
  })
}

// How many events a month has, and over how many days.
table Month | count: Int | days: Int {
  quiet     | 1          | 1
  bunched   | 80         | 1
  busy      | 420        | 28
  swamped   | 420        | 1
}

test "I'm told once of each sheet that has a covered flag, and of no other" (months: [Month; 2])
    with scenarios {
  set_time_limit(120s)
  var log = ""
  for at, month in months {
    for event in 0..month.count {
      log.add("2026-0{at + 1}-{(1 + event * month.days / month.count).zero_pad(2)},a,1,Goal\n")
    }
  }

  with_tool(() => {
    saving = run_command("- --spoon 10", input: log)
    warnings = List.filled_by(2, at => {
      is_covered = ruler.covered_flags(ruler.shapes_of(saved_sheet(at))) > 0
      if is_covered { crowd_warning(at + 1) } else { "" }
    })

    expect saving.exit_code == 0 and saving.stderr == warnings.join("")
    expect run_command("- --spoon 10 --print 2", input: log)
      == CommandResult { stdout: saved_sheet(1), stderr: warnings[1] }
  })
}

test "a log that can't be drawn saves nothing" with scenarios {
  with_tool(() => {
    expect run_command("-", input: "") == refusal("the log has no events")
    expect run_command("-", input: books + "soon")
      == refusal("line 4: expected a date such as 2026-03-14 or 2026-03-14 09:30")
    expect run_command("-", input: books + "2026-05-01,a,9e12")
      == refusal("the event on 2026-05-01 is too large to draw, so give a larger --spoon")
    expect run_command("books.csv --sheets 100000")
      == refusal("there are no sheets after the year 9999")
    expect run_command("x") == refusal("\"x\": no such file or folder", 2)

    write_file("latin1.csv", [u8(0xe9)])
    expect run_command("latin1.csv") == refusal("the log isn't UTF-8 text")
    expect read_file("posters/sheet-001.svg") is none

    // Not even an empty folder is left.
    expect run_command("posters") == refusal("\"posters\": no such file or folder", 2)
  })
}

test "a wrong option is refused" with scenarios {
  wrong = each("--spoon 0", "--sheets 0", "--print 0", "--print 1 --sheets 2", "--seed 2")
  with_tool(() => { expect run_command("books.csv {wrong}").exit_code == 2 })
}

test "--list can't go with an option for sheets" with scenarios {
  with_tool(() => {
    result = run_command("books.csv --list {each("--print 1", "--out wall", "--sheets 1")}")
    expect result.exit_code == 2 and result.stdout == ""
  })
}

test "the unit is on every sheet, even of an invented log" with scenarios {
  with_tool(() => {
    options = "{each("books.csv", "")} --spoon 50 --unit pages"
    expect run_command("{options} --sheets 2 -o posters").exit_code == 0
    printed = run_command("{options} --print 2").stdout
    expect [saved_sheet(0), saved_sheet(1), printed].all(svg => svg.contains(">= 50 pages</text>"))
  })
}

// The novel and the comic are in January and the poems are in April, with no foam between them.
const books_far_apart = books.replace("01-28 21:30", "01-06").replace("02-10", "04-10")

fn four_sheets(january: Str, april: Str) -> Text {
  """
    posters/sheet-001.svg: January 2026, 2 events ({january})
    posters/sheet-002.svg: February 2026, 0 events (unchanged)
    posters/sheet-003.svg: March 2026, 0 events (unchanged)
    posters/sheet-004.svg: April 2026, 1 event ({april})

    """
}

test "choosing colours redraws just the sheets on which a kind's colour changes" with scenarios {
  with_tool(() => {
    expect run_command("-", input: books_far_apart).stdout.count("(new)") == 4
    for (options, january, april) in [
      ("--colour novel=red --colour ' comic = Yellow '", "unchanged", "unchanged"),
      ("--colour poetry=navy", "unchanged", "redrawn"),
      ("--colour comic=red --colour poetry=navy", "redrawn", "unchanged"),
      ("--colour poetry=navy --colour novel=yellow", "unchanged", "unchanged"),
    ] {
      expect run_command("- {options}", input: books_far_apart)
        == CommandResult { stdout: four_sheets(january, april) }
    }
  })
}

test "each name is its paper, on the kind's tongue, flag and key, and nowhere else" with scenarios {
  (name, strong, pale) = each(
    ("red", "#e8493c", "#ffc4b5"),
    ("yellow", "#f7a91c", "#ffe8ae"),
    ("teal", "#16a096", "#b2ece0"),
    ("purple", "#7c55c7", "#dbcbf8"),
    ("pink", "#f272a8", "#ffd6e6"),
    ("blue", "#2f7fd6", "#bddffc"),
    ("green", "#7db932", "#dcf2ae"),
    ("plum", "#a32a5e", "#eeb2cb"),
    ("brown", "#9a6238", "#e8cba8"),
    ("navy", "#34457f", "#b7c1ea"),
  )
  with_tool(() => {
    before = run_command("- --print 1", input: "2026-01-03,goal").stdout
    after = run_command("- --print 1 --colour goal={name}", input: "2026-01-03,goal").stdout
    (usual, chosen) = (before.split('"').list(), after.split('"').list())
    var changes = List<Text>()
    for at, part in chosen {
      if part != usual[at] { changes.push(part) }
    }

    // The tongue's rim and body, the flag's cloth, edge and band, and the key's swatch.
    wanted = [pale, strong, pale, strong, strong, strong].join(" ")
    expect changes.join(" ") == if name == "red" { "" } else { wanted }
  })
}

test "the first event of a chosen kind leaves finished sheets alone" with scenarios {
  with_tool(() => {
    command = "- --colour poetry={each("red", "yellow", "navy")} --sheets 4"
    _ = run_command(command, input: books_far_apart.lines()[..2].join("\n"))
    expect run_command(command, input: books_far_apart)
      == CommandResult { stdout: four_sheets("unchanged", "redrawn") }
  })
}

fn absent_warning(kind: Str, color: Str) -> Text {
  "volcano: no event has the kind \"{kind}\", so no foam is {color}\n"
}

test "a chosen kind that isn't in the log is pointed out, and colours nothing" with scenarios {
  with_tool(() => {
    _ = run_command("-", input: books_far_apart)
    (stdout, stderr) = (four_sheets("unchanged", "unchanged"), absent_warning("Novel", "navy"))
    expect run_command("- --colour Novel=navy", input: books_far_apart)
      == CommandResult { stdout, stderr }
  })
}

test "I'm told of each kind that's absent, in a log that's printed, listed or invented"
    with scenarios {
  with_tool(() => {
    command = each("books.csv --print 2", "books.csv --list", "--print 2")
    stderr = absent_warning("atlas", "navy") + absent_warning("Comic", "brown")
    expect run_command("{command} --colour atlas=navy --colour Comic=brown")
      == CommandResult { stdout: run_command(command).stdout, stderr }
  })
}

test "a kind is absent if --only left it out, but not if it's on another sheet" with scenarios {
  with_tool(() => {
    (command, input) =
      ("- --print 1 --colour poetry=red", "date,kind,size,label\n{books_far_apart}")
    expect run_command(command, input: input).stderr == ""
    expect run_command("{command} --only kind=novel", input: input).stderr
      == left_out_warning("2 rows") + absent_warning("poetry", "red")
  })
}

test "an export takes colours as its list does, and the list stays the same" with scenarios {
  with_tool(() => {
    colour = "--colour Paperback=navy"
    expect run_command("- {shelf_options} {colour} --list", input: shelf)
      == run_command("- {shelf_options} --list", input: shelf)

    svg = run_command("- {shelf_options} {colour} --print 1", input: shelf).stdout
    expect svg.contains("#b7c1ea")
    expect svg == run_command("- {colour} --print 1", input: shelf_listed).stdout
  })
}

test "an invented log takes colours, whether it's saved or printed" with scenarios {
  with_tool(() => {
    expect run_command("--invent goals --colour 'free kick=navy' -o posters").exit_code == 0
    expect saved_sheet(0).contains("#b7c1ea")
    expect run_command("--invent goals --colour 'free kick=navy' --print 1")
      == CommandResult { stdout: saved_sheet(0) }
  })
}

test "a wrong --colour is refused, and nothing else is said or saved" with scenarios {
  (choices, message) = each(
    ("novel", `--colour takes KIND=COLOUR, and not "novel"`),
    ("novel=", `--colour takes KIND=COLOUR, and not "novel="`),
    ("=blue", `--colour takes KIND=COLOUR, and not "=blue"`),
    (
      "novel=mauve",
      `there's no colour "mauve". Choose from red, yellow, teal, purple, pink, blue, green, plum, brown, navy`,
    ),
    ("novel=blue --colour comic=Blue", "--colour gives blue to two kinds"),
    ("atlas=blue --colour atlas=red", `--colour names the kind "atlas" twice`),
  )
  with_tool(() => {
    command = "{each("-", "- --list", "- --print 1", "-o posters")} --colour {choices}"
    expect run_command(command, input: "date,kind,stars\n2026-01-03,novel,5") == refusal(message, 2)
    expect read_file("posters/sheet-001.svg") is none
  })
}

test "740 kinds have a colour each if any is chosen" with scenarios {
  with_tool(() => {
    svg = run_command("- --print 1 --colour k400=blue", input: many_kinds()).stdout
    expect Set.of(ruler.flags_of(ruler.shapes_of(svg)).map(flag => flag.band.fill)).size == 740
  })
}

test "the help gives the ten colours" with scenarios {
  with_tool(() => {
    names = Paper.all.map(paper => paper.name)
    expect run_command("--help").stdout.contains("{names[..9].join(", ")} or {names[9]}")
  })
}

test "the title is on every sheet" with scenarios {
  with_tool(() => {
    expect run_command("books.csv -t Bedtime --print {each(1, 2)}").stdout
      .contains(">Bedtime</text>")
  })
}

test "--sheets leaves later events off with no warning, and --out makes its folders"
    with scenarios {
  log = """
    2026-03-16,novel,320,Emma
    2026-04-30 23:59,comic,296,Maus
    2026-06-01,poetry,90,Ariel
    2026-07-01,novel,210,Persuasion

    """
  stdout = """
    new/wall/sheet-001.svg: March to April 2026, 2 events (new)
    new/wall/sheet-002.svg: May 2026, 0 events (new)
    new/wall/sheet-003.svg: June 2026, 1 event (new)

    """
  with_tool(() => {
    expect run_command("- --sheets 3 --out new/wall", input: log) == CommandResult { stdout }
  })
}
