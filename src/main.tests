// These tests run the real main on a simulated machine. This file has the helpers, and tries the
// options and refusals that any log may meet. The rest are in command/, a file for each subject.
import server/scenarios { CommandResult, read_file, run_command, write_file }

// This is the log in README.md.
pub const books =
  "2026-01-03,novel,320,Emma\n2026-01-28 21:30,comic,296,Maus\n2026-02-10,poetry,90,Ariel\n"

pub const march_book = "2026-03-01,novel,210,Persuasion\n"

pub fn with_tool(scene: fn()) {
  scenarios.run(main, autostart: false, files: [("books.csv", books)], scene)
}

pub fn refusal(message: Str, exit_code: u8 = 1) -> CommandResult {
  CommandResult { exit_code, stderr: "volcano: {message}\n" }
}

pub fn saved_sheet(index: Int) -> Text {
  read_file("posters/sheet-{(index + 1).zero_pad(3)}.svg") else panic("that sheet wasn't saved")
}

test "a printed sheet is the same as a saved one, even past the last event" with scenarios {
  with_tool(() => {
    expect run_command("books.csv --sheets 3 -o wall").stdout.contains("March 2026, 0 events")
    expect run_command("- --print 3", input: books).stdout == read_file("wall/sheet-003.svg")
    expect read_file("posters/sheet-003.svg") is none
  })
}

test "a larger spoon brings a tall sheet back to size" with scenarios {
  with_tool(() => {
    expect run_command("books.csv --spoon 0.5").stdout.contains("taller")
    expect not run_command("books.csv --spoon 50").stdout.contains("taller")
  })
}

test "a log that can't be drawn saves nothing" with scenarios {
  with_tool(() => {
    expect run_command("-", input: "") == refusal("the log has no events")
    expect run_command("-", input: books + "soon")
      == refusal("line 4: expected a date such as 2026-03-14 or 2026-03-14 09:30")
    expect run_command("-", input: books + "2026-05-01,a,9e12")
      == refusal("the event on 2026-05-01 is too large to draw, so give a larger --spoon")
    expect run_command("books.csv --sheets 100000")
      == refusal("there are no sheets after the year 9999")
    expect run_command("x") == refusal("\"x\": no such file or folder", 2)

    write_file("latin1.csv", [u8(0xe9)])
    expect run_command("latin1.csv") == refusal("the log isn't UTF-8 text")
    expect read_file("posters/sheet-001.svg") is none

    // Not even an empty folder is left.
    expect run_command("posters") == refusal("\"posters\": no such file or folder", 2)
  })
}

test "a wrong option is refused" with scenarios {
  wrong = each("--spoon 0", "--sheets 0", "--print 0", "--print 1 --sheets 2", "--seed 2")
  with_tool(() => { expect run_command("books.csv {wrong}").exit_code == 2 })
}

test "--list can't go with an option for sheets" with scenarios {
  with_tool(() => {
    result = run_command("books.csv --list {each("--print 1", "--out wall", "--sheets 1")}")
    expect result.exit_code == 2 and result.stdout == ""
  })
}

test "the unit is on every sheet, even of an invented log" with scenarios {
  with_tool(() => {
    options = "{each("books.csv", "")} --spoon 50 --unit pages"
    expect run_command("{options} --sheets 2 -o posters").exit_code == 0
    printed = run_command("{options} --print 2").stdout
    expect [saved_sheet(0), saved_sheet(1), printed].all(svg => svg.contains(">= 50 pages</text>"))
  })
}

test "the title is on every sheet" with scenarios {
  with_tool(() => {
    expect run_command("books.csv -t Bedtime --print {each(1, 2)}").stdout
      .contains(">Bedtime</text>")
  })
}

test "--sheets leaves later events off with no warning, and --out makes its folders"
    with scenarios {
  log = """
    2026-03-16,novel,320,Emma
    2026-04-30 23:59,comic,296,Maus
    2026-06-01,poetry,90,Ariel
    2026-07-01,novel,210,Persuasion

    """
  stdout = """
    new/wall/sheet-001.svg: March to April 2026, 2 events (new)
    new/wall/sheet-002.svg: May 2026, 0 events (new)
    new/wall/sheet-003.svg: June 2026, 1 event (new)

    """
  with_tool(() => {
    expect run_command("- --sheets 3 --out new/wall", input: log) == CommandResult { stdout }
  })
}
