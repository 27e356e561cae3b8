// What the command does with no log, and how it keeps real sheets safe.
import tasks
import server/scenarios { CommandResult, read_file, run_command, write_file }
import ./saving_sheets { leftover_warning }
import ../main { books, march_book, refusal, with_tool }

test "with no log it invents one, and saves it beside the sheets" with scenarios {
  with_tool(() => {
    expect run_command("").stdout.contains("posters/invented/sheet-006.svg: February 2027")
    expect read_file("posters/sheet-001.svg") is none
    expect run_command("posters/invented/invented.csv --print 2").stdout
      == read_file("posters/invented/sheet-002.svg")
    expect run_command("--print 2").stdout == read_file("posters/invented/sheet-002.svg")
    expect run_command("--invent goals --print 1").stdout != run_command("--print 1").stdout
  })
}

test "it names each invented sheet, and says which need taller paper" with scenarios {
  with_tool(() => {
    expect run_command("").stdout == """
      posters/invented/sheet-001.svg: September 2026, 10 events (new)
      posters/invented/sheet-002.svg: October 2026, 15 events (new)
      posters/invented/sheet-003.svg: November 2026, 13 events (new)
      posters/invented/sheet-004.svg: December 2026, 8 events (new)
      posters/invented/sheet-005.svg: January 2027, 10 events (new)
      posters/invented/sheet-006.svg: February 2027, 15 events (new)
      posters/invented/invented.csv: the log

      """
    expect run_command("--invent feeds --sheets 2 -o feeds").stdout == """
      feeds/sheet-001.svg: September 2026, 142 events (new)
      feeds/sheet-002.svg: October 2026, 151 events (new)
      feeds/invented.csv: the log

      """
    write_file(
      "tall.csv",
      """
        2026-01-01,novel,100,Thin
        2026-02-02,novel,4000,Thick
        2026-02-03,comic,4000,Thicker
        """,
    )
    expect run_command("tall.csv --spoon 10").stdout == """
      posters/sheet-001.svg: January 2026, 1 event (new)
      posters/sheet-002.svg: February 2026, 2 events, on taller paper (new)

      """
  })
}

test "an invented log replaces an earlier one, and points out a sheet that's left" with scenarios {
  stdout = """
    wall/sheet-001.svg: September 2026, 10 events (redrawn)
    wall/sheet-002.svg: October 2026, 15 events (new)
    wall/invented.csv: the log

    """
  with_tool(() => {
    for name in ["invented.csv", "sheet-001.svg", "sheet-003.svg"] {
      write_file("wall/{name}", "old\n")
    }

    expect run_command("--sheets 2 --out wall")
      == CommandResult { stdout, stderr: leftover_warning("wall/sheet-003.svg") }
  })
}

fn forgotten_log_refusal(folder: Str) -> CommandResult {
  advice = "Give a log, or - for standard input, or another folder with --out"
  refusal("{folder} has sheets but no invented.csv, so no log is invented there. {advice}", 2)
}

test "forgetting the log doesn't replace my sheets with invented ones" with scenarios {
  with_tool(() => {
    _ = run_command("- --out shelf", input: books + march_book)
    forgetful = "--out shelf {each("", "--invent goals", "--sheets 1", "--colour atlas=red")}"
    expect run_command(forgetful, input: books) == forgotten_log_refusal("shelf")
    expect read_file("shelf/invented.csv") is none and read_file("shelf/sheet-004.svg") is none
    expect run_command("- --out shelf", input: books + march_book).stdout.count("(unchanged)") == 3
  })
}

test "whatever a folder holds, an invented log replaces its sheets only beside an invented.csv"
    with scenarios {
  set_time_limit(120s)
  (option, folder) = each(("", "posters/invented"), ("-o wall", "wall"))
  names = ["sheet-001.svg", "sheet-002.svg", "sheet-003.svg", "invented.csv"]
  held = [each(false, true), each(false, true), each(false, true), each(false, true)]
  with_tool(() => {
    for at, name in names {
      if held[at] { write_file("{folder}/{name}", "mine") }
    }

    before = names.map(name => read_file("{folder}/{name}"))
    result = run_command("{option} --sheets 2")
    after = names.map(name => read_file("{folder}/{name}"))
    expect held[3] or [0, 1, 2].all(at => not held[at] or after[at] == "mine")

    if (held[0] or held[1]) and not held[3] {
      expect result == forgotten_log_refusal(folder) and after == before
    } else {
      expect result.exit_code == 0 and [0, 1, 3].all(at => after[at] != before[at])
    }

    expect run_command("--print 1").exit_code == 0
  })
}

test "an invented run can be repeated or extended, wherever it was interrupted" with scenarios {
  set_time_limit(120s)
  with_tool(() => {
    _ = simulate(() => run_command("-o wall --sheets 1"))
    expect run_command("-o wall --sheets {each(1, 2)}").exit_code == 0
  })
}

test "two invented runs at once don't take each other's sheets for real ones" with scenarios {
  set_time_limit(120s)
  with_tool(() => {
    results =
      simulate(only: [:slow], () => tasks.map_index(2, _ => run_command("-o wall --sheets 1")))
    expect results.all(result => result.exit_code == 0)
  })
}
