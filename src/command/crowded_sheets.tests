// Flags on a crowded sheet are kept apart, or else the sheet is pointed out.
import server/scenarios { CommandResult, run_command }
import ../helpers { coffees, cup_goals }
import ../main { saved_sheet, with_tool }
import ../ruler

test "no flag is covered after sixty goals on one day" with scenarios {
  with_tool(() => {
    expect run_command("-", input: cup_goals())
      == CommandResult { stdout: "posters/sheet-001.svg: January 2026, 65 events (new)\n" }
    expect ruler.covered_flags(ruler.shapes_of(saved_sheet(0))) == 0
  })
}

test "no flag is covered where the foam comes near the top of the paper" with scenarios {
  with_tool(() => {
    stdout = """
      posters/sheet-001.svg: January 2026, 31 events (new)
      posters/sheet-002.svg: February 2026, 140 events (new)

      """
    expect run_command("-", input: coffees()) == CommandResult { stdout }
    expect ruler.covered_flags(ruler.shapes_of(saved_sheet(1))) == 0
  })
}

fn crowd_warning(number: Int) -> Text {
  "volcano: sheet {number} has so many events that some flags cover each other\n"
}

test "a sheet that's so full that flags cover each other is pointed out" with scenarios {
  with_tool(() => {
    stdout = "posters/sheet-001.svg: January 2026, 401 events (new)\n"
    expect run_command("-", input: "2026-01-10,cup,1,Cup goal\n".repeat(401))
      == CommandResult { stdout, stderr: crowd_warning(1) }
  })
}

// How many events a month has, and over how many days.
table Month | count: Int | days: Int {
  quiet     | 1          | 1
  bunched   | 80         | 1
  busy      | 420        | 28
  swamped   | 420        | 1
}

test "I'm told once of each sheet that has a covered flag, and of no other" (months: [Month; 2])
    with scenarios {
  set_time_limit(120s)
  var log = ""
  for at, month in months {
    for event in 0..month.count {
      log.add("2026-0{at + 1}-{(1 + event * month.days / month.count).zero_pad(2)},a,1,Goal\n")
    }
  }

  with_tool(() => {
    saving = run_command("- --spoon 10", input: log)
    warnings = List.filled_by(2, at => {
      is_covered = ruler.covered_flags(ruler.shapes_of(saved_sheet(at))) > 0
      if is_covered { crowd_warning(at + 1) } else { "" }
    })

    expect saving.exit_code == 0 and saving.stderr == warnings.join("")
    expect run_command("- --spoon 10 --print 2", input: log)
      == CommandResult { stdout: saved_sheet(1), stderr: warnings[1] }
  })
}
