// What a run saves and says, and what it leaves of the sheets from an earlier run.
import server/scenarios { CommandResult, read_file, run_command, write_file }
import ../events { Event }
import ../exports { Separator }
import ../helpers { Diary, Step, new_year_books }
import ../main { books, march_book, saved_sheet, with_tool }

test "a later run leaves finished sheets alone, and says what to print" with scenarios {
  title = each("", "--title 'Books I finished'")
  with_tool(() => {
    expect run_command("books.csv {title}").stdout == """
      posters/sheet-001.svg: January 2026, 2 events (new)
      posters/sheet-002.svg: February 2026, 1 event (new)

      """
    january = saved_sheet(0)

    expect run_command("- {title}", input: books + march_book).stdout == """
      posters/sheet-001.svg: January 2026, 2 events (unchanged)
      posters/sheet-002.svg: February 2026, 1 event (unchanged)
      posters/sheet-003.svg: March 2026, 1 event (new)

      """

    write_file("books.csv", books + march_book + "2026-03-20,poems,60\n2026-04-01,atlas,50000\n")
    expect run_command("books.csv {title}").stdout == """
      posters/sheet-001.svg: January 2026, 2 events (unchanged)
      posters/sheet-002.svg: February 2026, 1 event (unchanged)
      posters/sheet-003.svg: March 2026, 2 events (redrawn)
      posters/sheet-004.svg: April 2026, 1 event, on taller paper (new)

      """
    expect saved_sheet(0) == january
  })
}

// The ways in which a log may be kept.
data Layout { separator: Separator, has_header: Bool, is_newest_first: Bool, line_end: LineEnd }

table LineEnd | text: Str {
  unix        | "\n"
  windows     | "\r\n"
  old_mac     | "\r"
}

// If the last event has a note in a fifth column, every other row is padded as a spreadsheet would.
fn Layout.csv(self, log: [Event], has_note: Bool = false) -> Text {
  var rows: List<List<Text>> = log.map(event => [
    "{event.date} {(event.minute / 60).zero_pad(2)}:{(event.minute % 60).zero_pad(2)}",
    "{event.kind}",
    "{event.size}",
    "{event.label}",
  ])
  if has_note { rows[log.size - 1].push("lent to Sam") }
  if @is_newest_first { rows.reverse() }
  if @has_header { rows.insert(0, ["date", "kind", "size", "label"]) }
  for edit row in rows {
    row.grow_to(if has_note { 5 } else { 4 }, "")
  }

  rows.map(row => row.join(@separator.text) + @line_end.text).join("")
}

fn expect_finished_sheets_kept(diary: Diary, later: [Step], layout: Layout, has_note: Bool) {
  command = if diary.spoon.size is some(spoon) { "log.csv --spoon {spoon}" } else { "log.csv" }
  log = diary.log(4)
  finished = diary.sheet_of(log[log.size - 1].date) + 1
  write_file("log.csv", layout.csv(log))
  expect run_command(command).stdout.count("(new)") == finished
  before = List.filled_by(finished, index => saved_sheet(index))

  longer = log + diary.events_after_sheet(finished - 1, later)
  write_file("log.csv", layout.csv(longer, has_note and longer.size > log.size))
  result = run_command(command)
  expect result.exit_code == 0 and result.stdout.count("(unchanged)") == finished
  after = List.filled_by(diary.sheet_of(longer[longer.size - 1].date) + 1, at => saved_sheet(at))
  expect after[..finished] == before
  expect after.sum(svg => svg.count("<title>")) == longer.size
}

test "later rows leave the saved sheets alone, however the log is kept" (
  diary: Diary,
  later: List<Step>,
  layout: Layout,
  has_note: Bool,
) with scenarios {
  with_tool(() => expect_finished_sheets_kept(diary, later.first_items(3), layout, has_note))
}

test "a note in March, which pads the other rows, leaves finished sheets alone" with scenarios {
  unpadded = books + "2026-01-05,comic,90\n"
  padded = books.replace("\n", ",\n")
    + "2026-01-05,comic,90,,\n2026-03-01,novel,210,Persuasion,lent to Sam\n"
  with_tool(() => {
    expect run_command("- --out shelf", input: unpadded).stdout == """
      shelf/sheet-001.svg: January 2026, 3 events (new)
      shelf/sheet-002.svg: February 2026, 1 event (new)

      """
    expect run_command("- --out shelf", input: padded).stdout == """
      shelf/sheet-001.svg: January 2026, 3 events (unchanged)
      shelf/sheet-002.svg: February 2026, 1 event (unchanged)
      shelf/sheet-003.svg: March 2026, 1 event (new)

      """
  })
}

test "a first sheet of two months is finished when the second is over" with scenarios {
  with_tool(() => {
    spoon = each("", "--spoon 20")
    _ = run_command("- {spoon}", input: "2025-12-16,a,100\n")
    both_months = "2025-12-16,a,100\n2026-01-31 23:59,b,300\n"
    expect run_command("- {spoon}", input: both_months).stdout
      == "posters/sheet-001.svg: December 2025 to January 2026, 2 events (redrawn)\n"

    expect run_command("- {spoon}", input: "2026-02-01,c,900\n{both_months}").stdout == """
      posters/sheet-001.svg: December 2025 to January 2026, 2 events (unchanged)
      posters/sheet-002.svg: February 2026, 1 event (new)

      """
  })
}

test "a first sheet over New Year gives both years" with scenarios {
  with_tool(() => {
    expect run_command("-", input: new_year_books).stdout == """
      posters/sheet-001.svg: December 2025 to January 2026, 2 events (new)
      posters/sheet-002.svg: February 2026, 1 event (new)

      """
    expect saved_sheet(0).contains(">December 2025 to January 2026</text>")
  })
}

pub fn leftover_warning(path: Str) -> Text {
  "volcano: {path} and any sheets after it are left from an earlier run\n"
}

test "sheets that are left from a mistyped date are pointed out, and kept" with scenarios {
  with_tool(() => {
    stdout = """
      posters/sheet-001.svg: January 2026, 1 event (new)
      posters/sheet-002.svg: February 2026, 0 events (new)
      posters/sheet-003.svg: March 2026, 0 events (new)
      posters/sheet-004.svg: April 2026, 1 event (new)

      """
    expect run_command("-", input: "2026-01-03,novel,320,Emma\n2026-04-10,poetry,90,Ariel\n")
      == CommandResult { stdout }
    leftovers = [saved_sheet(2), saved_sheet(3)]

    corrected = run_command("-", input: "2026-01-03,novel,320,Emma\n2026-02-10,poetry,90,Ariel\n")
    expect corrected.exit_code == 0 and corrected.stdout == """
      posters/sheet-001.svg: January 2026, 1 event (unchanged)
      posters/sheet-002.svg: February 2026, 1 event (redrawn)

      """
    expect corrected.stderr == leftover_warning("posters/sheet-003.svg")
    expect [saved_sheet(2), saved_sheet(3)] == leftovers
  })
}

// The ways to save some sheets.
table Saving | options: Str | folder: Str {
  by_log     | "-"          | "posters"
  by_count   | "books.csv"  | "posters"
  elsewhere  | "- -o wall"  | "wall"
  invented   | ""           | "posters/invented"
  over_wall  | "-o wall"    | "wall"
}

type SheetCount = Int where 1 <= it <= 3

test "after any runs, I'm told of the first sheet that's left over, and none is removed" (
  runs: [(Saving, SheetCount); 4],
) with scenarios {
  with_tool(() => {
    var most_saved = Map<Text, Int>()
    write_file("wall/invented.csv", "")  // This lets invented sheets replace real ones.
    for (saving, count) in runs {
      sheets = if saving is :by_log | :elsewhere { "" } else { "--sheets {count}" }
      result = run_command("{saving.options} {sheets}", input: "2026-01-01\n2026-0{count}-02\n")
      edit most = most_saved.get_or_insert(saving.folder, 0)
      next = "{saving.folder}/sheet-00{count + 1}.svg"
      expect result.exit_code == 0
      expect result.stderr == if most > count { leftover_warning(next) } else { "" }

      most = max(most, count)
      for number in 1..=most {
        expect read_file("{saving.folder}/sheet-00{number}.svg") is not none
      }
    }

    expect run_command("books.csv --print 1").stderr == ""
  })
}
