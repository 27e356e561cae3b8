// How a log is read when no option names a column, and the warnings that it gets.
import random
import server/scenarios { CommandResult, read_file, run_command, write_file }
import ../exports { Separator }
import ../main { books, refusal, saved_sheet, with_tool }

test "--list prints the events, and saves nothing" with scenarios {
  with_tool(() => {
    stdout = """
      date,kind,size,label
      2026-01-03 00:00,novel,320,Emma
      2026-01-28 21:30,comic,296,Maus
      2026-02-10 00:00,poetry,90,Ariel

      """
    expect run_command("books.csv --list --title Books --spoon 2") == CommandResult { stdout }
    expect read_file("posters/sheet-001.svg") is none
  })
}

test "--list prints nothing of a log that has a bad row, or no events" with scenarios {
  with_tool(() => {
    expect run_command("- --list", input: books + "soon")
      == refusal("line 4: expected a date such as 2026-03-14 or 2026-03-14 09:30")
    expect run_command("- --list", input: "date\n") == refusal("the log has no events")
  })
}

test "with no header, a label keeps its quotes, and loses only blank cells at its end"
    with scenarios {
  commas = """
    2026-01-03,song,1,David Bowie, "Heroes"
    2026-01-04,song,1,David Bowie, "Heroes" (live),,
    2026-01-05,song,1,She said "yes," twice
    2026-01-06,song,1,"Girl, Woman, Other",
    2026-01-07,song,1,"Emma,"
    "2026-01-08","song","1","Maus","",""
    2026-01-09,song,1,,\u{20}
    2026-01-10,song,1,Ariel,,lent to Sam,

    """
  commas_listed = """
    2026-01-03 00:00,song,1,"David Bowie, ""Heroes\"\"\"
    2026-01-04 00:00,song,1,"David Bowie, ""Heroes"" (live)"
    2026-01-05 00:00,song,1,"She said ""yes,"" twice"
    2026-01-06 00:00,song,1,"Girl, Woman, Other"
    2026-01-07 00:00,song,1,"Emma,"
    2026-01-08 00:00,song,1,Maus
    2026-01-09 00:00,song,1,
    2026-01-10 00:00,song,1,"Ariel,,lent to Sam"

    """
  semicolons = """
    2026-01-03;song;1;Low; "Heroes";;\r
    2026-01-04;song;1;Hello,;\r
    2026-01-05;song;;;;\r

    """
  semicolons_listed = """
    2026-01-03 00:00,song,1,"Low; ""Heroes\"\"\"
    2026-01-04 00:00,song,1,"Hello,"
    2026-01-05 00:00,song,1,

    """
  (log, listed) = each((commas, commas_listed), (semicolons, semicolons_listed))
  with_tool(() => {
    expect run_command("- --list", input: log)
      == CommandResult { stdout: "date,kind,size,label\n{listed}" }
  })
}

test "an untidy log with tabs and no header is read row by row" with scenarios {
  log = "\u{feff}\t\t\n2026-03-02T09:30:59+11:00\tdate\t0\tDate\r2026-03-01\r\n\n"
    + "2026-03-02 9:30\tfilm\t1e3\t \"Up\nand away\"\tagain\t\t\"\"\n"
    + "2026-03-02 09:29\t\"a\tb\"\t\t12\" mix\t\n"
  stdout = """
    date,kind,size,label
    2026-03-01 00:00,event,1,
    2026-03-02 09:29,a b,1,"12"" mix"
    2026-03-02 09:30,date,0,Date
    2026-03-02 09:30,film,1000,Up and away again

    """
  with_tool(() => {
    expect run_command("- --list", input: log) == CommandResult { stdout }
  })
}

test "a quote that's left open is refused, even if a later row closes it" with scenarios {
  log = "2026-03-01,record,1,Help\n2026-03-02,record,1,\"Heroes\n2026-03-03,record,1,The 12\"\n"
  with_tool(() => {
    expect run_command("-", input: log) == refusal("line 2: a quoted cell isn't closed properly")
  })
}

test "a header's columns are read in any order, and the rest are pointed out" with scenarios {
  log = "Size;Mood;\" DATE \";label;size\n2.50;fine;2026-03-14 9:05 pm;Up, up;7\n;;2026-03-02\n"
  stdout = """
    date,kind,size,label
    2026-03-02 00:00,event,1,
    2026-03-14 21:05,event,2.5,"Up, up"

    """
  stderr = """
    volcano: ignoring the column "mood", which isn't date, kind, size or label
    volcano: ignoring the column "size", since an earlier one has that name

    """
  with_tool(() => {
    expect run_command("- --list", input: log) == CommandResult { stdout, stderr }
  })
}

test "a column that isn't drawn is pointed out" with scenarios {
  with_tool(() => {
    expect run_command("-", input: "date,pages\n2026-01-01,300").stderr
      == "volcano: ignoring the column \"pages\", which isn't date, kind, size or label\n"
  })
}

test "a column whose name is already taken is pointed out" with scenarios {
  with_tool(() => {
    expect run_command("-", input: "date,size,Size\n2026-01-01,1,300").stderr
      == "volcano: ignoring the column \"size\", since an earlier one has that name\n"
  })
}

test "a no-break space spoils a column's name, unless an option names any column" with scenarios {
  with_tool(() => {
    write_file("log.csv", "date,Kind\u{a0},size\n2026-01-03,novel,320\n")
    expect run_command("log.csv --list") == CommandResult {
      stdout: "date,kind,size,label\n2026-01-03 00:00,event,320,\n",
      stderr: "volcano: ignoring the column \"kind\u{a0}\", which isn't date, kind, size or label\n",
    }

    expect run_command("log.csv --size size --list")
      == CommandResult { stdout: "date,kind,size,label\n2026-01-03 00:00,novel,320,\n" }
  })
}

fn comma_warning(line: Int, rows: Str) -> Text {
  "volcano: line {line}: a thousands comma may have split the size ({rows}). "
    + "Write sizes without commas, as in 25000\n"
}

test "a size that may have been split at a thousands comma is pointed out" with scenarios {
  steps = "2026-01-02,steps,950\n2026-01-03,steps,10,432\n2026-01-05,steps,8,120,Walk\n"
  films = """
    date,kind,size,label
    2026-01-02,film,103,101 Dalmatians
    2026-01-04,film,119,1917
    2026-01-09,film,117,300
    """
  (log, stderr) =
    each((steps, comma_warning(2, "2 such rows")), (films, comma_warning(4, "1 such row")))
  with_tool(() => {
    stdout = "posters/sheet-001.svg: January 2026, 3 events (new)\n"
    expect run_command("-", input: log) == CommandResult { stdout, stderr }
    expect run_command("- --print 1", input: log)
      == CommandResult { stdout: saved_sheet(0), stderr }
  })
}

// A size as it's written and read, and whether it could be the thousands of a larger one.
table Figure | written: Str | read: Str | is_lead: Bool {
  one_digit  | "8"          | "8"       | true
  three      | "103"        | "103"     | true
  quoted     | "\"10\""     | "10"      | true
  padded     | " 10 "       | "10"      | true
  four       | "1200"       | "1200"    | false
  fraction   | "2.5"        | "2.5"     | false
  signed     | "+10"        | "10"      | false
  blank      | ""           | "1"       | false
}

// A label, and whether it could be the rest of a size.
table Caption | written: Str     | read: Str        | is_rest: Bool {
  three       | "432"            | "432"            | true
  zeros       | "\"000\""        | "000"            | true
  fraction    | "432.5"          | "432.5"          | true
  more        | "\"120,Walk\""   | "120,Walk"       | true
  two         | "42"             | "42"             | false
  four        | "1917"           | "1917"           | false
  titled      | "101 Dalmatians" | "101 Dalmatians" | false
  lettered    | "12a"            | "12a"            | false
  two_lines   | "\"Up\n432\""    | "Up 432"         | false
}

table Header  | names: Str             | is_label_next: Bool {
  unnamed     | "date kind size label" | true
  size_first  | "size label date kind" | true
  label_first | "date kind label size" | false
  apart       | "date size kind label" | false
}

test "every row that may have a split size is counted in one warning, and is drawn as it's read" (
  seed: Int,
) with scenarios {
  (separator, header) = (each(Separator.all), each(Header.all))
  var rows = Figure.all.flat_map(figure => Caption.all.map(caption => (figure, caption)))
  var rng = random.new(seed)
  rng.shuffle(edit rows)
  names = header.names.words().list()
  var log = if header == :unnamed { "\n" } else { "{names.join(separator.text)}\n" }
  var suspects = List<Int>(), titles = List<Text>()

  // The newest row is first, so the first suspect in the file isn't the first in time.
  for at, (figure, caption) in rows {
    if separator == :comma and header.is_label_next and figure.is_lead and caption.is_rest {
      suspects.push(log.count("\n") + 1)
    }

    cells = Map.of_pairs([
      ("date", "2026-01-{28 - at / 4}"),
      ("kind", "a"),
      ("size", Text(figure.written)),
      ("label", Text(caption.written)),
    ])
    log.add("{names.map(name => copy cells[name]).join(separator.text)}\n")
    titles.push("<title>{caption.read} (a, {28 - at / 4} Jan · {figure.read})</title>")
  }

  with_tool(() => {
    result = run_command("- --print 1", input: log)
    expect result.exit_code == 0 and titles.all(title => result.stdout.contains(title))
    expect result.stderr
      == if suspects.first() is some(line) {
        comma_warning(line, suspects.size.with_noun("such row"))
      } else {
        ""
      }
  })
}
