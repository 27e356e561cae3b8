// How the options read another program's export.
import server/scenarios { CommandResult, read_file, run_command }
import ../exports { Export, Row }
import ../main { refusal, with_tool }

test "an option for reading a log needs one" with scenarios {
  option = each(
    "--list",
    "--date-order dmy",
    "--date a",
    "--time a",
    "--kind a",
    "--size a",
    "--label a",
    "--only a",
    "--decimal point",
  )
  with_tool(() => {
    result = run_command(option)
    expect result.exit_code == 2 and result.stdout == "" and result.stderr.contains("a log")
  })
}

test "options name an export's columns, and the rest get no warning" with scenarios {
  with_tool(() => {
    export = "Title,Binding,Pages,Day,At,Stars\nEmma,Paperback,474,2026/01/03,9:30 PM,5\n"
    options = "--date Day --time At --kind Binding --size Pages --label Title"
    expect run_command("- {options} --list", input: export)
      == CommandResult { stdout: "date,kind,size,label\n2026-01-03 21:30,Paperback,474,Emma\n" }
  })
}

test "a column that's missing is named, beside those that the header has" with scenarios {
  with_tool(() => {
    export = "Title,Number of Pages,Date Read\nEmma,474,2026/01/03\n"
    names = `"Title", "Number of Pages", "Date Read"`
    expect run_command("- --date 'Date Read' --size Length", input: export)
      == refusal("there's no column \"Length\" in the header, which has {names}", 2)
  })
}

test "a date that could be in either order is refused until I say which" with scenarios {
  with_tool(() => {
    goals = "date,kind\n2026/1/3,league\n25/01/2026,cup\n"
    expect run_command("-", input: goals) == refusal(
      "line 3: say whether the day or the month comes first, with --date-order dmy or mdy"
    )
    expect run_command("- --date-order dmy", input: goals)
      == CommandResult { stdout: "posters/sheet-001.svg: January 2026, 2 events (new)\n" }
  })
}

test "--decimal is for the log's sizes, and not for --spoon" with scenarios {
  with_tool(() => {
    expect run_command("- --decimal comma --spoon 20.5 --print 1", input: "2026-01-03;a;1.200,5")
      == run_command("- --spoon 20.5 --print 1", input: "2026-01-03,a,1200.5")
    expect run_command("- --decimal comma", input: "2026-01-03;a;2.5")
      == refusal("line 1: expected a size from 0 to 9.000.000.000.000, such as 320 or 2,5")
  })
}

test "a size in another unit is refused by its line in the export" with scenarios {
  export = """
    Type,Start,Amount,Notes
    Feed,2026-01-03 9:30,"1,200 ml","two
    lines"
    Sleep,2026-01-03 10:00,2 h,
    Feed,2026-01-03 12:30,4 oz,

    """
  options = "--date Start --size Amount --only Type=Feed --decimal point --unit ml"
  wanted = "a size from 0 to 9,000,000,000,000, such as 320 or 2.5, in no unit but ml"
  with_tool(() => {
    expect run_command("- {options} {each("--list", "")}", input: export)
      == refusal("line 5: expected {wanted}")
    expect read_file("posters/sheet-001.svg") is none
  })
}

pub fn left_out_warning(rows: Str) -> Text { "volcano: left out {rows}, as --only asks\n" }

test "I'm told of rows that went even if none is left, and not if none went" with scenarios {
  with_tool(() => {
    log = "date,kind\n2026-01-03,nap\n"
    expect run_command("- --only kind=nap", input: log).stderr == ""
    expect run_command("- --only kind=feed", input: log) == CommandResult {
      exit_code: 1,
      stderr: left_out_warning("1 row") + "volcano: the log has no events\n",
    }
  })
}

pub const shelf: Str = """
  Book Id,Title,Author,ISBN,Binding,Number of Pages,Date Read,Date Added,Exclusive Shelf,My Review
  6,Middlemarch,George Eliot,"=""0141439548\"\"\",Paperback,880,,2026/02/11,to-read,
  5,Ariel,Sylvia Plath,"=""0571086268\"\"\",Paperback,90,2026/02/10,2026/01/02,read,
  4,Ulysses,James Joyce,"=\"\"\"\"\",Hardcover,730,2026/02/01,2026/01/02,gave-up,Not this year
  3,"Girl, Woman, Other",Bernardine Evaristo,"=\"\"\"\"\",Kindle Edition,,2026/01/28,2026/01/02,read,"Twelve lives.
  Loved it."
  2,Emma,Jane Austen,"=""0141439580\"\"\",Paperback,474,2026/01/03,2025/12/20,read,
  1,Matilda,Roald Dahl,"=\"\"\"\"\",Paperback,240,,2025/12/20,read,

  """

pub const shelf_options =
  "--date 'Date Read' --kind Binding --size 'number of pages' --label Title "
    + "--only 'Exclusive Shelf=read' --only 'Date Read'"

pub const shelf_listed: Str = """
  date,kind,size,label
  2026-01-03 00:00,Paperback,474,Emma
  2026-01-28 00:00,Kindle Edition,1,"Girl, Woman, Other"
  2026-02-10 00:00,Paperback,90,Ariel

  """

test "my reading list is read as it was exported, and I'm told how many rows went" with scenarios {
  with_tool(() => {
    expect run_command("- {shelf_options} --list", input: shelf)
      == CommandResult { stdout: shelf_listed, stderr: left_out_warning("3 rows") }
  })
}

test "my reading list's sheets are unchanged by its list, with March's books added" with scenarios {
  with_tool(() => {
    wording = "--unit pages --title 'Books I finished'"
    stdout = """
      posters/sheet-001.svg: January 2026, 2 events (new)
      posters/sheet-002.svg: February 2026, 1 event (new)

      """
    expect run_command("- {shelf_options} {wording}", input: shelf)
      == CommandResult { stdout, stderr: left_out_warning("3 rows") }

    march = """
      "March 1, 2026, 9:15 PM",Paperback,249 pages,Persuasion
      2 mar 2026,Hardcover,96,Sula

      """
    expect run_command("- {wording}", input: shelf_listed + march).stdout == """
      posters/sheet-001.svg: January 2026, 2 events (unchanged)
      posters/sheet-002.svg: February 2026, 1 event (unchanged)
      posters/sheet-003.svg: March 2026, 2 events (new)

      """
  })
}

test "my baby tracker's feeds are read as they were exported" with scenarios {
  export = """
    "Type","Start","Duration","Amount","Notes"
    "Feed","2/1/26 12:05 AM","","90ml",""
    "Sleep","1/31/26 10:00 PM","2:00","soundly",""
    "top-up","1/31/26 9:30:59\u{202f}pm","","30 ML","the ""big"" bottle"
    "Feed","1/31/26 12:05PM","","120.50 ml",""
    "Nappy","","","",""
    "Feed","1/3/26 9:30","","110",""

    """
  options = "--date Start --kind Type --size Amount --label Notes --date-order mdy --unit ml "
    + "--only Type=Feed --only type=Top-Up"
  stdout = """
    date,kind,size,label
    2026-01-03 09:30,Feed,110,
    2026-01-31 12:05,Feed,120.5,
    2026-01-31 21:30,top-up,30,"the ""big"" bottle"
    2026-02-01 00:05,Feed,90,

    """
  with_tool(() => {
    expect run_command("- {options} --list", input: export)
      == CommandResult { stdout, stderr: left_out_warning("2 rows") }
  })
}

test "a German export of runs is read, with its times in a column of their own" with scenarios {
  export = """
    Datum;Uhrzeit;Strecke;Label;Strecke
    03.01.2026 00:00:00;18:05;5.200,5 m;Park; 9
    03.01.2026;7:45;800;;9
    1.2.26 6:10;;12.000m;Wald, nass;9
    4 Sept 2026;;2,50;Flur;9

    """
  options = "--date Datum --time Uhrzeit --size Strecke --date-order dmy --decimal comma --unit m"
  stdout = """
    date,kind,size,label
    2026-01-03 07:45,event,800,
    2026-01-03 18:05,event,5200.5,Park
    2026-02-01 06:10,event,12000,"Wald, nass"
    2026-09-04 00:00,event,2.5,Flur

    """
  with_tool(() => {
    expect run_command("- {options} --list", input: export) == CommandResult { stdout }
  })
}

test "every row of an export is listed as it was meant, or counted as left out" (
  export: Export,
  rows: List<Row>,
) with scenarios {
  entries = exports.entries_from("2026-01-09", rows)
  gone = rows.count(row => not row.activity.is_kept)
  stderr = if gone == 0 { "" } else { left_out_warning(gone.with_noun("row")) }
  with_tool(() => {
    expect run_command("- {export.options()} --unit ml --list", input: export.csv(entries))
      == CommandResult { stdout: export.listed(entries), stderr }
  })
}

test "a bad row anywhere in an export is refused by its line, and nothing is listed" (
  export: Export,
  rows: List<Row>,
  position: u8,
) with scenarios {
  bad = each(
    export.line_of(["", "Feed", "30 Feb 2026"]),
    export.line_of(["", "Feed", "3 Feb 2026", "13:00 PM"]),
    export.line_of(["", "Feed", "3 Feb 2026", "", "4 oz"]),
    export.line_of(["", "Sleep", "", "", "", "7", "8"]),
    "\"Up|Feed|3 Feb 2026\n12\"|Sleep\n".replace("|", export.separator.text),
  )
  written = export.rows(exports.entries_from("2026-01-09", rows))
  at = Int(position) % (written.size + 1)
  before = export.header() + written[..at].join("")
  with_tool(() => {
    input = before + bad + written[at..].join("")
    result = run_command("- {export.options()} --unit ml --list", input: input)
    expect result.exit_code == 1 and result.stdout == ""
    expect result.stderr.starts_with("volcano: line {before.count("\n") + 1}: ")
  })
}

test "an export gives its list's sheets, and next month's export leaves them alone" (
  export: Export,
  rows: List<Row>,
  later: List<Row>,
) with scenarios {
  set_time_limit(120s)
  entries = exports.entries_from("2026-01-09", rows.first_items(3))
  drawing = "--unit ml --title Feeds {each("", "--spoon 250.5")}"
  reading = "- {export.options()} {drawing}"
  with_tool(() => {
    count = run_command(reading, input: export.csv(entries)).stdout.count("(new)")
    listed = run_command("{reading} --list", input: export.csv(entries)).stdout
    again = run_command("- {drawing}", input: listed).stdout
    expect count > 0 and again.count("(unchanged)") == again.count("\n") == count

    longer = entries + exports.entries_from("2026-0{count + 1}-01", later.first_items(2))
    expect run_command(reading, input: export.csv(longer)).stdout.count("(unchanged)") == count
  })
}
