import ./helpers { day }

test "a date may have its year first, or its month's name" {
  written = each(
    "2026-01-03",
    "2026/1/3",
    "2026.01.3",
    "2026-1-03",
    "3 Jan 2026",
    "03 JANU 2026",
    "January 3, 2026",
    "jan 03, 2026",
  )
  expect parse(written) == (day("2026-01-03"), 0)
  expect parse("{written} 09:30") == (day("2026-01-03"), 570)
}

test "any date is read in each form, with three or more letters of its month" (date: time.Date) {
  name = time.month_names[date.month - 1].first_bytes(each(3, 4, 9))
  year = date.year.zero_pad(4)
  for written in [
    "{date}",
    "{year}/{date.month}/{date.day}",
    "{date.day} {name.upper_ascii()} {year}",
    "{name} {date.day}, {year}",
  ] {
    expect parse(written) == (date, 0)
  }
}

test "a date that doesn't exist, or would have to be guessed, is refused" {
  expect parse(
    each(
      "2026/2/29",
      "2026/13/1",
      "2026/1",
      "2026/1/",
      "2026/1-3",
      "2026/001/3",
      "2026/1/3/4",
      "12026/1/3",
      "31 Apr 2026",
      "0 Jan 2026",
      "3 Ja 2026",
      "3 Janx 2026",
      "3 Januarys 2026",
      "3 Jan 26",
      "3 Jan",
      "Jan 2026",
      "January 3, 26",
      "January 3, 2026 or so",
      "",
    )
  ) is none
}
