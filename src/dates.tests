import ./helpers { day }

test "a date may have its year first, or its month's name" {
  written = each(
    "2026-01-03",
    "2026/1/3",
    "2026.01.3",
    "2026-1-03",
    "3 Jan 2026",
    "03 JANU 2026",
    "January 3, 2026",
    "jan 03, 2026",
  )
  expect parse(written) == (day("2026-01-03"), 0)
  expect parse("{written} 09:30") == (day("2026-01-03"), 570)
}

test "any date is read in each form, with three or more letters of its month" (date: time.Date) {
  name = time.month_names[date.month - 1].first_bytes(each(3, 4, 9))
  year = date.year.zero_pad(4)
  for written in [
    "{date}",
    "{year}/{date.month}/{date.day}",
    "{date.day} {name.upper_ascii()} {year}",
    "{name} {date.day}, {year}",
  ] {
    expect parse(written) == (date, 0)
  }
}

test "a date that doesn't exist, or would have to be guessed, is refused" {
  expect parse(
    each(
      "2026/2/29",
      "2026/13/1",
      "2026/1",
      "2026/1/",
      "2026/1-3",
      "2026/001/3",
      "2026/1/3/4",
      "12026/1/3",
      "31 Apr 2026",
      "0 Jan 2026",
      "3 Ja 2026",
      "3 Janx 2026",
      "3 Januarys 2026",
      "3 Jan 26",
      "3 Jan",
      "Jan 2026",
      "January 3, 26",
      "January 3, 2026 or so",
      "",
    )
  ) is none
}

test "a time may follow any date, after a space or a comma and a space" {
  date = each("2026-01-03", "2026/1/3", "3 Jan 2026", "January 3, 2026")
  (clock, minute) = each(
    ("9:30", 570),
    ("9:30:15 pm", 1290),
    ("12:05 AM", 5),
    ("12:05PM", 725),
    ("09:30:59.5 Pm -0800", 1290),
  )
  expect parse("{date}{each(" ", ", ")}{clock}") == (day("2026-01-03"), minute)
}

test "each minute of the day is read from both clocks, with any space before AM or PM" {
  space = each("", " ", "  ", "\u{a0}", "\u{2009}", "\u{202f}")
  hours = [12, 1, 2, 3, 4, 5, 6, 7, 8, 9, 10, 11]
  for minute in 0..1440 {
    (hour, past) = (minute / 60, (minute % 60).zero_pad(2))
    half = if minute < 720 { "AM" } else { "pm" }
    expect parse_time("{hour}:{past}") == minute
    expect parse_time("{hours[hour % 12]}:{past}{space}{half}") == minute
  }
}

test "a time that no clock shows is refused" {
  clock = each("13:00 PM", "13:00 AM", "0:30 PM", "24:00", "9:60", "9:3", "9 PM", "PM", "9:30 PMs")
  expect parse("2026-01-03 {clock}") is none
}

test "a comma after a date needs a space and a time" {
  expect parse("2026-01-03{each(",", ", ", ",9:30", ", 9:30, 10:15", ", novel")}") is none
}

test "a date of three numbers is read in the order that's given, and never without one" (
  date: time.Date,
) {
  (mark, width) = (each("/", ".", "-"), each(1, 2))
  (day, month) = (date.day.zero_pad(width), date.month.zero_pad(width))
  (order, start) = each((DateOrder.dmy, [day, month]), (DateOrder.mdy, [month, day]))
  written = "{start.join(mark)}{mark}{date.year.zero_pad(4)}"
  expect parse(written, order) == (date, 0)
  expect parse(written) is none and needs_order(written)
  expect parse("{date}", order) == (date, 0) and not needs_order("{date}")
}

test "a year of two digits is from 2000 to 2099" {
  (written, date) = each(("00", "2000-01-03"), ("26", "2026-01-03"), ("99", "2099-01-03"))
  expect parse("3/1/{written}, 9:30 AM", :dmy) == (day(date), 570)
}

test "a date that doesn't fit the order is refused, and isn't tried in the other" {
  expect parse("25/01/2026", :mdy) is none and parse("01/25/2026", :dmy) is none
  expect parse(each("3/1/6", "3/1/026", "3/1", "3/1.26", "003/1/26", "3 Jan 26"), :dmy) is none
}
