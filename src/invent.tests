import ./reader

fn invented(topic: Topic, seed: Int, months: Int) -> Text {
  log(topic, seed, months) else panic("that's not too many months")
}

test "an invented log can be read, and starts on its first day" (topic: Topic, seed: Int) {
  expect reader.parse(invented(topic, seed, 1)).events[0].date == first_day
}

test "a longer log begins with the shorter one" (topic: Topic, seed: Int) {
  expect invented(topic, seed, 3).starts_with(invented(topic, seed, 2))
}

test "another seed gives another log" {
  topic = each(Topic.all)
  expect invented(topic, 1, 1) != invented(topic, 2, 1)
}
