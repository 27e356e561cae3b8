// Makes up a log, for someone who has none. It's written a day at a time from a fixed date, so a
// longer one begins with the shorter one, just as a real log does.
import random { Rng }
import time

pub type Topic = books | feeds | goals

// Life goes round these, for a random number of days each.
table Spell | shortest: Int | longest: Int | books: F64 | feeds: F64 | goals: F64 {
  steady    | 3             | 16           | 0.45       | 6.0        | 0.7
  busy      | 4             | 8            | 1.3        | 9.0        | 2.2
  easing    | 2             | 12           | 0.35       | 5.0        | 0.5
  quiet     | 8             | 15           | 0.0        | 2.0        | 0.0
}

const first_day = time.Date { year: 2026, month: 9, day: 1 }

// Returns CSV text, or none if the months run past the year 9999.
pub fn log(topic: Topic, seed: Int, months: Int) -> Text? {
  last_day = (try first_day.year_month().plus_months(months - 1)).last_day()
  var rng = random.new(seed), text = "date,kind,size,label\n"
  var spell = Spell.steady, days_left = 7
  for date in first_day.through(last_day) {
    if days_left == 0 {
      spell = Spell.all[(Int(spell) + 1) % Spell.all.size]
      days_left = rng.between(spell.shortest, spell.longest)
    }

    days_left -= 1
    a_day = match topic {
      :books => spell.books
      :feeds => spell.feeds
      :goals => spell.goals
    }

    drawn = (a_day + rng.float()).to_int_clamped()
    count = if date == first_day { max(drawn, 1) } else { drawn }
    for turn in 0..count {
      hour = 24 * turn / count
      text.add(match topic {
        :books => "{date},{book(edit rng)}\n"
        :feeds => "{date} {hour.zero_pad(2)}:{rng.below(60).zero_pad(2)},{feed(hour, edit rng)}\n"
        :goals => "{date},{goal(edit rng)}\n"
      })
    }
  }

  text
}

fn one_of(choices: Str, edit rng: Rng) -> Text {
  rng.choice(choices.split('|').list()) else panic("there's always a choice")
}

// The size is in pages.
fn book(edit rng: Rng) -> Text {
  (kind, pages, opening) = match rng.below(5) {
    0 => ("mystery", rng.between(180, 380), "Death by|Who Took the|The Last|The Missing")
    1 => ("fantasy", rng.between(300, 720), "The Iron|Lord|Queen|The Ninth")
    2 => ("science", rng.between(160, 420), "The Quantum|Know Your|The Selfish|Inside the")
    3 => ("comic", rng.between(60, 190), "Captain|Mega|Space|Agent")
    else => ("poetry", rng.between(50, 140), "Ode to a|Winter|O|Moon and")
  }

  things = "Teapot|Badger|Turnip|Piano|Walrus|Crumpet|Comet|Moth|Ladder|Sock|Heron|Trifle|Newt|Kite"
  "{kind},{pages},{one_of(opening, edit rng)} {one_of(things, edit rng)}"
}

// The size is in millilitres.
fn feed(hour: Int, edit rng: Rng) -> Text {
  kind = if hour < 6 {
    "night"
  } else if hour < 12 {
    "morning"
  } else if hour < 18 {
    "afternoon"
  } else {
    "evening"
  }

  millilitres = rng.between(6, 20) * 10
  "{kind},{millilitres},{millilitres} ml"
}

// The size is the distance from goal, in metres.
fn goal(edit rng: Rng) -> Text {
  (kind, metres) = match rng.below(6) {
    0 | 1 => ("tap-in", rng.between(3, 7))
    2 => ("header", rng.between(5, 12))
    3 => ("penalty", 11)
    4 => ("volley", rng.between(10, 24))
    else => ("free kick", rng.between(20, 34))
  }

  "{kind},{metres},{one_of("Asha|Ben|Cleo|Dev|Effie|Kofi|Mo|Yuki", edit rng)} {rng.between(1, 90)}'"
}
