// What a log is made of, however it was written.
import time

pub type Amount = Decimal(6)
pub type EventSize = Amount where it >= 0

pub data Event {
  date: time.Date,
  minute: MinuteOfDay = 0,
  kind: Text = "event",
  size: EventSize = 1,
  label: Text = "",
}

pub type MinuteOfDay = Int where 0 <= it < 1440

pub spec fn is_in_order(events: [Event]) -> Bool {
  every later in 0..events.size {
    every earlier in 0..later { minutes_of(events[earlier]) <= minutes_of(events[later]) }
  }
}

pub spec fn minutes_of(event: Event) -> Int { event.date.day_number() * 1440 + event.minute }
