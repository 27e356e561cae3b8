// Helpers that the tests of several modules share.
import time

pub fn day(text: Str) -> time.Date { time.Date.parse(text) else panic("not a date") }
