// How tests write times. They're all Prague's, and a scene starts on Monday 1 March 2027 at 10:00.
import time
import ./prague

pub fn clock(text: Str) -> time.TimeOfDay { time.TimeOfDay.parse(text) else never }

// This takes a time such as "2027-03-02 08:00". One that comes twice is the first.
pub fn at(text: Str) -> Moment {
  (prague.moments_at(time.Date.parse(text[..10]) else never, clock(text[11..])) else never).0
}

const first_midnight = at("2027-03-01 00:00")

// An hour of that Monday. Those from 24 on are on the following days.
pub fn hour(number: Int) -> Moment { first_midnight + 1h * number }
