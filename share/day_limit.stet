// How far ahead a booking, an extension or a suspension may end, by Prague's calendar.
import calls
import time
import ./prague { quarter_hour }

const max_days = 31

// `subject` and `counted_from` are the words for what's limited, and for the day of `from`.
pub type DayLimit { from: Moment, subject: Literal, counted_from: Literal }

// An end at midnight is on the day that's typed with it, which is the one that begins then.
pub fn exceeds_day_limit(from: Moment, end: Moment) -> Bool {
  time.days_between(prague.day_of(from), prague.day_of(end)) > max_days
}

pub fn latest_end(from: Moment) -> Moment {
  last_day = prague.day_of(from).plus_days(max_days) else panic("it's today, or has a later end")
  prague.span_of(last_day).end - quarter_hour
}

pub fn DayLimit.text(self, now: Moment) -> Text {
  "{@subject}'s last day can be at most {max_days} days after {@counted_from}, so it has to end by {prague.text(latest_end(@from), now)}."
}

pub fn DayLimit.check(self, end: Moment, now: Moment) {
  if exceeds_day_limit(@from, end) { fail calls.invalid("That's too long. {@text(now)}") }
}

pub fn booking_limit(start: Moment) -> DayLimit {
  DayLimit { from: start, subject: "A booking", counted_from: "its first" }
}

pub fn extension_limit(now: Moment) -> DayLimit {
  DayLimit { from: now, subject: "An extension", counted_from: "today" }
}

// Once a suspension has begun, its days count from today, as an extension's do.
pub fn suspension_limit(start: Moment, now: Moment) -> DayLimit {
  counted_from: Literal = if start <= now { "today" } else { "its first" }
  DayLimit { from: max(start, now), subject: "A suspension", counted_from }
}
