// Every time in the app is Prague's, so that a phone that's set to another zone can't put a crew
// under live wire.
import time
import tzdata
import zone

const local_zone = tzdata.load("Europe/Prague") else panic("the tz database has Prague")

pub const quarter_hour = 15m

pub fn day_of(moment: Moment) -> time.Date { local_zone.to_local(moment).date }

pub fn time_of(moment: Moment) -> time.TimeOfDay { local_zone.to_local(moment).time }

// A day lasts from `start` up to `end`, which is 23 or 25 hours when the clocks change.
pub data DaySpan { start: Moment, end: Moment }

pub fn span_of(day: time.Date) -> DaySpan {
  start = local_zone.start_of_day(day)
  end = day.plus_days(1).map(next => local_zone.start_of_day(next)) else (start + 24h)
  DaySpan { start, end }
}

// How many whole quarter hours of its day have gone by.
pub fn quarter_of_day(moment: Moment) -> Int {
  (moment - span_of(day_of(moment)).start).ms() / quarter_hour.ms()
}

// The first and the last moment at which the clocks show this time. They differ for one hour in
// October, and there are none for one hour in March.
pub fn moments_at(date: time.Date, clock: time.TimeOfDay) -> (Moment, Moment)? {
  match local_zone.to_moment(zone.LocalTime { date, time: clock }) {
    :unique(only) => (only, only)
    :ambiguous(first, last) => (first, last)
    :skipped(..) => none
  }
}

// The last moment at which the clocks show this time, or 03:00 if they skip it.
pub fn last_moment_at(date: time.Date, clock: time.TimeOfDay) -> Moment {
  match local_zone.to_moment(zone.LocalTime { date, time: clock }) {
    :unique(last) | :ambiguous(_, last) => last
    :skipped(_, later) => later.round_down(1h)
  }
}

// The clocks show no time from here on.
pub const end_of_calendar = time.parse("9999-12-31T23:00:00Z") else panic("that's a valid time")

// The latest times of day that the clocks have shown by some moment, in milliseconds from midnight.
// They only differ in the hour that comes twice.
pub data Shown { at_least_once: Int, for_the_last_time: Int }

pub fn shown_by(moment: Moment) -> Shown {
  local = local_zone.to_local(moment)
  clock = local.time.ms_since_midnight()
  :ambiguous(first, _) = local_zone.to_moment(local)
    else return Shown { at_least_once: clock, for_the_last_time: clock }
  hour_before = clock - clock % 1h.ms() - 1
  if moment == first {
    Shown { at_least_once: clock, for_the_last_time: hour_before }
  } else {
    Shown { at_least_once: hour_before + 1h.ms(), for_the_last_time: clock }
  }
}

pub fn clock_text(moment: Moment) -> Text { local_zone.format("%H:%M", moment) }

pub fn day_text(moment: Moment) -> Text { local_zone.format("%a %-d %b", moment) }

pub fn long_day_text(moment: Moment) -> Text { local_zone.format("%A %-d %B %Y", moment) }

// The year is only given if it isn't this one, which makes a mistyped year stand out.
pub fn text(moment: Moment, now: Moment) -> Text {
  year = day_of(moment).year
  year_text = if year == day_of(now).year { "" } else { " {year}" }
  "{day_text(moment)}{year_text} {clock_text(moment)}"
}

// The day is only given if it isn't the same as at `start`.
pub fn end_text(start: Moment, end: Moment, now: Moment) -> Text {
  if day_of(start) == day_of(end) { clock_text(end) } else { text(end, now) }
}

pub fn period_text(start: Moment, end: Moment, now: Moment) -> Text {
  "{text(start, now)} – {end_text(start, end, now)}"
}
