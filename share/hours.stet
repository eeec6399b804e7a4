// Days and times as they're typed into any form, and the refusals that all forms share.
import calls
import time
import ./prague { quarter_hour }

pub data Hours {
  start_day: time.Date,
  start_time: time.TimeOfDay,
  end_day: time.Date,
  end_time: time.TimeOfDay,
}

pub fn Hours.new(start: Moment, end: Moment) -> Hours {
  Hours {
    start_day: prague.day_of(start),
    start_time: prague.time_of(start),
    end_day: prague.day_of(end),
    end_time: prague.time_of(end),
  }
}

// This reads them as a booking's. `kept_start` is the start of one that's being changed, which may
// be in the past by now.
pub fn Hours.read(self, now: Moment, kept_start: Moment? = none) -> (Moment, Moment) {
  claim if succeeds { result.0 < result.1 and now < result.1 }
  claim if succeeds {
    now.round_down(quarter_hour) <= result.0 or result.0 == kept_start
  }

  (first, last) = read_time(@start_day, @start_time)
  start = if can_start_at(first, now) or first == kept_start { first } else { last }
  if start != kept_start { check_start(start, now) }
  (_, end) = read_time(@end_day, @end_time)
  check_end(end, now)
  check_order(start, end)
  (start, end)
}

// The first and the last moment at which the clocks show that time.
pub fn read_time(day: time.Date, clock: time.TimeOfDay) -> (Moment, Moment) {
  check_quarter_hour(clock)
  prague.moments_at(day, clock)
    else fail calls.invalid("The clocks skip from 02:00 to 03:00 that night. Choose another time.")
}

pub fn check_quarter_hour(clock: time.TimeOfDay) {
  if clock.ms_since_midnight() % quarter_hour.ms() != 0 {
    fail calls.invalid("Times go by quarter hours, such as 08:00 or 08:15.")
  }
}

fn can_start_at(start: Moment, now: Moment) -> Bool { now.round_down(quarter_hour) <= start }

pub fn check_start(start: Moment, now: Moment) {
  if not can_start_at(start, now) { fail calls.invalid("That start has already passed.") }
}

pub fn check_end(end: Moment, now: Moment) {
  if end <= now { fail calls.invalid("That end has already passed.") }
}

pub fn check_order(start: Moment, end: Moment) {
  if end <= start { fail calls.invalid("The end has to be after the start.") }
}

// In the hour that comes twice, a start is read as the first time round and an end as the second.
// These move a start or an end later, if they have to, so that it's read back as itself.
pub fn typable_start(moment: Moment) -> Moment {
  if readings_of(moment).0 == moment { moment } else { moment.round_down(1h) + 1h }
}

pub fn typable_end(moment: Moment) -> Moment { readings_of(moment).1 }

fn readings_of(moment: Moment) -> (Moment, Moment) {
  prague.moments_at(prague.day_of(moment), prague.time_of(moment))
    else panic("the clocks show some time at every moment")
}
