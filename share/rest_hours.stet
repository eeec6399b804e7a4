// Reads the hours that a dispatcher types for a route's break or suspension.
import calls
import time
import ./day_limit { suspension_limit }
import ./hours { Hours, check_end, check_order, check_quarter_hour, check_start, read_time }
import ./prague { quarter_hour }
import ./rest { DailyBreak }

pub fn read_break(start: time.TimeOfDay, end: time.TimeOfDay) -> DailyBreak {
  check_quarter_hour(start)
  check_quarter_hour(end)
  if start == end {
    fail calls.invalid("A break has to start and end at different times.")
  }

  DailyBreak { start, end }
}

// These follow a booking's rules, but a time that comes twice is read so that the rest is shorter.
pub fn read_suspension(typed: Hours, now: Moment) -> (Moment, Moment) {
  claim if succeeds {
    now.round_down(quarter_hour) <= result.0 < result.1 and now < result.1
  }

  (_, start) = read_time(typed.start_day, typed.start_time)
  check_start(start, now)
  (start, read_suspension_end(start, typed.end_day, typed.end_time, now))
}

pub fn read_suspension_end(
  start: Moment,
  day: time.Date,
  clock: time.TimeOfDay,
  now: Moment,
) -> Moment {
  claim if succeeds { start < result and now < result }

  (end, _) = read_time(day, clock)
  check_end(end, now)
  check_order(start, end)
  suspension_limit(start, now).check(end, now)
  end
}
