// What a crew types to reserve wire, and a dispatcher to rest a route. The page reads it for its
// preview as the server does.
import calls
import time
import ./booking { Plan, Work }
import ./network { SectionIds }
import ./prague { quarter_hour }
import ./rest { DailyBreak }

pub data Hours {
  start_day: time.Date,
  start_time: time.TimeOfDay,
  end_day: time.Date,
  end_time: time.TimeOfDay,
}

pub data Request { section_ids: SectionIds, hours: Hours, work: Work }

pub fn Hours.new(start: Moment, end: Moment) -> Hours {
  Hours {
    start_day: prague.day_of(start),
    start_time: prague.time_of(start),
    end_day: prague.day_of(end),
    end_time: prague.time_of(end),
  }
}

pub fn Request.new(plan: Plan) -> Request {
  Request { section_ids: plan.section_ids, hours: Hours(plan.start, plan.end), work: plan.work }
}

// `kept_start` is the start of a booking that's being changed, which may be in the past by now.
pub fn Hours.read(self, now: Moment, kept_start: Moment? = none) -> (Moment, Moment) {
  claim if succeeds { result.0 < result.1 and now < result.1 }
  claim if succeeds {
    now.round_down(quarter_hour) <= result.0 or result.0 == kept_start
  }

  earliest = now.round_down(quarter_hour)
  (first, last) = read_time(@start_day, @start_time)
  start = if first >= earliest or first == kept_start { first } else { last }
  if start < earliest and start != kept_start {
    fail calls.invalid("That start has already passed.")
  }

  end = read_end(@end_day, @end_time, now)
  if end <= start { fail calls.invalid("The end has to be after the start.") }
  (start, end)
}

// The new end for wire that's off.
pub fn read_extension(plan: Plan, day: time.Date, clock: time.TimeOfDay, now: Moment) -> Moment {
  end = read_end(day, clock, now)
  if end <= plan.end {
    fail calls.invalid("Choose a later end. To finish early, just release the wire.")
  }

  if exceeds_day_limit(now, end) {
    fail calls.invalid("That's too long. {extension_limit(now)}")
  }

  end
}

// The sections that stay off once the ticked ones have been handed back.
pub fn read_hand_back(plan: Plan, ticked: [Text]) -> SectionIds {
  claim succeeds == (ticked.size > 0 and every id in ticked { plan.section_ids.has(id) })
  claim if succeeds {
    every id: Text {
      result.has(id) == (plan.section_ids.has(id) and not ticked.has(id))
    }
  }

  if ticked.is_empty() { fail calls.invalid("Tick at least one section.") }
  if ticked.any(id => not plan.section_ids.has(id)) {
    fail calls.invalid("That booking hasn't got one of those sections off.")
  }

  plan.section_ids.filter(id => not ticked.has(id))
}

fn read_end(day: time.Date, clock: time.TimeOfDay, now: Moment) -> Moment {
  (_, end) = read_time(day, clock)
  if end <= now { fail calls.invalid("That end has already passed.") }
  end
}

fn read_time(day: time.Date, clock: time.TimeOfDay) -> (Moment, Moment) {
  check_quarter_hour(clock)
  prague.moments_at(day, clock)
    else fail calls.invalid("The clocks skip from 02:00 to 03:00 that night. Choose another time.")
}

fn check_quarter_hour(clock: time.TimeOfDay) {
  if clock.ms_since_midnight() % quarter_hour.ms() != 0 {
    fail calls.invalid("Times go by quarter hours, such as 08:00 or 08:15.")
  }
}

// In the hour that comes twice, a start is read as the first time round and an end as the second.
// These move a start or an end later, if they have to, so that it's read back as itself.
pub fn typable_start(moment: Moment) -> Moment {
  if readings_of(moment).0 == moment { moment } else { moment.round_down(1h) + 1h }
}

pub fn typable_end(moment: Moment) -> Moment { readings_of(moment).1 }

fn readings_of(moment: Moment) -> (Moment, Moment) {
  prague.moments_at(prague.day_of(moment), prague.time_of(moment))
    else panic("the clocks show some time at every moment")
}

pub fn Request.read(self, now: Moment, kept_start: Moment? = none) -> Plan {
  if @section_ids.is_empty() { fail calls.invalid("Choose at least one section.") }
  if Set.of(@section_ids).size != @section_ids.size {
    fail calls.invalid("Choose each section just once.")
  }

  (start, end) = @hours.read(now, kept_start)
  Plan { section_ids: @section_ids, start, end, work: @work }
}

// ## A route's rests

pub fn read_break(start: time.TimeOfDay, end: time.TimeOfDay) -> DailyBreak {
  check_quarter_hour(start)
  check_quarter_hour(end)
  if start == end {
    fail calls.invalid("A break has to start and end at different times.")
  }

  DailyBreak { start, end }
}

// These follow a booking's rules, but a time that comes twice is read so that the rest is shorter.
pub fn Hours.read_suspension(self, now: Moment) -> (Moment, Moment) {
  claim if succeeds {
    now.round_down(quarter_hour) <= result.0 < result.1 and now < result.1
  }

  (_, start) = read_time(@start_day, @start_time)
  if start < now.round_down(quarter_hour) { fail calls.invalid("That start has already passed.") }
  (start, read_suspension_end(start, @end_day, @end_time, now))
}

// Once a suspension has begun, its days count from today, as an extension's do.
pub fn read_suspension_end(
  start: Moment,
  day: time.Date,
  clock: time.TimeOfDay,
  now: Moment,
) -> Moment {
  claim if succeeds { start < result and now < result }

  (end, _) = read_time(day, clock)
  if end <= now { fail calls.invalid("That end has already passed.") }
  if end <= start { fail calls.invalid("The end has to be after the start.") }
  from = max(start, now)
  if exceeds_day_limit(from, end) {
    fail calls.invalid(
      "That's too long. A suspension's last day can be at most {max_days} days after {if start <= now { "today" } else { "its first" }}, so it has to end by {prague.text(latest_end(from), now)}."
    )
  }

  end
}

// ## The longest booking

const max_days = 31

// An end at midnight is on the day that's typed with it, which is the one that begins then.
pub fn exceeds_day_limit(start: Moment, end: Moment) -> Bool {
  time.days_between(prague.day_of(start), prague.day_of(end)) > max_days
}

pub fn latest_end(start: Moment) -> Moment {
  last_day = prague.day_of(start).plus_days(max_days) else panic("it's today, or has a later end")
  prague.span_of(last_day).end - quarter_hour
}

pub fn check_day_limit(start: Moment, end: Moment, now: Moment) {
  if not exceeds_day_limit(start, end) { return }
  fail calls.invalid(
    "That's too long. A booking's last day can be at most {max_days} days after its first, so it has to end by {prague.text(latest_end(start), now)}."
  )
}

pub fn extension_limit(now: Moment) -> Text {
  "An extension's last day can be at most {max_days} days after today, so it has to end by {prague.text(latest_end(now), now)}."
}
