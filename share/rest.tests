import ./times { at, clock }

pub fn daily(start: Str, end: Str) -> DailyBreak {
  DailyBreak { start: clock(start), end: clock(end) }
}

pub fn suspended(start: Moment, end: Moment) -> Suspension {
  Suspension { number: 1, route_id: "1", reason: "Diesel buses", start, end }
}

const nights = Rests { daily_break: daily("23:30", "04:30") }

test "a route rests from the start of its break up to the end" {
  expect nights.is_due(at("2027-03-01 23:30") - 1ms) and not nights.is_due(at("2027-03-01 23:30"))
  expect not nights.is_due(at("2027-03-02 04:30") - 1ms) and nights.is_due(at("2027-03-02 04:30"))
  expect nights.due_from(at("2027-07-01 23:40")) == at("2027-07-02 04:30")
  expect nights.due_from(at("2027-07-01 12:07")) == at("2027-07-01 12:07")
}

test "rests that touch or overlap are one, in whatever order they're listed" {
  suspensions = [
    suspended(at("2027-03-07 08:00"), at("2027-03-07 23:30")),
    suspended(at("2027-03-06 04:30"), at("2027-03-07 12:00")),
  ]
  expect Rests { ..nights, suspensions }.due_from(at("2027-03-05 23:30")) == at("2027-03-08 04:30")
  expect Rests { suspensions }.due_from(at("2027-03-06 04:30")) == at("2027-03-07 23:30")
}

test "a suspension that's called off keeps only the part that had passed" {
  whole = suspended(at("2027-03-06 08:00"), at("2027-03-06 12:00"))
  halfway = Rests { suspensions: [Suspension { ..whole, called_off_at: whole.start + 130m + 20s }] }
  expect halfway.due_from(whole.start) == at("2027-03-06 10:10")
  beforehand = Rests { suspensions: [Suspension { ..whole, called_off_at: whole.start - 1h }] }
  expect beforehand.is_due(whole.start + each(-2h, 0h, 1h))
}

test "a break on the calendar's last night still ends" {
  expect nights.due_from(at("9999-12-31 23:45")) == prague.end_of_calendar
}

// ## Against the ticket's words

// These are the quarter hours from 01:30 to 03:30, around the hour that changes, and two others.
type Quarter = Int where 0 <= it <= 10

fn clock_of(quarter: Quarter) -> time.TimeOfDay {
  minutes = match quarter {
    9 => 23 * 60 + 30
    10 => 0
    else => 90 + 15 * quarter
  }

  time.TimeOfDay.from_ms_since_midnight(minutes * 60_000)
}

fn readings(day: time.Date, typed: time.TimeOfDay) -> (Moment, Moment) {
  prague.moments_at(day, typed) else (prague.moments_at(day, clock("03:00")) else never)
}

test "a break is read so that it's shorter in October, and with 03:00 for a time that's skipped" {
  (start, end) = (clock_of(each(0..11)), clock_of(each(0..11)))
  if start == end { return }
  for text in ["2027-03-27", "2027-06-01", "2027-10-30"] {
    eve = time.Date.parse(text) else never
    spans = [-1, 0, 1].map(offset => {
      day = eve.plus_days(offset) else never
      last_day = if end < start { day.plus_days(1) else never } else { day }
      (readings(day, start).1, readings(last_day, end).0)
    })

    for step in 0..47 * 4 {
      moment = prague.span_of(eve).start + 15m * step + 7m
      expect DailyBreak { start, end }.has(moment) == spans.any(it => it.0 <= moment < it.1)
    }
  }
}
