const now = time.parse("2027-03-01T09:20:00Z") else never  // It's 10:20 in Prague.

fn hours(start: Str, end: Str) -> Hours {
  Hours {
    start_day: time.Date.parse(start[..10]) else never,
    start_time: time.TimeOfDay.parse(start[11..]) else never,
    end_day: time.Date.parse(end[..10]) else never,
    end_time: time.TimeOfDay.parse(end[11..]) else never,
  }
}

fn outcome(start: Str, end: Str) -> Text {
  (from, until) = hours(start, end).read(now) catch refusal { return refusal.message }
  "{time.time_of_day(from).hour} UTC for {(until - from).ms() / 60_000} minutes"
}

test "times are Prague's, in winter and in summer" {
  expect outcome("2027-03-02 08:00", "2027-03-02 09:30") == "7 UTC for 90 minutes"
  expect outcome("2027-07-02 08:00", "2027-07-02 09:30") == "6 UTC for 90 minutes"
}

test "a booking may start in the quarter hour that's under way, and no earlier" {
  expect outcome("2027-03-01 10:15", "2027-03-01 10:30") == "9 UTC for 15 minutes"
  expect outcome("2027-03-01 10:00", "2027-03-01 10:30") == "That start has already passed."
  expect outcome("2027-03-01 10:15", "2027-03-01 10:15") == "That end has already passed."
}

test "a booking that has begun can keep its start" {
  begun = now - 20m
  expect hours("2027-03-01 10:00", "2027-03-01 11:00").read(now, begun).0 == begun
}

test "hours that make no sense are explained" {
  expect outcome("2027-03-02 08:00", each("2027-03-02 08:00", "2027-03-01 23:00"))
    == "The end has to be after the start."
  expect outcome("2027-03-02 08:05", "2027-03-02 09:00").starts_with("Times go by quarter hours")
}

test "the nights when the clocks change" {
  expect outcome("2027-03-28 01:00", "2027-03-28 04:00") == "0 UTC for 120 minutes"
  expect outcome("2027-03-28 02:30", "2027-03-28 04:00").starts_with("The clocks skip")
  expect outcome("2027-10-31 02:15", "2027-10-31 02:30") == "0 UTC for 75 minutes"

  long_day = prague.span_of(time.Date.parse("2027-10-31") else never)
  expect long_day.end - long_day.start == 25h
}

test "a period names its second day and its year only where they differ" {
  expect prague.period_text(now, now + 1h, now) == "Mon 1 Mar 10:20 – 11:20"
  expect prague.period_text(now, now + 14h, now) == "Mon 1 Mar 10:20 – Tue 2 Mar 00:20"
  expect prague.period_text(now, now + 24h * 366, now) == "Mon 1 Mar 10:20 – Wed 1 Mar 2028 10:20"
}

test "a booking can start during the hour that comes twice, the second time round" {
  second_time = time.parse("2027-10-31T01:15:00Z") else never
  expect hours("2027-10-31 02:15", "2027-10-31 04:00").read(second_time + 5m).0 == second_time
}
