// When a route's buses aren't out. It rests in its daily break and while it's suspended, and is
// otherwise due.
import time
import ./prague { quarter_hour }

// ## Breaks

// These are by Prague's clock. A break that ends before it starts goes on past midnight.
pub data DailyBreak { start: time.TimeOfDay, end: time.TimeOfDay } where start != end

// A start that comes twice counts the second time and an end the first, so the rest is shorter. A
// time that's skipped has passed once it's 03:00.
pub fn DailyBreak.has(self, moment: Moment) -> Bool {
  quarter = moment.round_down(quarter_hour)
  if quarter >= prague.end_of_calendar { return false }
  shown = prague.shown_by(quarter)
  has_started = @start.ms_since_midnight() <= shown.for_the_last_time
  has_ended = @end.ms_since_midnight() <= shown.at_least_once
  if @is_overnight() { has_started or not has_ended } else { has_started and not has_ended }
}

pub fn DailyBreak.text(self) -> Text {
  [@start, @end].map(clock => "{clock.hour.zero_pad(2)}:{clock.minute.zero_pad(2)}").join(" – ")
}

fn DailyBreak.is_overnight(self) -> Bool { @end.ms_since_midnight() < @start.ms_since_midnight() }

fn DailyBreak.covers(self, other: DailyBreak) -> Bool {
  claim if result {
    every moment: Moment { @has(moment) or not other.has(moment) }
  }

  starts_first = @start.ms_since_midnight() <= other.start.ms_since_midnight()
  ends_last = other.end.ms_since_midnight() <= @end.ms_since_midnight()
  if @is_overnight() == other.is_overnight() { return starts_first and ends_last }
  @is_overnight() and (starts_first or ends_last)
}

fn next_quarter(moment: Moment) -> Moment { moment.round_down(quarter_hour) + quarter_hour }

// ## Suspensions

pub type Reason = Text
  where not it.is_blank() and it.char_count() <= 200, "Say why, in up to 200 characters."

pub data Suspension {
  key number: Int,
  route_id: Text,
  reason: Reason,
  start: Moment,
  end: Moment,
  called_off_at: Moment? = none,
} where start < end

// A screen's time goes by whole minutes, and it mustn't show one that's called off as under way.
pub fn Suspension.until(self) -> Moment {
  if @called_off_at is some(at) { min(@end, at.round_down(1m)) } else { @end }
}

pub fn Suspension.has(self, moment: Moment) -> Bool { @start <= moment < @until() }

pub fn Suspension.is_open(self, now: Moment) -> Bool { @called_off_at is none and now < @end }

// What someone did to a suspension, for its history.
pub table SuspensionStep | label: Str {
  suspended              | "Suspended"
  end_changed            | "End changed"
  called_off             | "Called off"
}

// ## All of a route's rests

pub data Rests { daily_break: DailyBreak? = none, suspensions: List<Suspension> = [] }

pub fn Rests.is_in_break(self, moment: Moment) -> Bool {
  @daily_break is some(daily) and daily.has(moment)
}

pub fn Rests.is_due(self, moment: Moment) -> Bool {
  not @is_in_break(moment) and not @suspensions.any(it => it.has(moment))
}

// When each rest begins, after `from` and up to `last`.
pub fn Rests.starts_between(self, from: Moment, last: Moment) -> List<Moment> {
  var starts = @suspensions.map(it => it.start)
  if @daily_break is some(daily) {
    first_day = prague.day_of(from)
    for days in 0..=time.days_between(first_day, prague.day_of(last)) {
      day = first_day.plus_days(days) else panic("it's no later than the last day")
      starts.push(prague.last_moment_at(day, daily.start))
    }
  }

  starts.filter(start => from < start <= last)
}

// The first moment from `from` on at which the route is due, however its rests touch or overlap.
pub fn Rests.due_from(self, from: Moment) -> Moment {
  claim from <= result and @is_due(result)
  claim every moment: Moment {
    if from <= moment < result { not @is_due(moment) }
  }

  var at = from
  loop {
    invariant from <= at and every moment: Moment {
      if from <= moment < at { not @is_due(moment) }
    }

    if @suspensions.first_where(it => it.has(at)) is some(suspension) {
      at = suspension.until()
    } else if @is_in_break(at) {
      at = next_quarter(at)
    } else {
      return at
    }
  }
}

// The first moment from `from` up to `until` at which the route is due, but rested under `was`.
pub fn Rests.first_lost(self, was: Rests, from: Moment, until: Moment) -> Moment? {
  claim if result is some(at) { from <= at < until and @is_due(at) and not was.is_due(at) }
  claim every moment: Moment {
    if from <= moment < until and @is_due(moment) and not was.is_due(moment) {
      result is some(at) and at <= moment
    }
  }

  var first = if was.daily_break is some(daily) { @first_due_in(daily, from, until) } else { until }
  for suspension in was.suspensions {
    if @suspensions.has(suspension) { continue }
    at = @due_from(max(from, suspension.start))
    if suspension.has(at) { first = min(first, at) }
  }

  if first < until { first } else { none }
}

// Returns `until` or later if there's no such moment before it.
fn Rests.first_due_in(self, daily: DailyBreak, from: Moment, until: Moment) -> Moment {
  claim if result < until { from <= result and @is_due(result) and daily.has(result) }
  claim every moment: Moment {
    if from <= moment < min(result, until) { not (@is_due(moment) and daily.has(moment)) }
  }

  if @daily_break is some(own) and own.covers(daily) { return until }

  // Some quarter hour of each day is lost, so this soon ends once the suspensions have.
  var at = @due_from(from)
  while at < until and not daily.has(at) { at = @due_from(next_quarter(at)) }
  at
}
