// When a route's buses aren't out. It rests in its daily break and while it's suspended, and is
// otherwise due.
import time
import ./prague { quarter_hour }

// ## Breaks

// These are by Prague's clock. A break that ends before it starts goes on past midnight.
pub data DailyBreak { start: time.TimeOfDay, end: time.TimeOfDay } where start != end

// A start that comes twice counts the second time and an end the first, so the rest is shorter. A
// time that's skipped has passed once it's 03:00.
pub fn DailyBreak.has(self, moment: Moment) -> Bool {
  quarter = moment.round_down(quarter_hour)
  if quarter >= prague.end_of_calendar { return false }
  shown = prague.shown_by(quarter)
  has_started = @start.ms_since_midnight() <= shown.for_the_last_time
  has_ended = @end.ms_since_midnight() <= shown.at_least_once
  if @is_overnight() { has_started or not has_ended } else { has_started and not has_ended }
}

fn DailyBreak.is_overnight(self) -> Bool { @end.ms_since_midnight() < @start.ms_since_midnight() }

fn next_quarter(moment: Moment) -> Moment { moment.round_down(quarter_hour) + quarter_hour }

// ## Suspensions

pub type Reason = Text
  where not it.is_blank() and it.char_count() <= 200, "Say why, in up to 200 characters."

pub data Suspension {
  key number: Int,
  route_id: Text,
  reason: Reason,
  start: Moment,
  end: Moment,
  called_off_at: Moment? = none,
} where start < end

// A screen's time goes by whole minutes, and it mustn't show one that's called off as under way.
pub fn Suspension.until(self) -> Moment {
  if @called_off_at is some(at) { min(@end, at.round_down(1m)) } else { @end }
}

pub fn Suspension.has(self, moment: Moment) -> Bool { @start <= moment < @until() }

// ## All of a route's rests

pub data Rests { daily_break: DailyBreak? = none, suspensions: List<Suspension> = [] }

pub fn Rests.is_in_break(self, moment: Moment) -> Bool {
  @daily_break is some(daily) and daily.has(moment)
}

pub fn Rests.is_due(self, moment: Moment) -> Bool {
  not @is_in_break(moment) and not @suspensions.any(it => it.has(moment))
}

// The first moment from `from` on at which the route is due, however its rests touch or overlap.
pub fn Rests.due_from(self, from: Moment) -> Moment {
  claim from <= result and @is_due(result)
  claim every moment: Moment {
    if from <= moment < result { not @is_due(moment) }
  }

  var at = from
  loop {
    invariant from <= at and every moment: Moment {
      if from <= moment < at { not @is_due(moment) }
    }

    if @suspensions.first_where(it => it.has(at)) is some(suspension) {
      at = suspension.until()
    } else if @is_in_break(at) {
      at = next_quarter(at)
    } else {
      return at
    }
  }
}
