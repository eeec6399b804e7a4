// Which time the diagram shows. Its address has a `day`, and a `quarter` that counts quarter hours
// from midnight. With neither, it follows the clock.
import time
import ../../share/booking { Booking }
import ../../share/prague { DaySpan, quarter_hour }

pub type DiagramTime = past(Moment) | present | later(Moment)

pub fn DiagramTime.moment(self, now: Moment) -> Moment {
  match self {
    :past(at) | :later(at) => at
    :present => now
  }
}

// ## From an address, and to one

pub fn last_quarter(span: DaySpan) -> Int { (span.end - span.start).ms() / quarter_hour.ms() - 1 }

// The quarter hour that's under way is the present, so that it shows the wire as it is.
pub fn time_in_address(day: time.Date?, quarter: Int?, now: Moment) -> DiagramTime {
  span = prague.span_of(day else prague.day_of(now))
  wanted = quarter else prague.quarter_of_day(now)
  at = span.start + quarter_hour * wanted.clamp(0, last_quarter(span))
  if at == now.round_down(quarter_hour) { return :present }
  if at < now { :past(at) } else { :later(at) }
}

// A link to the present names no quarter hour, since that may be over by the time it's followed.
pub fn DiagramTime.address(self) -> Href {
  match self {
    :past(at) | :later(at) => "/?day={prague.day_of(at)}&quarter={prague.quarter_of_day(at)}"
    :present => "/"
  }
}

// The diagram's first quarter hour that has this booking in it.
pub fn first_time_with(booking: Booking, now: Moment) -> DiagramTime {
  first = if booking.status is :off(since) | :released(since, _) {
    since.round_up(quarter_hour)
  } else {
    booking.plan.start
  }

  match booking.phase(now) {
    :due => :present
    :upcoming | :canceled if now < first => :later(first)
    else => if first < now { :past(first) } else { :present }
  }
}

// ## As time passes

// This draws nothing, and keeps the address right. Only a past hour stays there. Any other gives
// way to the clock once that has reached it, even if the tab slept through that quarter hour.
pub view JoinTheClock(edit day: time.Date?, edit quarter: Int?, now: Moment) {
  live asked = time_in_address(@day, @quarter, now)

  task join {
    restart on @day, @quarter

    // An hour with no day would move on at midnight.
    if @quarter is not none { @day = prague.day_of(@asked.moment(now)) }
    if @asked is :past(_) { return }
    await until @asked is not :later(_)
    (@day, @quarter) = (none, none)
  }
}
