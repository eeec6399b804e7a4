// Lays a day's bookings out as bars, in as few lanes as they fit.
import ../../share/book { Shutdown }
import ../../share/booking { Booking, forever }
import ../../share/prague { DaySpan }

// `start` and `end` are cut to the day.
pub data Bar { shutdown: Shutdown, start: Moment, end: Moment }

// This is when the wire was really off, as far as that's known.
fn hours_of(booking: Booking, now: Moment) -> (Moment, Moment) {
  match booking.status {
    :off(since) => (since, if booking.plan.end <= now { forever } else { booking.plan.end })
    :released(since, until) => (since, until)
    :booked | :canceled => (booking.plan.start, booking.plan.end)
  }
}

pub fn lanes_for(shutdowns: [Shutdown], day: DaySpan, now: Moment) -> List<List<Bar>> {
  bars = shutdowns.map(shutdown => {
    (start, end) = hours_of(shutdown.booking, now)
    Bar { shutdown, start: max(start, day.start), end: min(end, day.end) }
  })

  var lanes = List<List<Bar>>()
  for bar in bars.filter(it => it.start < it.end).sorted_by(it => it.start) {
    if edit lanes.first_where(lane => lane[lane.size - 1].end <= bar.start) is some(lane) {
      lane.push(bar)
    } else {
      lanes.push([bar])
    }
  }

  lanes
}

pub fn percent_of(day: DaySpan, length: Duration) -> F64 {
  100.0 * F64(length.ms()) / F64((day.end - day.start).ms())
}
