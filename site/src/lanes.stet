// Lays a day's bookings out as bars, in as few lanes as they fit.
import ../../share/battery { Outage }
import ../../share/book { Book, Shutdown }
import ../../share/booking { Phase, forever }
import ../../share/past_outage { PastOutage }
import ../../share/prague { DaySpan }

// The outage is when the wire was really off, as far as that's known. `look` chooses the color.
pub data Bar { number: Int, crew_name: Text, outage: Outage, look: Phase, standing: Text }

fn finished_bar(past: PastOutage) -> Bar {
  Bar {
    number: past.booking_number,
    crew_name: past.crew_name,
    outage: past.outage,
    look: :released,
    standing: past.ending.label,
  }
}

fn open_bar(shutdown: Shutdown, now: Moment) -> Bar {
  booking = shutdown.booking
  phase = booking.phase(now)
  var outage = booking.plan.outage()
  if booking.status is :off(since) { outage.start = since }
  if phase is :overdue { outage.end = forever }
  Bar {
    number: booking.number,
    crew_name: shutdown.crew.name,
    outage,
    look: phase,
    standing: phase.label,
  }
}

// Each bar is cut to the day.
pub fn lanes_for(finished: [PastOutage], book: Book, day: DaySpan) -> List<List<Bar>> {
  var bars = finished.map(finished_bar) + book.open.map(it => open_bar(it, book.now))
  for edit bar in bars {
    bar.outage.start = max(bar.outage.start, day.start)
    bar.outage.end = min(bar.outage.end, day.end)
  }

  var lanes = List<List<Bar>>()
  for bar in bars.filter(it => it.outage.start < it.outage.end).sorted_by(it => it.outage.start) {
    if edit lanes.first_where(lane => lane[lane.size - 1].outage.end <= bar.outage.start)
        is some(lane) {
      lane.push(bar)
    } else {
      lanes.push([bar])
    }
  }

  lanes
}

pub fn percent_of(day: DaySpan, length: Duration) -> F64 {
  100.0 * F64(length.ms()) / F64((day.end - day.start).ms())
}
