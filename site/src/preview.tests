import time
import ../../share/book { Shutdown }
import ../../share/booking { Plan }
import ../../share/crew { CrewDetails }
import ../../share/rest { DailyBreak }
import ../../share/network { Network, Route, RouteDetails, Section, SectionDetails }

type Quarters = Int where 0 <= it <= 23

data Job { start: Quarters, more_quarters: Quarters }

type Jobs = List<Job> where it.size <= 4

// Buses can cross either section, but not both.
const street = Network {
  sections: ["A", "B"].map(code => Section {
    id: code,
    details: SectionDetails { code, from: "Here", to: "There", meters: 600 },
  }),
  routes: [
    Route {
      id: "1",
      details: RouteDetails { name: "1", battery: 1_000, ends: :charge, section_ids: ["A", "B"] },
    },
  ],
}

fn Job.hours(self, evening: Moment) -> Hours {
  start = evening + 15m * @start
  Hours(start, start + 15m * (1 + @more_quarters))
}

// Each job has section A.
fn book_with(jobs: Jobs, evening: Moment) -> Book {
  var book = Book { network: street, suspensions: [], open: [], now: evening - 1h }
  for number, job in jobs {
    (start, end) = job.hours(evening).read(book.now)
    plan = Plan { section_ids: ["A"], start, end, work: "Work" }
    book.open.push(Shutdown {
      booking: Booking { number, crew_id: "", plan, status: :booked },
      crew: CrewDetails { name: "Wires", trade: :other, phone: "" },
      may_act: false,
    })
  }

  book
}

// The clocks go forward on the first of these nights, and back on the second.
test "a blocked request is offered hours that fit, and that are no shorter" (jobs: Jobs, own: Job) {
  evening = time.parse(each("2027-03-27T22:00:00Z", "2027-10-30T22:00:00Z")) else never
  book = book_with(jobs, evening)
  if preview_of(book, ["B"], own.hours(evening), none).verdict is :blocked(_, free) {
    (start, end) = own.hours(evening).read(book.now)
    expect free is some(slot)
      and preview_of(book, ["B"], Hours(slot.start, slot.end), none).verdict is :fits(length, _)
      and length >= end - start
  }
}

fn clock_of(quarters: Quarters) -> time.TimeOfDay {
  time.TimeOfDay.from_ms_since_midnight((15m * quarters).ms())
}

test "the free time that's offered is the first that fits, whether a booking ends or a rest begins" (
  jobs: Jobs,
  own: Job,
  break_start: Quarters,
  break_end: Quarters,
) {
  if break_start == break_end { return }
  evening = time.parse(each("2027-03-27T22:00:00Z", "2027-06-01T22:00:00Z", "2027-10-30T22:00:00Z"))
    else never
  var book = book_with(jobs, evening)
  book.network.routes[0].daily_break = DailyBreak {
    start: clock_of(break_start),
    end: clock_of(break_end),
  }

  section_ids: List<Text> = if each(true, false) { ["B"] } else { ["A", "B"] }
  :blocked(_, free) = preview_of(book, section_ids, own.hours(evening), none).verdict else return

  // This tries each quarter hour of three days, as it would be read once it had been typed.
  (start, end) = own.hours(evening).read(book.now)
  first = List.filled_by(3 * 96, at => start + 15m * (at + 1)).first_where(moved => {
    (from, until) = Hours(moved, moved + (end - start)).read(book.now) catch _ { return false }
    from == moved
      and book.blocks(Outage { section_ids: copy section_ids, start: from, end: until }).is_empty()
  })

  expect free?.start == first
}

fn days_of(hours: Hours) -> Int { time.days_between(hours.start_day, hours.end_day) }

// These begin on an evening, and end near a midnight 31 days later. The clocks change meanwhile,
// except in June.
test "the form takes just the hours that keep to 31 days, and offers no others" (
  jobs: Jobs,
  own: Job,
) {
  evening = time.parse(each("2027-03-01T17:00:00Z", "2027-06-01T17:00:00Z", "2027-10-01T17:00:00Z"))
    else never
  book = book_with(jobs, evening)
  (start, end) = own.hours(evening).read(book.now)
  hours = Hours(start, end + 24h * 31)
  verdict = preview_of(book, ["B"], hours, none).verdict
  if verdict is :blocked(_, some(slot)) { expect days_of(Hours(slot.start, slot.end)) <= 31 }
  expect (verdict is :incomplete(_)) == (days_of(hours) > 31)
}
