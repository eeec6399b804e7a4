import sim
import ./battery { is_safe_plan }
import ./booking { Plan }
import ./network { Route, RouteDetails, Section, SectionDetails }
import ./picture { picture_at }
import ./rest { DailyBreak, daily }
import ./times { hour }

type Width = Int where 1 <= it <= 6
type Hours = Int where 0 <= it <= 3

// Each booking has `width` sections, and starts `stagger` hours after the one before. A long one
// overlaps all the rest.
data Shape { width: Width, stagger: Hours, is_long: Bool, has_break: Bool }

// The bookings take only even sections, so they all fit, and so does any one odd section.
fn book_of(shape: Shape, count: Int) -> Book {
  ids = List.filled_by(12, at => "{at}")
  sections = ids.map(id => Section {
    id,
    details: SectionDetails { code: id, from: "Here", to: "There", meters: 100 },
  })

  details = RouteDetails { name: "1", battery: 300, ends: :charge, section_ids: ids }
  daily_break: DailyBreak? = if shape.has_break { daily("23:30", "04:30") } else { none }
  open = List.filled_by(count, number => {
    start = hour(1 + number * shape.stagger)
    plan = Plan {
      section_ids: List.filled_by(shape.width, at => ids[2 * ((number + at) % 6)]),
      start,
      end: start + if shape.is_long { 1000h } else { 1h },
      work: "Work",
    }

    Shutdown {
      booking: Booking { number, crew_id: "", plan, status: :booked },
      crew: CrewDetails { name: "Wires", trade: :other, phone: "" },
      may_act: false,
    }
  })

  Book {
    network: Network { sections, routes: [Route { id: "1", details, daily_break }] },
    suspensions: [],
    open,
    now: hour(0),
  }
}

type Check = plan | request | network | diagram

// The bytes that a check allocates stand for its work, since they're the same on every machine.
fn work_of(check: Check, book: Book) -> Int {
  (lines, outages) = (book.lines(), book.booked_outages().map(it => it.outage))
  wanted = Outage { section_ids: ["5"], start: hour(0), end: hour(2_000) }
  bookings = book.open.map(it => it.booking)
  var has_room = false
  bytes = sim.bytes_allocated(() => {
    has_room = match check {
      :plan => is_safe_plan(lines, outages, book.now)
      :request => book.blocks(wanted).is_empty()
      :network => book.misfit(book) is none
      :diagram =>
        picture_at(lines, bookings, hour(500), book.now).present.all(it => it.standing is :reserved)
    }
  })

  expect has_room
  bytes
}

// Every other change waits while one is checked, including a release.
test "a check's work keeps in step with the number of bookings, however they overlap" (
  shape: Shape,
) {
  check = each(Check.plan, :request, :network, :diagram)
  expect work_of(check, book_of(shape, 120)) <= 5 * work_of(check, book_of(shape, 30))
}

test "a refusal names each booking in the way once, however they overlap" (shape: Shape) {
  book = book_of(Shape { ..shape, has_break: false }, 30)
  wanted = Outage { section_ids: ["1", "2", "3"], start: hour(0), end: hour(2_000) }
  in_the_way = book.open
    .filter(it => it.booking.plan.section_ids.any(id => id is "0" | "4"))
    .map(it => it.booking.number)
  expect book.blocks(wanted).flat_map(block => block.numbers).sorted() == in_the_way
}
