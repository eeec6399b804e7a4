import ./battery { Outage, small_line }
import ./booking { Plan, Status }
import ./rest { Rests, suspended }
import ./times { hour }

fn booking(section_id: Str, start: Int, end: Int, status: Status) -> Booking {
  plan = Plan { section_ids: [section_id], start: hour(start), end: hour(end), work: "Work" }
  Booking { number: 1, crew_id: "", plan, status }
}

// Gives a letter for each hour from 8:00 to 15:00, as they look at noon. Sections 1 and 2 together
// are too long.
fn through_the_day(section_id: Str, bookings: [Booking], rests: Rests = Rests {}) -> Text {
  lines = [Line { ..small_line([0, 1, 2], 4, :charge), rests }]
  List
    .filled_by(
      8,
      at => match picture_at(lines, bookings, hour(8 + at), hour(12)).standing_of(section_id) {
        some(:off) => Text("O")
        some(:reserved) => "r"
        some(:held_up) => "h"
        none => "."
      },
    )
    .join("")
}

test "past hours show what happened, and not what was booked" {
  expect through_the_day("1", [booking("1", 8, 15, :released(hour(9), hour(11)))]) == ".OO....."
  expect through_the_day("1", [booking("1", 8, 14, :booked)]) == "....rr.."
  expect through_the_day("1", [booking("1", 8, 14, :canceled)]) == "........"
}

test "wire that has come back is off in just the past hours when it was, beside what's still off" {
  outage = Outage { section_ids: ["1"], start: hour(9), end: hour(each(11, 14)) }
  past = PastOutage { booking_number: 1, crew_name: "Wires", outage, ending: :handed_back }
  kept = [booking("2", 9, 15, :off(hour(9)))]
  for (at, off) in [(8, ""), (9, "12"), (10, "12"), (12, "2"), (13, "2")] {
    drawn = picture_at([], kept, hour(at), hour(12), finished: [past])
    expect drawn.off.join("") == off and drawn.off_then.has(past) == (off == "12")
  }
}

test "wire that's off is expected back at its end, unless that has passed" {
  expect through_the_day("1", [booking("1", 9, 14, :off(hour(10)))]) == "..OOOO.."
  expect through_the_day("1", [booking("1", 9, 12, :off(hour(10)))]) == "..OOOOOO"
}

test "a shared section stays off after one crew has released it" {
  first = booking("1", 9, 15, :released(hour(9), hour(11)))
  expect through_the_day("1", [first, booking("1", 10, 13, :off(hour(10)))]) == ".OOOO..."
}

test "a booking beside a late crew is held up, and one further off isn't" {
  bookings = [
    booking("2", 13, 15, :booked), booking("0", 13, 14, :booked),
    booking("1", 9, 11, :off(hour(9))),
  ]
  expect through_the_day("2", bookings) == ".....hh."
  expect through_the_day("0", bookings) == ".....r.."
}

const rests_until_14 = Rests { suspensions: [suspended(hour(9), hour(14))] }

test "beside a late crew, a booking is only held up if it's still there when the route is due" {
  late = booking("1", 9, 11, :off(hour(9)))
  expect through_the_day("2", [late, booking("2", 12, 14, :booked)], rests: rests_until_14)
    == "....rr.."
  expect through_the_day("2", [late, booking("2", 12, 15, :booked)], rests: rests_until_14)
    == "....hhh."
}

test "a neighbor that will be gone when the route is due holds nobody up" {
  neighbor = booking("1", 11, 14, each(:booked, :off(hour(11))))
  expect through_the_day("2", [neighbor, booking("2", 12, 15, :booked)], rests: rests_until_14)
    == "....rrr."
}

test "if a late crew leaves room for one of two neighbors, the later is held up even during a rest" {
  lines = [Line { ..small_line([0, 1, 2], 5, :charge), rests: rests_until_14 }]
  bookings = [
    booking("1", 9, 11, :off(hour(9))), booking("2", 12, 15, :booked),
    booking("0", 12, 15, :booked),
  ]
  expect picture_at(lines, bookings, hour(each(12, 14)), hour(12)).present.map(it => it.standing)
    == [:off, :reserved, :held_up]
}

test "a route is held while it's due and the wire is too long, and work elsewhere on it goes on" {
  line = Line { ..small_line([0, 1, 2, 3], 3, :charge), rests: rests_until_14 }
  bookings = [
    booking("3", 9, 11, :off(hour(9))), booking("0", 14, 15, :booked),
    booking("2", 14, 15, :booked),
  ]
  pictures = [8, 12, 14].map(at => picture_at([line], bookings, hour(at), hour(12)))
  expect pictures.map(it => it.service_of(line)) == [:running, :resting, :held]
  expect pictures[2].present.map(it => it.standing) == [:off, :reserved, :held_up]
}
