import ./battery { small_line }
import ./booking { Plan, Status }

fn hour(number: Int) -> Moment { Moment.epoch() + 1h * number }

fn booking(section_id: Str, start: Int, end: Int, status: Status) -> Booking {
  plan = Plan { section_ids: [section_id], start: hour(start), end: hour(end), work: "Work" }
  Booking { number: 1, crew_id: "", plan, status }
}

// Gives a letter for each hour from 8:00 to 15:00, as they look at noon. Sections 1 and 2 together
// are too long.
fn through_the_day(section_id: Str, bookings: [Booking]) -> Text {
  lines = [small_line([0, 1, 2], 4, :charge)]
  List
    .filled_by(
      8,
      at => match picture_at(lines, bookings, hour(8 + at), hour(12)).standing_of(section_id) {
        some(:off) => Text("O")
        some(:reserved) => "r"
        some(:held_up) => "h"
        none => "."
      },
    )
    .join("")
}

test "past hours show what happened, and not what was booked" {
  expect through_the_day("1", [booking("1", 8, 15, :released(hour(9), hour(11)))]) == ".OO....."
  expect through_the_day("1", [booking("1", 8, 14, :booked)]) == "....rr.."
  expect through_the_day("1", [booking("1", 8, 14, :canceled)]) == "........"
}

test "wire that's off is expected back at its end, unless that has passed" {
  expect through_the_day("1", [booking("1", 9, 14, :off(hour(10)))]) == "..OOOO.."
  expect through_the_day("1", [booking("1", 9, 12, :off(hour(10)))]) == "..OOOOOO"
}

test "a shared section stays off after one crew has released it" {
  first = booking("1", 9, 15, :released(hour(9), hour(11)))
  expect through_the_day("1", [first, booking("1", 10, 13, :off(hour(10)))]) == ".OOOO..."
}

test "a booking beside a late crew is held up, and one further off isn't" {
  bookings = [
    booking("2", 13, 15, :booked), booking("0", 13, 14, :booked),
    booking("1", 9, 11, :off(hour(9))),
  ]
  expect through_the_day("2", bookings) == ".....hh."
  expect through_the_day("0", bookings) == ".....r.."
}
