import ../../share/booking { Plan, Status }
import ../../share/times { hour }

test "an address's hour is the present only while it's under way" {
  (now, monday) = (hour(11) + 5m, prague.day_of(hour(0)))
  expect time_in_address(none, none, now) is :present
  expect time_in_address(each(none, some(monday)), 44, now) is :present
  expect time_in_address(monday, 43, now) == :past(hour(11) - 15m)
  expect time_in_address(monday, 45, now) == :later(hour(11) + 15m)
  expect time_in_address(prague.day_of(hour(24)), none, now) == :later(hour(35))
  expect time_in_address(monday, 1_000, now) == :later(hour(24) - 15m)
}

fn first_time(status: Status, now: Moment) -> DiagramTime {
  plan = Plan { section_ids: ["A"], start: hour(10), end: hour(12), work: "Work" }
  first_time_with(Booking { number: 1, crew_id: "", plan, status }, now)
}

test "a booking links to its start, or to when its wire first shows as off" {
  for status in [Status.booked, :canceled] {
    expect first_time(status, hour(9)) == :later(hour(10))
    expect first_time(status, hour(10)) is :present
    expect first_time(status, hour(12)) == :past(hour(10))
  }

  expect first_time(:booked, hour(11)) is :present
  expect first_time(:canceled, hour(11)) == :past(hour(10))

  since = hour(10) + 5m
  for status in [Status.off(since), :released(since, since + 1m)] {
    expect first_time(status, since + each(1m, 10m)) is :present
    expect first_time(status, hour(13)) == :past(hour(10) + 15m)
  }
}
