// Breaks and suspensions, on the sample network. Sections 25 and 26 are 2,150 m together, and route
// 2's buses can go 1,500 m.
import calls { Edit }
import server/scenarios { wait }
import ../share/request { Hours, Request }
import ../share/rest { clock }
import ./depot { Depot, at }
import ./main { play }
import ./bookings

with scenarios

pub fn with_night_break() -> Depot {
  depot = Depot.with_sample()
  depot.set_break("2", "23:30", "04:30")
  depot
}

fn reserve_both(depot: Depot, start: Str, end: Str) -> Int {
  depot.reserve_between(depot.ann, "25 26", "2027-{start}", "2027-{end}")
}

fn too_much(when: Str) -> Text {
  "Route 2 would have 2,150 m of dead wire (sections 25 and 26) {when}, but its buses can go only 1,500 m on batteries."
}

test "a request is checked against a route only outside its break" {
  play(() => {
    depot = with_night_break()
    expect reserve_both(depot, "03-01 23:15", "03-02 04:30") fails e
      and e.message.starts_with(too_much("from Mon 1 Mar 23:15"))
    expect reserve_both(depot, "03-01 23:30", "03-02 04:45") fails e
      and e.message.starts_with(too_much("from Tue 2 Mar 04:30"))
    expect depot.reserve(depot.ann, "23 14 15 16", 25, 27) fails e
      and e.message.starts_with("Route 4 would have 2,230 m")
      and not e.message.contains("Route 2")
    expect reserve_both(depot, "03-01 23:30", "03-02 04:30") == 1
  })
}

test "a break is between two different quarter hours" {
  play(() => {
    depot = Depot.with_sample()
    expect depot.set_break("2", "04:30", "04:30") fails e
      and e.message == "A break has to start and end at different times."
    for (start, end) in [("23:40", "04:30"), ("23:30", "04:30:01")] {
      expect depot.set_break("2", start, end) fails e
        and e.message.starts_with("Times go by quarter")
    }
  })
}

test "a break follows Prague's clock on the nights when it changes, and on the calendar's last" {
  play(() => {
    depot = Depot.with_sample()
    depot.set_break("2", "00:30", "02:30")
    expect reserve_both(depot, "03-28 00:30", "03-28 03:15") fails e
      and e.message.starts_with(too_much("from Sun 28 Mar 03:00"))
    expect reserve_both(depot, "03-28 00:30", "03-28 03:00") == 1
    expect reserve_both(depot, "10-31 00:30", "10-31 02:15") fails e
      and e.message.starts_with(too_much("from Sun 31 Oct 02:30"))
    expect reserve_both(depot, "10-31 00:30", "10-31 01:45") == 2

    depot.set_break("2", "23:30", "04:30")
    expect depot.reserve_between(depot.ann, "25 26", "9999-12-31 23:30", "9999-12-31 23:45") == 3
  })
}

test "a route keeps its break when it's changed, and a screen that's behind doesn't replace it" {
  play(() => {
    depot = with_night_break()
    stale = depot.seen_route("2")
    depot.change_route(depot.route("2", 1_600, "21 22 23 14 15 24 25 26"))
    expect depot.seen_route("2").value.daily_break == stale.value.daily_break

    stale_again = depot.seen_route("2")
    depot.set_break("2", "23:00", "05:00")
    expect depot.office.send(
      Server.rests.set_break(stale_again, clock("01:00"), clock("02:00"))
    ) fails e and e.code == "changed_elsewhere"
  })
}

test "beside a late crew, wire only goes off if it's back before the route is due" {
  play(() => {
    depot = with_night_break()
    _ = depot.reserve(depot.ann, "26", 22, 24)
    _ = depot.reserve(depot.bo, "25", 25, 30)
    wait(12h)
    depot.switch_off(depot.ann, 1)
    wait(3h)
    expect depot.switch_off(depot.bo, 2) fails e
      and e.message
        == "{too_much("from Tue 2 Mar 04:30")} It joins up with booking #1 (Wires, overdue and not released)."

    was = depot.request("25", 25, 30)
    shorter = Request { ..was, hours: Hours(at("2027-03-02 01:00"), at("2027-03-02 04:30")) }
    _ = depot.bo.send(Server.bookings.change(2, Edit.of(was, shorter)))
    depot.switch_off(depot.bo, 2)
    expect depot.set_break("2", "23:30", "04:00") fails e
      and e.message
        == "That leaves no room for booking #1 (Wires, overdue and not released) and booking #2 (Trees, until Tue 2 Mar 04:30). {too_much("from Tue 2 Mar 04:00")}"
  })
}

test "a crew may switch off beside one that's on time, and will be gone when the route is due" {
  play(() => {
    depot = with_night_break()
    _ = depot.reserve(depot.ann, "26", 25, 28)
    _ = depot.reserve(depot.bo, "25", 25, 30)
    wait(15h)
    depot.switch_off(depot.ann, 1)
    depot.switch_off(depot.bo, 2)
    expect depot.extend(depot.ann, 1, 29) fails e
      and e.message.starts_with(too_much("from Tue 2 Mar 04:30"))
    depot.extend_to(depot.ann, 1, at("2027-03-02 04:30"))
  })
}
