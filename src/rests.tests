// Breaks and suspensions, on the sample network. Sections 25 and 26 are 2,150 m together, and route
// 2's buses can go 1,500 m.
import calls { Edit }
import tasks
import test_tabs { css }
import server/scenarios { becomes_true, wait }
import ../share/hours { Hours }
import ../share/request { Request }
import ../share/times { at, clock, hour }
import ./account { joined }
import ./depot { Depot, book_of, crew_of }
import ./main { play }
import ./set_ups { with_night_break }
import ./people { invited }
import ./bookings
import ./bus_routes
import ./history
import ./wires

with scenarios

fn reserve_both(depot: Depot, start: Str, end: Str) -> Int {
  depot.reserve_between(depot.ann, "25 26", "2027-{start}", "2027-{end}")
}

fn too_much(when: Str) -> Text {
  "Route 2 would have 2,150 m of dead wire (sections 25 and 26) {when}, but its buses can go only 1,500 m on batteries."
}

test "a request is checked against a route only outside its break" {
  play(() => {
    depot = with_night_break()
    expect reserve_both(depot, "03-01 23:15", "03-02 04:30") fails e
      and e.message.starts_with(too_much("from Mon 1 Mar 23:15"))
    expect reserve_both(depot, "03-01 23:30", "03-02 04:45") fails e
      and e.message.starts_with(too_much("from Tue 2 Mar 04:30"))
    expect depot.reserve(depot.ann, "23 14 15 16", 25, 27) fails e
      and e.message.starts_with("Route 4 would have 2,230 m")
      and not e.message.contains("Route 2")
    expect reserve_both(depot, "03-01 23:30", "03-02 04:30") == 1
  })
}

test "a break is between two different quarter hours" {
  play(() => {
    depot = Depot.with_sample()
    expect depot.set_break("2", "04:30", "04:30") fails e
      and e.message == "A break has to start and end at different times."
    for (start, end) in [("23:40", "04:30"), ("23:30", "04:30:01")] {
      expect depot.set_break("2", start, end) fails e
        and e.message.starts_with("Times go by quarter")
    }
  })
}

test "a break follows Prague's clock on the nights when it changes, and on the calendar's last" {
  play(() => {
    depot = Depot.with_sample()
    depot.set_break("2", "00:30", "02:30")
    expect reserve_both(depot, "03-28 00:30", "03-28 03:15") fails e
      and e.message.starts_with(too_much("from Sun 28 Mar 03:00"))
    expect reserve_both(depot, "03-28 00:30", "03-28 03:00") == 1
    expect reserve_both(depot, "10-31 00:30", "10-31 02:15") fails e
      and e.message.starts_with(too_much("from Sun 31 Oct 02:30"))
    expect reserve_both(depot, "10-31 00:30", "10-31 01:45") == 2

    depot.set_break("2", "23:30", "04:30")
    expect depot.reserve_between(depot.ann, "25 26", "9999-12-31 23:30", "9999-12-31 23:45") == 3
  })
}

test "a route keeps its break when it's changed, and a screen that's behind doesn't replace it" {
  play(() => {
    depot = with_night_break()
    stale = depot.seen_route("2")
    depot.change_route(depot.route("2", 1_600, "21 22 23 14 15 24 25 26"))
    expect depot.seen_route("2").value.daily_break == stale.value.daily_break

    stale_again = depot.seen_route("2")
    depot.set_break("2", "23:00", "05:00")
    expect depot.office.send(
      Server.rests.set_break(stale_again, clock("01:00"), clock("02:00"))
    ) fails e and e.code == "changed_elsewhere"
  })
}

test "beside a late crew, wire only goes off if it's back before the route is due" {
  play(() => {
    depot = with_night_break()
    _ = depot.reserve(depot.ann, "26", 22, 24)
    _ = depot.reserve(depot.bo, "25", 25, 30)
    wait(12h)
    depot.switch_off(depot.ann, 1)
    wait(3h)
    expect depot.switch_off(depot.bo, 2) fails e
      and e.message
        == "{too_much("from Tue 2 Mar 04:30")} It joins up with booking #1 (Wires, overdue and not released)."

    was = depot.request("25", 25, 30)
    shorter = Request { ..was, hours: Hours(at("2027-03-02 01:00"), at("2027-03-02 04:30")) }
    _ = depot.bo.send(Server.bookings.change(2, Edit.of(was, shorter)))
    depot.switch_off(depot.bo, 2)
    expect depot.set_break("2", "23:30", "04:00") fails e
      and e.message
        == "That leaves no room for booking #1 (Wires, overdue and not released) and booking #2 (Trees, until Tue 2 Mar 04:30). {too_much("from Tue 2 Mar 04:00")}"
  })
}

test "a crew may switch off beside one that's on time, and will be gone when the route is due" {
  play(() => {
    depot = with_night_break()
    _ = depot.reserve(depot.ann, "26", 25, 28)
    _ = depot.reserve(depot.bo, "25", 25, 30)
    wait(15h)
    depot.switch_off(depot.ann, 1)
    depot.switch_off(depot.bo, 2)
    expect depot.extend(depot.ann, 1, 29) fails e
      and e.message.starts_with(too_much("from Tue 2 Mar 04:30"))
    depot.extend_to(depot.ann, 1, at("2027-03-02 04:30"))
  })
}

test "a dispatcher gives a route a break, changes it and removes it, and crews see that"
    with test_tabs {
  play(() => {
    depot = Depot.with_sample()
    (tab, crew) = (depot.office.open_tab("/network"), depot.ann.open_tab("/network"))
    expect crew.texts(css(".daily-break")) == List.filled(4, Text("No daily break"))
    tab.click("Set break for route 2")
    tab.type("Start", "04:30")
    tab.type("End", "04:30")
    expect tab.is_visible("A break has to start and end at different times.")
      and not tab.is_visible("Remove")
    tab.type("Start", "23:30")
    expect tab.is_visible("Every day, 23:30 – 04:30")
    tab.click("Save")
    expect becomes_true(5s, () => crew.texts(css(".daily-break"))[1] == "Daily break 23:30 – 04:30")
    expect crew.count(css(".route-card button")) == 0

    _ = depot.reserve(depot.ann, "25 26", 25, 28)
    tab.click("Set break for route 2")
    expect tab.value("Start") == "23:30"
    tab.type("End", "03:45")
    tab.click("Save")
    expect tab.has_text(css(".form-error"), "That leaves no room for booking #1")
    tab.click("Remove")
    expect tab.screen().contains("from Tue 2 Mar 01:00")

    depot.ann.send(Server.bookings.cancel(depot.seen(1)))
    tab.click("Remove")
    expect tab.texts(css(".daily-break"))[1] == "No daily break" and tab.count(css("dialog")) == 0
  })
}

// ## Suspensions

// Booking #1 has 25 and 26 from Friday night's break to the end of Sunday night's.
fn with_weekend_work() -> Depot {
  depot = with_night_break()
  depot.suspend("2", at("2027-03-06 04:30"), at("2027-03-07 23:30"))
  expect reserve_both(depot, "03-05 23:30", "03-08 04:30") == 1
  depot
}

fn leaves_no_room_for_1(message: Str, when: Str) -> Bool {
  message == "That leaves no room for booking #1 (Wires, until Mon 8 Mar 04:30). {too_much(when)}"
}

test "rest that a booking needs can't be taken away, but more can be given" {
  play(() => {
    depot = with_weekend_work()
    expect depot.change_end(1, at("2027-03-07 23:15")) fails e
      and leaves_no_room_for_1(e.message, "from Sun 7 Mar 23:15")
    expect depot.call_off(1) fails e and leaves_no_room_for_1(e.message, "from Sat 6 Mar 04:30")
    expect depot.remove_break("2") fails e
      and leaves_no_room_for_1(e.message, "from Fri 5 Mar 23:30")

    depot.set_break("2", "23:00", "05:00")
    depot.change_end(1, at("2027-03-07 23:00"))
    depot.suspend("2", at("2027-03-06 00:00"), at("2027-03-08 00:00"))
    depot.call_off(1)
  })
}

test "a dispatcher takes a rest away just as a crew books wire for it, and only one may" {
  is_removing_break = each(false, true)
  play(() => {
    depot = with_weekend_work()
    depot.ann.send(Server.bookings.cancel(depot.seen(1)))
    request = depot.request_between("25 26", "2027-03-05 23:30", "2027-03-08 04:30")
    asking = Server.bookings.reserve(crew_of(depot.bo), request)
    (suspension, route) = (depot.seen_suspension(1), depot.seen_route("2"))
    simulate(only: [], () => {
      replies = tasks.map_index(2, turn => {
        if turn == 0 { return depot.bo.post_call(asking) }
        if is_removing_break {
          return depot.office.post_call(Server.rests.remove_break(route))
        }

        depot.office.post_call(Server.rests.call_off(suspension))
      })

      expect replies.map(reply => reply.status()).sorted() == [200, 400]
      book = book_of(depot.office)
      has_both_rests = book.suspensions.size == 1 and depot.seen_route("2").value == route.value
      is_booked = replies[0].status() == 200
      expect has_both_rests == is_booked and book.open.size == if is_booked { 1 } else { 0 }
    })
  })
}

test "a crew can't change a break or a suspension" {
  play(() => {
    depot = with_weekend_work()
    (route, suspension) = (depot.seen_route("2"), depot.seen_suspension(1))
    hours = Hours(hour(12), hour(24 * 9))
    for reply in [
      depot.ann.post_call(Server.rests.set_break(route, clock("22:00"), clock("06:00"))),
      depot.ann.post_call(Server.rests.remove_break(route)),
      depot.ann.post_call(Server.rests.suspend(route.value.id, hours, "Limes")),
      depot.ann.post_call(Server.rests.change_end(suspension, hours.end_day, hours.end_time)),
      depot.ann.post_call(Server.rests.call_off(suspension)),
    ] {
      expect reply.status() == 403
    }
  })
}

test "a suspension's hours follow a booking's rules" {
  play(() => {
    depot = Depot.with_sample()
    wait(10m)
    for (start, end, reason) in [
      ("03-01 09:45", "03-01 12:00", "That start has already passed."),
      ("03-01 12:05", "03-01 13:00", "Times go by quarter hours, such as 08:00 or 08:15."),
      ("03-01 12:00", "03-01 12:00", "The end has to be after the start."),
      (
        "03-02 08:00",
        "04-03 00:00",
        "That's too long. A suspension's last day can be at most 31 days after its first, so it has to end by Fri 2 Apr 23:45.",
      ),
    ] {
      expect depot.suspend("2", at("2027-{start}"), at("2027-{end}")) fails e
        and e.message == reason
    }

    skipped = Hours {
      ..Hours(at("2027-03-28 01:00"), at("2027-03-28 04:00")),
      start_time: clock("02:30"),
    }

    expect depot.office.send(
      Server.rests.suspend(depot.seen_route("2").value.id, skipped, "Masts")
    ) fails e and e.message.starts_with("The clocks skip")

    depot.suspend("2", hour(10), at("2027-04-01 23:45"))
    expect depot.change_end(1, at("2027-04-02 08:00")) fails e
      and e.message.contains("31 days after today, so it has to end by Thu 1 Apr 23:45.")
    wait(14h)
    depot.change_end(1, at("2027-04-02 08:00"))
    expect depot.change_end(1, hour(24)) fails e and e.message == "That end has already passed."
  })
}

test "a suspension's time that comes twice is read so that it's shorter" {
  play(() => {
    depot = Depot.with_sample()
    twice = at("2027-10-31 02:30")
    depot.suspend("2", twice - 2h, twice)
    depot.suspend("2", twice, twice + 3h)
    expect depot.seen_suspension(1).value.end == twice
    expect depot.seen_suspension(2).value.start == twice + 1h
  })
}

test "a suspension that's over, called off or changed meanwhile isn't changed again" {
  play(() => {
    depot = Depot.with_sample()
    for _ in 0..3 { depot.suspend("2", hour(10), hour(11)) }
    seen = [1, 2, 3].map(number => depot.seen_suspension(number))
    depot.call_off(2)
    depot.change_end(3, hour(12))
    wait(1h)
    expect depot.office.send(Server.rests.call_off(seen[0])) fails e
      and e.message == "That suspension is over. Make a new one."
    expect depot.office.send(Server.rests.call_off(seen[1])) fails e
      and e.message == "That suspension has been called off."
    expect depot.office.send(Server.rests.call_off(seen[2])) fails e
      and e.code == "changed_elsewhere"
  })
}

// ## Suspensions on Network

test "a dispatcher suspends a route, moves the end and calls it off, and crews see who did what"
    with test_tabs {
  play(() => {
    depot = Depot.with_sample()
    (dana, _) = invited("dana", :dispatcher)
    tab = dana.open_tab("/network")
    tab.click("Suspend route 2")
    tab.type("End", "09:00")
    expect tab.is_visible("That end has already passed.")
    tab.type("End", "18:00")
    expect tab.is_visible("Mon 1 Mar 10:00 – 18:00")
    tab.type("Why?", "Diesel buses")
    tab.set_network(each(:ok, :lost_reply(1)))
    tab.click("Suspend it")
    expect becomes_true(45s, () => tab.count(css("dialog")) == 0)
    expect tab.texts(css(".suspension .badge")) == ["Under way"]

    wait(5m)
    name = "route 2's suspension from Mon 1 Mar 10:00"
    tab.click("Change end of {name}")
    tab.type("Last day", "2027-03-02")
    expect tab.texts(css("dialog .period")) == ["Mon 1 Mar 10:00 – Tue 2 Mar 18:00"]
    tab.click("Save")
    crew = depot.ann.open_tab("/network")
    expect crew.texts(css(".suspension h3")) == ["Route 2: Diesel buses"]
      and crew.count(css(".suspension button")) == 0

    wait(5m)
    tab.click("Call off {name}")
    tab.click("Call it off")
    expect becomes_true(5s, () => crew.texts(css(".suspension .badge")) == ["Called off"])
    expect crew.texts(css(".suspension .period")) == ["Mon 1 Mar 10:00 – 10:10"]
    expect crew.texts(css(".steps li")) == [
      "Suspended by dana, Mon 1 Mar 10:00 Until Mon 1 Mar 18:00",
      "End changed by dana, Mon 1 Mar 10:05 Until Tue 2 Mar 18:00",
      "Called off by dana, Mon 1 Mar 10:10",
    ]
    expect tab.count(css(".suspension button")) == 0
  })
}

test "the form for a suspension's end gives no limit, and one that's called off keeps its hours"
    with test_tabs {
  play(() => {
    depot = Depot.with_sample()
    depot.suspend("2", hour(32), hour(36))
    tab = depot.office.open_tab("/network")
    name = "route 2's suspension from Tue 2 Mar 08:00"
    note = css("dialog [role=status] > :is(p, small)")
    tab.click("Change end of {name}")
    expect tab.texts(note) == ["Tue 2 Mar 08:00 – 12:00"]
    tab.type("New end", "07:00")
    expect tab.texts(note) == ["The end has to be after the start."]
    tab.type("Last day", "")
    expect tab.texts(note) == ["Fill in the new end."]

    tab.click("Cancel")
    tab.click("Call off {name}")
    tab.click("Call it off")
    expect tab.texts(css(".suspension .badge")) == ["Called off"]
      and tab.texts(css(".suspension .period")) == ["Tue 2 Mar 08:00 – 12:00"]
  })
}

test "suspensions that are over come last and a few at a time, and outlast their route"
    with test_tabs {
  play(() => {
    depot = Depot.with_sample()
    for start in [40, 30, 10, 11, 12, 13, 14, 15, 16] {
      depot.suspend(
        if start == 16 { "7" } else { "2" },
        hour(start),
        hour(start + 1),
        reason: "At {start}",
      )
    }

    wait(7h)
    depot.office.send(Server.bus_routes.remove(depot.seen_route("7")))
    tab = depot.ann.open_tab("/network")
    expect tab.texts(css(".suspension h3"))[..4]
      == ["Route 2: At 30", "Route 2: At 40", "Route 7 (removed): At 16", "Route 2: At 15"]
    expect tab.texts(css(".suspension .badge"))[1..3] == ["Planned", "Over"]
      and tab.count(css(".suspension")) == 8
    tab.click("Show earlier suspensions")
    expect tab.texts(css(".suspension h3")).last() == "Route 2: At 10"
      and not tab.is_visible("Show earlier suspensions")
  })
}

test "someone in no crew sees neither a break nor a suspension" with test_tabs {
  play(() => {
    _ = with_weekend_work()
    stranger = joined("mal")
    expect stranger.send(Server.history.suspensions(9)) fails e and e.code == "no_crew"
    expect stranger.send(Server.wires.whole_network()) fails e and e.code == "no_crew"
    shown = stranger.open_tab("/network").screen()
    expect shown.contains("You're nearly in")
      and not shown.contains("23:30")
      and not shown.contains("Diesel")
  })
}
