import tasks
import test_tabs { BrowserTab, css, open_blank_tab }
import server/scenarios { becomes_true, kill, start, wait }
import ../share/times { hour }
import ./account { sign_in_by_form }
import ./depot { Depot, crew_of, in_new_crew }
import ./main { play }
import ./page_helpers { gaps, legs, pick }
import ./set_ups { with_late_crew, with_late_night_crew, with_night_break }
import ./bus_routes
import ./history
import ./sections
import ./wires

with scenarios

test "a blocked request is told the route and the other booking" {
  play(() => {
    depot = Depot()
    expect depot.reserve(depot.ann, "BC", 32, 38) == 1
    expect depot.reserve(depot.bo, "D", 30, 34) fails e
      and e.message
        == "Route 1 would have 2,400 m of dead wire (sections B, C and D) from Tue 2 Mar 08:00, but its buses can go only 1,500 m on batteries. It joins up with booking #1 (Wires, until Tue 2 Mar 14:00)."
    expect depot.reserve(depot.bo, "F", 37, 40) fails e
      and e.message.starts_with(
        "Route 2 would have 1,050 m of dead wire (sections C and F) from Tue 2 Mar 13:00"
      )
    expect depot.open_numbers() == [1]
  })
}

test "there's room before, after, beyond a live section, and on the same sections" {
  play(() => {
    depot = Depot()
    _ = depot.reserve(depot.ann, "BC", 32, 38)
    for (codes, from, until) in [("D", 30, 32), ("D", 38, 40), ("EG", 32, 38), ("C", 33, 35)] {
      _ = depot.reserve(depot.bo, codes, from, until)
    }

    expect depot.open_numbers() == [1, 2, 3, 4, 5]
  })
}

test "every route that blocks a request is named" {
  play(() => {
    depot = Depot()
    expect depot.reserve(depot.ann, "CDF", 12, 13) fails e
      and e.message.contains("Route 1 would have 1,700 m")
      and e.message.contains("Route 2 would have 1,050 m")
      and e.message.ends_with("These sections are too much by themselves.")
  })
}

test "crews that share a section are each named once, with the hour that they start" {
  play(() => {
    depot = Depot()
    for from in [12, 13] { _ = depot.reserve(depot.ann, "C", from, 18) }
    expect depot.reserve(depot.bo, "D", 11, 20) fails e
      and e.message.contains(
        "12:00, but its buses can go only 1,500 m on batteries. It joins up with booking #1 (Wires, until Mon 1 Mar 18:00). Route 1"
      )
      and e.message.ends_with(
        "13:00, but its buses can go only 1,500 m on batteries. It joins up with booking #2 (Wires, until Mon 1 Mar 18:00)."
      )
  })
}

test "three crews ask for adjoining sections at once, and only two get theirs" {
  play(() => {
    depot = Depot()
    members = [copy depot.ann, copy depot.bo, in_new_crew("cy", "Lamps")]
    asking = List.filled_by(
      3,
      at => Server.bookings.reserve(crew_of(members[at]), depot.request("ABC"[at..at + 1], 12, 14)),
    )
    simulate(only: [], () => {
      replies = tasks.map_index(3, at => members[at].post_call(asking[at]))
      expect replies.count(reply => reply.status() == 200) == 2
      expect replies.count(reply => reply.contains("Route 1 would have 1,900 m")) == 1
      expect depot.open_numbers() == [1, 2]
    })
  })
}

test "a request with no sections, a removed one or past hours is refused" {
  play(() => {
    depot = Depot()
    expect depot.reserve(depot.ann, "", 12, 13) fails e
      and e.message == "Choose at least one section."
    expect depot.reserve(depot.ann, "AA", 12, 13) fails e
      and e.message == "Choose each section just once."
    expect depot.reserve(depot.ann, "A", 9, 13) fails e
      and e.message == "That start has already passed."
    unlisted = Request { ..depot.request("A", 12, 13), section_ids: ["gone"] }
    expect depot.ann.send(Server.bookings.reserve(crew_of(depot.ann), unlisted)) fails e
      and e.message.contains("has been removed")
  })
}

test "a booking that's moved is checked against the others, but not against itself" {
  play(() => {
    depot = Depot()
    _ = depot.reserve(depot.ann, "C", 12, 14)
    _ = depot.reserve(depot.bo, "D", 14, 16)
    was = depot.request("C", 12, 14)
    expect depot.ann.send(
      Server.bookings.change(1, Edit.of(was, depot.request("C", 12, 15)))
    ) fails e and e.message.contains("booking #2 (Trees")
    _ = depot.ann.send(Server.bookings.change(1, Edit.of(was, depot.request("D", 12, 15))))
    expect depot.seen(1).value.plan.end == hour(15)
  })
}

test "canceling makes room, but not from a screen that's behind" {
  play(() => {
    depot = Depot()
    _ = depot.reserve(depot.ann, "C", 12, 14)
    stale = depot.seen(1)
    _ = depot.ann.send(
      Server.bookings.change(1, Edit.of(depot.request("C", 12, 14), depot.request("C", 12, 15)))
    )
    expect depot.ann.send(Server.bookings.cancel(stale)) fails e and e.code == "changed_elsewhere"
    depot.ann.send(Server.bookings.cancel(depot.seen(1)))
    expect depot.reserve(depot.bo, "D", 12, 14) == 2
    expect depot.ann.send(Server.bookings.cancel(stale)) fails e
      and e.message == "That booking has been canceled."
  })
}

test "a crew can't book for another or touch its bookings, and a dispatcher can" {
  play(() => {
    depot = Depot()
    for_wires = Server.bookings.reserve(crew_of(depot.ann), depot.request("A", 12, 14))
    expect depot.bo.send(for_wires) fails e and e.kind is :forbidden
    expect depot.office.send(for_wires) == 1

    moving = Edit.of(depot.request("A", 12, 14), depot.request("A", 13, 14))
    expect depot.bo.send(Server.bookings.change(1, moving)) fails e and e.kind is :forbidden
    expect depot.bo.send(Server.bookings.cancel(depot.seen(1))) fails e and e.kind is :forbidden
    depot.office.send(Server.bookings.cancel(depot.seen(1)))
  })
}

test "a booking that's never switched off lapses" {
  play(() => {
    depot = Depot()
    seen = depot.seen(depot.reserve(depot.ann, "C", 10, 11))
    wait(1h)
    expect depot.open_numbers().is_empty()
    expect depot.ann.send(Server.bookings.cancel(seen)) fails e
      and e.message.contains("hours are over")
  })
}

test "a request is saved once through crashes, and still blocks after a restart" {
  play(() => {
    depot = Depot()
    asking = Server.bookings.reserve(crew_of(depot.ann), depot.request("C", 12, 14))
    same_call = depot.ann.with_header("idempotency-key", "first-request")
    _ = simulate(() => same_call.post_call(asking))
    expect same_call.send(asking) == 1
    kill()
    start([])
    expect depot.open_numbers() == [1]
    expect depot.reserve(depot.bo, "D", 13, 15) fails e and e.code == "blocked"
  })
}

// ## Through the page

test "a crew is told what blocks it while it chooses, and takes the next free time" with test_tabs {
  play(() => {
    depot = Depot()
    _ = depot.reserve(depot.ann, "C", 35, 38)
    tab = depot.bo.open_tab("/")
    tab.click("Day after")
    tab.click("Reserve wire")
    expect tab.value("First day") == "2027-03-02" and tab.value("End") == "12:00"

    pick(tab, "1", "B")
    expect tab.is_visible("There's room. Every bus can get through for the whole 2h.")
    expect gaps(tab, "1") == ["1,500 m"] and tab.has_text(css(".caption"), "Tue 2 Mar 11:00")

    pick(tab, "1", "A")
    expect tab.has_text(
      css(".verdict"),
      "Route 1 would have 1,900 m of dead wire (sections A, B and C)",
    )
    expect tab.has_text(css(".verdict"), "Wires · 602 000 111")
      and tab.count(css(".gauge.too-long")) == 1

    tab.click("Move to Tue 2 Mar 14:00")
    tab.type("What's the work?", "Limes")
    tab.click("Reserve")
    expect tab.is_visible("#2 Limes") and tab.texts(css(".period")) == ["Tue 2 Mar 14:00 – 16:00"]
    expect tab.texts(css(".sections .code")) == ["A", "B"]
  })
}

test "the next free time isn't in the hour that comes twice, where it would be misread"
    with test_tabs {
  play(() => {
    depot = Depot()
    night = depot.ann.open_tab("/reserve?day=2027-10-31&quarter=0")
    pick(night, "1", "C")
    night.type("End", "02:30")
    night.type("What's the work?", "Insulators")
    night.click("Reserve")

    tab = depot.bo.open_tab("/reserve?day=2027-10-31&quarter=0")
    pick(tab, "1", "D")
    tab.click(css(".verdict button"))
    expect tab.is_visible("There's room. Every bus can get through for the whole 3h.")
    expect tab.value("Start") == "03:00"
  })
}

test "of two crews that both see room, the slower is told who took it" with test_tabs {
  play(() => {
    depot = Depot()
    (ann, bo) = (depot.ann.open_tab("/reserve"), depot.bo.open_tab("/reserve"))
    for (tab, code) in [(ann, "C"), (bo, "D")] {
      pick(tab, "1", code)
      tab.type("What's the work?", "Limes")
      expect tab.count(css(".verdict .success")) == 1
    }

    bo.set_network(:late_request(2s))
    bo.click("Reserve")
    ann.click("Reserve")
    expect becomes_true(10s, () => bo.count(css(".form-error")) == 1)
    expect bo.has_text(css(".form-error"), "booking #1 (Wires")
      and bo.value("What's the work?") == "Limes"
    expect depot.open_numbers() == [1]
  })
}

test "a dispatcher reserves for a crew, and it's saved once on a bad network" with test_tabs {
  play(() => {
    depot = Depot()
    tab = depot.office.open_tab("/reserve")
    tab.type("Sections", "zoo")
    tab.click("E Škola – Zoo")
    tab.type("First day", "2027-02-27")
    expect tab.is_visible("That start has already passed.")
    tab.type("First day", "2027-03-05")
    tab.type("What's the work?", "Limes")
    tab.type("For which crew?", "Trees")
    tab.set_network(each(:lost_request(1), :lost_reply(1), :repeat(5s)))
    tab.click("Reserve")
    wait(45s)
    expect depot.open_numbers() == [1]
    expect depot.bo.open_tab("/work").texts(css(".period")) == ["Fri 5 Mar 10:00 – 12:00"]
  })
}

test "a crew changes its booking, which another crew can't" with test_tabs {
  play(() => {
    depot = Depot()
    _ = depot.reserve(depot.ann, "C", 12, 14)
    expect not depot.bo.open_tab("/book/1/change").is_visible("Save")

    tab = depot.ann.open_tab("/work")
    tab.click("Change #1")
    pick(tab, "2", "C")
    pick(tab, "1", "D")
    expect legs(tab, "1", "picked") == "D" and gaps(tab, "1") == ["900 m"]
    tab.type("End", "15:15")
    tab.click("Save")
    expect tab.texts(css(".period")) == ["Mon 1 Mar 12:00 – 15:15"]
      and tab.texts(css(".sections .code")) == ["D"]
  })
}

test "a change that's left is forgotten, and its form gives way once the wire is off"
    with test_tabs {
  play(() => {
    depot = Depot.with_sample()
    _ = depot.reserve(depot.ann, "14 15", 10, 14)
    tab = depot.ann.open_tab("/book/1/change")
    tab.type("End", "16:00")
    tab.click("Leave it as it was")
    expect tab.address() == "/book/1" and tab.texts(css(".period")) == ["Mon 1 Mar 10:00 – 14:00"]
    tab.click("Change #1")
    expect tab.value("End") == "14:00"

    depot.switch_off(depot.ann, 1)
    too_late =
      "A booking can only be changed by its crew, and only until it's switched off or over."
    expect becomes_true(5s, () => tab.is_visible(too_late)) and tab.count(css("form")) == 0
  })
}

test "a request that's half typed is still there after a reload or Back, until it's saved"
    with test_tabs {
  (opener, button, picked) = each(("Reserve wire", "Reserve", "A"), ("Change #1", "Save", "AE"))
  play(() => {
    depot = Depot()
    _ = depot.reserve(depot.ann, "E", 12, 14)
    tab = depot.ann.open_tab("/work")
    tab.click(opener)
    pick(tab, "1", "A")
    tab.type("First day", "2027-03-09")
    tab.type("What's the work?", "Limes")
    tab.reload()
    tab.click("Diagram")
    tab.back()
    expect legs(tab, "1", "picked") == picked and tab.value("First day") == "2027-03-09"

    tab.click(button)
    expect tab.has_text(css("article"), "Limes") and tab.has_text(css(".period"), "Tue 9 Mar")
    tab.visit("/reserve")
    expect legs(tab, "1", "picked") == "" and tab.value("What's the work?") == ""
  })
}

test "the preview only draws a held-up booking as dead where it blocks the request" with test_tabs {
  play(() => {
    tab = with_late_crew().bo.open_tab("/reserve")
    pick(tab, "1", "A")
    expect gaps(tab, "1") == ["400 m", "800 m"] and tab.count(css(".too-long")) == 0
    pick(tab, "1", "E")
    expect gaps(tab, "1") == ["400 m", "2,000 m"]
  })
}

test "a crew is told if a section that it has chosen is removed meanwhile" with test_tabs {
  play(() => {
    depot = Depot()
    tab = depot.ann.open_tab("/reserve")
    for code in ["A", "G"] { tab.click("Section {code}") }
    tab.type("What's the work?", "Limes")
    listed = depot.office.send(Server.wires.whole_network())
    depot.office.send(Server.bus_routes.remove(Seen.of(listed.routes[0])))
    depot.office.send(Server.sections.remove(Seen.of(listed.sections[0])))
    wait(5s)
    tab.click("Go on without it")
    tab.click("Reserve")
    expect tab.texts(css(".sections .code")) == ["G"]
  })
}

// ## While a route rests

test "the form offers the route's break, and it's said everywhere when the route is due again"
    with test_tabs {
  play(() => {
    tab = with_night_break().ann.open_tab("/reserve")
    pick(tab, "2", "25 26")
    tab.type("Start", "12:00")
    tab.type("End", "18:00")
    expect tab.has_text(css(".verdict"), "Route 2 would have 2,150 m")
      and tab.count(css(".verdict button")) == 0

    tab.type("End", "15:00")
    tab.click("Move to Mon 1 Mar 23:30")
    expect tab.texts(css(".period")) == ["Mon 1 Mar 23:30 – Tue 2 Mar 02:30"]
    due_again = "This fits only because route 2 rests. It's due again Tue 2 Mar 04:30."
    expect tab.texts(css(".verdict p")) == ["There's room for the whole 3h.", due_again]
    expect gaps(tab, "2") == ["2,150 m"] and tab.count(css(".too-long")) == 0

    tab.type("What's the work?", "New wire")
    tab.click("Reserve")
    expect tab.address() == "/book/1" and tab.texts(css(".rest-needed")) == [due_again]
    tab.click("Work")
    expect tab.texts(css(".rest-needed")) == [due_again]
  })
}

test "a booking only names a route's rest while it needs it" with test_tabs {
  play(() => {
    depot = with_night_break()
    _ = depot.reserve(depot.ann, "25", 25, 27)
    tab = depot.ann.open_tab("/work")
    expect tab.count(css(".rest-needed")) == 0
    _ = depot.reserve(depot.bo, "26", 26, 28)
    expect becomes_true(5s, () => tab.count(css(".rest-needed")) == 1)
    tab.close()

    wait(16h)
    for number in [1, 2] { depot.switch_off(depot.office, number) }
    expect depot.ann.open_tab("/book/2").count(css(".rest-needed")) == 1
    depot.release(depot.ann, 1)
    expect depot.office.open_tab(each("/work", "/book/1", "/book/2")).count(css(".rest-needed"))
      == 0
  })
}

test "the form doesn't say that every bus can get through while a route is held" with test_tabs {
  play(() => {
    depot = with_late_night_crew()
    wait(30m)
    tab = depot.bo.open_tab("/reserve")
    pick(tab, "2", "21")
    expect tab.texts(css(".verdict p")) == ["There's room for the whole 2h."]
    expect tab.count(css("[aria-label='Route 2'] .service.held")) == 1
  })
}

// ## Asking for less

fn is_about_late_crew(message: Str) -> Bool {
  message.contains("Route 1 would have 1,700 m") and message.contains("booking #1 (Wires, overdue")
}

test "a booking that's held up can be shortened and reworded, but not lengthened or switched off" {
  play(() => {
    depot = with_late_crew()
    whole = depot.request("D", 11, 14)
    less = Request { ..depot.request("D", 11, 13), work: "Only the limes" }
    _ = depot.bo.send(Server.bookings.change(2, Edit.of(whole, less)))
    expect depot.bo.send(Server.history.story(2)).happenings
        .map(it => (it.step.label, Request(it.plan)))
      == [("Reserved", whole), ("Changed", less)]

    expect depot.bo.send(Server.bookings.change(2, Edit.of(less, whole))) fails e
      and is_about_late_crew(e.message)
    expect depot.switch_off(depot.bo, 2) fails e and is_about_late_crew(e.message)
    depot.release(depot.ann, 1)
    depot.switch_off(depot.bo, 2)
  })
}

test "the form lets a held-up booking ask for less, and doesn't say that there's room"
    with test_tabs {
  play(() => {
    tab = with_late_crew().bo.open_tab("/book/2/change")
    tab.type("End", "14:15")
    expect is_about_late_crew(tab.texts(css(".verdict .danger")).join(""))
    expect not tab.has_text(css(".verdict"), "can be saved")

    tab.type("End", "13:00")
    tab.type("What's the work?", "Only the limes")
    expect tab.has_text(css(".verdict"), "This asks for no new wire or time, so it can be saved.")
    expect is_about_late_crew(tab.texts(css(".verdict .warning")).join(""))
    expect tab.count(css(".verdict :is(.success, .danger)")) == 0

    tab.click("Save")
    expect tab.is_visible("#2 Only the limes") and tab.is_visible("Held up")
    expect tab.texts(css(".period")) == ["Mon 1 Mar 11:00 – 13:00"]
      and tab.is_disabled("Switch off #2")
  })
}

// ## The longest booking

const too_long_from_2_march = "That's too long. A booking's last day can be at most 31 days after its first, so it has to end by Fri 2 Apr 23:45."

test "a booking's last day is at most 31 days after its first, when it's made or changed" {
  play(() => {
    depot = Depot.with_sample()
    end = each("2027-04-03 00:00", "2028-03-02 12:00", "9999-12-31 23:45")
    expect depot.reserve_between(depot.ann, "25", "2027-03-02 08:00", end) fails e
      and e.message == too_long_from_2_march
    expect depot.reserve_between(depot.ann, "25", "2027-03-02 08:00", "2027-04-02 23:45") == 1

    was = Request(depot.seen(1).value.plan)
    longer = depot.request_between("25", "2027-03-02 08:00", end)
    expect depot.ann.send(Server.bookings.change(1, Edit.of(was, longer))) fails e
      and e.message == too_long_from_2_march
  })
}

test "the form gives the limit before a request that's too long is sent" with test_tabs {
  play(() => {
    tab = Depot.with_sample().ann.open_tab("/reserve?day=2027-03-02&quarter=32")
    tab.type("Last day", "2028-03-02")
    expect tab.has_text(css(".verdict"), too_long_from_2_march)
    pick(tab, "2", "25")
    expect tab.has_text(css(".verdict"), too_long_from_2_march)
    tab.type("Last day", "2027-04-02")
    expect tab.has_text(css(".verdict"), "There's room.")
  })
}

// ## Hours as the app writes them

fn anns_device(language: Str, zone: Str, address: Str) -> BrowserTab {
  tab = open_blank_tab()
  tab.set_language(language)
  tab.set_time_zone(zone)
  tab.visit(address)
  sign_in_by_form(tab, "ann", "a-password")
  tab
}

test "the request form repeats its hours on a device that's set to American English"
    with test_tabs {
  play(() => {
    _ = Depot.with_sample()
    tab = anns_device("en-US", "Europe/Prague", "/reserve")
    pick(tab, "1", "16")
    tab.type("Start", "11:00")
    tab.type("End", "13:00")
    expect tab.is_visible("Mon 1 Mar 11:00 – 13:00")
  })
}

test "every form that takes hours repeats them in Prague's time, just while they're valid"
    with test_tabs {
  (language, zone) = each(("en-US", "America/Denver"), ("cs", "Asia/Tokyo"))
  (opener, end_field, start) = each(
    ("Reserve wire", "End", "10:00"),
    ("Change #2", "End", "12:00"),
    ("Extend #1", "New end", "10:00"),
  )
  play(() => {
    depot = Depot()
    depot.switch_off(depot.ann, depot.reserve(depot.ann, "A", 10, 11))
    _ = depot.reserve(depot.ann, "C", 12, 14)
    _ = depot.reserve(depot.bo, "D", 15, 16)
    tab = anns_device(language, zone, "/work")
    tab.click(opener)
    for (day, end, repeated) in [
      ("2027-03-01", "13:00", some("Mon 1 Mar {start} – 13:00")),
      ("2027-03-01", "09:00", none),
      ("2027-03-04", "17:15", some("Mon 1 Mar {start} – Thu 4 Mar 17:15")),
      ("2027-03-04", "", none),
      ("2027-04-03", "17:15", none),
    ] {
      tab.type("Last day", day)
      tab.type(end_field, end)
      expect tab.texts(css("form .period")).first() == repeated
    }
  })
}
