import tasks
import test_tabs { css }
import server/scenarios { becomes_true, kill, start, wait }
import ../share/times { at, hour }
import ./depot { Depot }
import ./main { play }
import ./set_ups { with_day_work, with_late_crew }

with scenarios

test "a crew can't switch off beside a late neighbor, until that one has released" {
  play(() => {
    depot = with_late_crew()
    kill()
    start([])
    expect depot.switch_off(depot.bo, 2) fails e
      and e.message.starts_with("Route 1 would have 1,700 m of dead wire (sections C and D) now,")
      and e.message.ends_with("booking #1 (Wires, overdue and not released).")
    depot.release(depot.ann, 1)
    depot.switch_off(depot.bo, 2)
  })
}

test "a late crew blocks new requests beside it on any day, and none elsewhere" {
  play(() => {
    depot = with_late_crew()
    expect depot.reserve(depot.bo, "F", 100, 101) fails e and e.message.contains("overdue")
    expect depot.reserve(depot.bo, "A", 12, 13) == 3
  })
}

test "a crew extends its hours only as far as there's room" {
  play(() => {
    depot = Depot()
    depot.switch_off(depot.ann, depot.reserve(depot.ann, "C", 10, 12))
    _ = depot.reserve(depot.bo, "D", 13, 14)
    expect depot.extend(depot.ann, 1, 14) fails e and e.message.contains("booking #2 (Trees")
    expect depot.extend(depot.ann, 1, 11) fails e and e.message.starts_with("Choose a later end.")
    wait(150m)
    depot.extend(depot.ann, 1, 13)
    expect depot.seen(1).value.plan.end == hour(13)
  })
}

const limit_on_1_march =
  "An extension's last day can be at most 31 days after today, so it has to end by Thu 1 Apr 23:45."

const too_far_from_1_march = "That's too long. {limit_on_1_march}"

test "an extension goes at most 31 days past today, so a long job is extended again and again" {
  play(() => {
    depot = Depot.with_sample()
    depot.switch_off(depot.ann, depot.reserve(depot.ann, "11", 10, 12))
    expect depot.extend_to(depot.ann, 1, at("2027-04-02 08:00")) fails e
      and e.message == too_far_from_1_march
    depot.extend_to(depot.ann, 1, at("2027-04-01 23:45"))
    wait(14h)  // It's midnight in Prague, and still 1 March in UTC.
    depot.extend_to(depot.ann, 1, at("2027-04-02 08:00"))
    depot.release(depot.ann, 1)
  })
}

test "releasing early makes room at once" {
  play(() => {
    depot = Depot()
    depot.switch_off(depot.ann, depot.reserve(depot.ann, "C", 10, 18))
    depot.release(depot.ann, 1)
    depot.switch_off(depot.bo, depot.reserve(depot.bo, "D", 10, 12))
  })
}

test "steps that are out of turn are explained" {
  play(() => {
    depot = Depot()
    _ = depot.reserve(depot.ann, "C", 11, 12)
    expect depot.switch_off(depot.ann, 1) fails e
      and e.message == "It's too early. That booking starts Mon 1 Mar 11:00."
    expect depot.release(depot.ann, 1) fails e and e.message.contains("hasn't been switched off")
    expect depot.extend(depot.ann, 1, 13) fails e and e.message.contains("hasn't been switched off")

    wait(1h)
    depot.switch_off(depot.ann, 1)
    off = depot.seen(1)
    expect depot.ann.send(Server.bookings.cancel(off)) fails e and e.message.contains("already off")
    depot.release(depot.ann, 1)
    expect depot.ann.send(Server.switching.release(off)) fails e
      and e.message.contains("already been released")
  })
}

test "a crew can't switch, extend or release another's wire, and a dispatcher can" {
  play(() => {
    depot = Depot()
    _ = depot.reserve(depot.ann, "C", 10, 12)
    expect depot.switch_off(depot.bo, 1) fails e and e.kind is :forbidden
    depot.switch_off(depot.office, 1)
    expect depot.extend(depot.bo, 1, 13) fails e and e.kind is :forbidden
    expect depot.release(depot.bo, 1) fails e and e.kind is :forbidden
    depot.release(depot.office, 1)
  })
}

test "a dispatcher doesn't release a crew that has just asked for longer" {
  play(() => {
    depot = Depot()
    depot.switch_off(depot.ann, depot.reserve(depot.ann, "C", 10, 11))
    stale = depot.seen(1)
    depot.extend(depot.ann, 1, 13)
    expect depot.office.send(Server.switching.release(stale)) fails e
      and e.code == "changed_elsewhere"
  })
}

test "two crews switch off at once on either side of a late one, and only one may" {
  play(() => {
    depot = Depot()
    depot.switch_off(depot.ann, depot.reserve(depot.ann, "B", 10, 11))
    numbers = [depot.reserve(depot.ann, "A", 11, 12), depot.reserve(depot.bo, "C", 11, 12)]
    members = [copy depot.ann, copy depot.bo]
    wait(70m)
    switching = numbers.map(number => Server.switching.switch_off(depot.seen(number)))
    simulate(only: [], () => {
      replies = tasks.map_index(2, at => members[at].post_call(switching[at]))
      expect replies.count(reply => reply.status() == 200) == 1
      expect replies.count(reply => reply.contains("Route 1 would have 1,900 m")) == 1
    })
  })
}

test "one crew releases a shared section just as another switches it off, and it stays off" {
  play(() => {
    depot = Depot()
    depot.switch_off(depot.ann, depot.reserve(depot.ann, "C", 10, 11))
    (first, second) = (depot.seen(1), depot.seen(depot.reserve(depot.bo, "C", 10, 11)))
    simulate(only: [], () => {
      replies = tasks.map_index(2, at => {
        if at == 0 { return depot.ann.post_call(Server.switching.release(first)) }
        depot.bo.post_call(Server.switching.switch_off(second))
      })

      expect replies.all(reply => reply.status() == 200)
      expect depot.open_numbers() == [2] and depot.seen(2).value.status is :off(_)
    })
  })
}

// ## Through the page

test "a crew switches off, extends and releases its wire" with test_tabs {
  play(() => {
    depot = Depot()
    _ = depot.reserve(depot.ann, "BC", 10, 12)
    depot.switch_off(depot.bo, depot.reserve(depot.bo, "C", 10, 12))
    tab = depot.ann.open_tab("/work")
    expect tab.texts(css("article h3")) == ["#1 Work on BC"]
    tab.click("Switch off #1")
    expect tab.is_visible("Switch off sections B and C?")
    tab.click("Switch it off")
    expect tab.is_visible("Divadlo – Náměstí · off for Trees")

    tab.click("Extend #1")
    tab.type("New end", "13:30")
    tab.click("Extend it")
    expect tab.texts(css(".period")) == ["Mon 1 Mar 10:00 – 13:30"]

    tab.click("Release #1")
    expect tab.has_text(css("dialog"), "Another crew still has section C off")
    tab.set_network(each(:ok, :lost_reply(1)))
    tab.click("All clear, release it")
    expect becomes_true(45s, () => tab.is_visible("Booking #1 has been released."))
    expect tab.is_visible("No wire is off or reserved.") and depot.open_numbers() == [2]
  })
}

test "a crew is asked before it switches off, and before it releases" with test_tabs {
  play(() => {
    depot = Depot.with_sample()
    _ = depot.reserve(depot.ann, "14 15", 10, 14)
    tab = depot.ann.open_tab("/work")
    tab.click("Switch off #1")
    expect tab.is_visible("Switch off sections 14 and 15?")
    expect tab.is_visible(
      "It will be in the book as off until Wires has released it. The book doesn't cut the power, so test and earth the wire as always."
    )

    tab.click("Switch it off")
    tab.click("Release #1")
    expect tab.is_visible("Is everyone in Wires clear of the wire?")
    expect tab.is_visible("From then on, the power may come back at any moment.")
  })
}

test "the form to extend repeats the hours or says what's wrong, and gives the limit once"
    with test_tabs {
  play(() => {
    tab = with_day_work("14 15").ann.open_tab("/work")
    note = css("dialog [role=status] > :is(p, small)")
    tab.click("Extend #1")
    expect tab.texts(note) == ["Mon 1 Mar 10:00 – 15:00", limit_on_1_march]
    tab.type("New end", "14:00")
    expect tab.texts(note)
      == ["Choose a later end. To finish early, just release the wire.", limit_on_1_march]
    tab.type("Last day", "")
    expect tab.texts(note) == ["Fill in the new end.", limit_on_1_march]
    tab.type("Last day", "2027-04-02")
    expect tab.texts(note) == [too_far_from_1_march]
  })
}

test "the form to extend gives the limit beforehand, and suggests nothing past it" with test_tabs {
  play(() => {
    depot = Depot()
    depot.switch_off(
      depot.ann,
      depot.reserve_between(depot.ann, "A", "2027-03-01 10:00", "2027-04-01 23:00"),
    )
    tab = depot.ann.open_tab("/work")
    tab.click("Extend #1")
    expect tab.value("Last day") == "2027-04-01" and tab.value("New end") == "23:45"
    tab.type("Last day", "2027-04-02")
    expect tab.has_text(css("dialog"), too_far_from_1_march)
    tab.type("Last day", "2027-04-01")
    expect not tab.has_text(css("dialog"), "too long")
    tab.click("Extend it")
    expect tab.texts(css(".period")) == ["Mon 1 Mar 10:00 – Thu 1 Apr 23:45"]

    tab.click("Extend #1")
    expect tab.has_text(css("dialog"), "at most 31 days after today")
  })
}

test "the form to extend opens in the middle of the window" with test_tabs {
  play(() => {
    tab = with_late_crew().ann.open_tab("/work")
    tab.resize(1_000, 800)
    tab.click("Extend #1")
    box = tab.bounding_box(css("dialog"))
    expect (box.x + box.width / 2.0 - 500.0).abs() < 10.0
  })
}

test "a crew that's held up is told by whom, and can go on as soon as they release" with test_tabs {
  play(() => {
    depot = with_late_crew()
    tab = depot.bo.open_tab("/work")
    expect tab.is_disabled("Switch off #2")
      and tab.has_text(css("article .alert"), "booking #1 (Wires, overdue")
    depot.release(depot.ann, 1)
    expect becomes_true(5s, () => tab.is_enabled("Switch off #2"))
  })
}

test "a crew is warned before its hours begin if a neighbor is late" with test_tabs {
  play(() => {
    depot = Depot()
    depot.switch_off(depot.ann, depot.reserve(depot.ann, "C", 10, 11))
    for codes in ["D", "A"] { _ = depot.reserve(depot.bo, codes, 13, 14) }
    wait(70m)
    expect depot.bo.open_tab("/work").texts(css("article .badge")) == ["Held up", "Reserved"]
  })
}

test "a dispatcher sees every crew's work, the most urgent first, and cancels one" with test_tabs {
  play(() => {
    depot = Depot()
    _ = depot.reserve(depot.bo, "G", 40, 41)
    _ = depot.reserve(depot.bo, "G", 30, 31)
    _ = depot.reserve(depot.ann, "E", 11, 12)
    depot.switch_off(depot.ann, depot.reserve(depot.ann, "A", 10, 11))
    wait(61m)
    tab = depot.office.open_tab("/work")
    expect tab.texts(css("article h3")).map(title => Text(title[..2])) == ["#4", "#3", "#2", "#1"]
    expect tab.texts(css(".stats dd")) == ["1", "1", "1", "2"]
      and not tab.is_visible("Switch off #2")
    tab.click("Cancel #2")
    tab.click("Cancel it")
    expect depot.open_numbers() == [1, 3, 4]
  })
}

test "Work counts wire as off whether its crew is late or on time" with test_tabs {
  play(() => {
    depot = with_late_crew()
    depot.switch_off(depot.ann, depot.reserve(depot.ann, "A", 11, 12))
    tab = depot.ann.open_tab("/work")
    expect tab.texts(css(".stats dt")) == ["Overdue", "Wire off", "Due to start", "Reserved"]
    expect tab.texts(css(".stats dd")) == ["1", "2", "0", "0"]
  })
}

test "a long list of work comes a part at a time, and is all counted" with test_tabs {
  play(() => {
    depot = Depot()
    for start in 11..36 { _ = depot.reserve(depot.ann, "A", start, start + 1) }
    tab = depot.ann.open_tab("/work")
    expect tab.count(css("article")) == 24 and tab.texts(css(".stats dd")) == ["0", "0", "0", "25"]
    tab.click("Show later bookings")
    expect tab.count(css("article")) == 25 and not tab.is_visible("Show later bookings")
  })
}
