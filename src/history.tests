import calls { Edit, Seen }
import test_tabs { css }
import server/scenarios { wait }
import ./bookings
import ./bus_routes
import ./depot { Depot }
import ./main { play }
import ./sections

with scenarios

test "the book lists a month's bookings by their start, whatever became of them" with test_tabs {
  play(() => {
    depot = Depot()
    last_evening = 31 * 24 - 2  // This is 23:00 on 31 March, since the clocks have gone forward.
    _ = depot.reserve(depot.bo, "G", last_evening, last_evening + 2)
    _ = depot.reserve(depot.bo, "G", last_evening + 1, last_evening + 2)
    _ = depot.reserve(depot.ann, "AB", 10, 11)
    depot.ann.send(Server.bookings.cancel(depot.seen(depot.reserve(depot.ann, "E", 30, 31))))
    wait(1h)

    tab = depot.bo.open_tab("/book")
    expect tab.texts(css("tbody a")) == ["#3 Work on AB", "#4 Work on E", "#1 Work on G"]
    expect tab.texts(css("tbody .badge")) == ["Not used", "Canceled", "Reserved"]
    expect tab.is_visible("Wed 31 Mar 23:00 – Thu 1 Apr 01:00") and tab.is_visible("A, B")
    tab.click("Month after")
    expect tab.is_visible("The book for April 2027")
      and tab.texts(css("tbody a")) == ["#2 Work on G"]
    tab.click("Month after")
    expect tab.is_visible("No booking starts in this month.")
  })
}

test "a booking's page says who did what, and offers another crew nothing" with test_tabs {
  play(() => {
    depot = Depot()
    _ = depot.reserve(depot.ann, "A", 10, 11)
    _ = depot.ann.send(
      Server.bookings.change(1, Edit.of(depot.request("A", 10, 11), depot.request("B", 10, 12)))
    )
    depot.switch_off(depot.ann, 1)
    expect depot.bo.open_tab("/book/1").count(css("article button")) == 0

    depot.extend(depot.ann, 1, 13)
    depot.release(depot.office, 1)
    tab = depot.ann.open_tab("/book/1")
    expect tab.texts(css(".deed")) == [
      "Reserved by ann",
      "Changed by ann",
      "Switched off by ann",
      "Extended by ann",
      "Released by Admin",
    ]
    expect tab.texts(css(".history small")) == [
      "A · Mon 1 Mar 10:00 – 11:00",
      "B · Mon 1 Mar 10:00 – 12:00",
      "B · Mon 1 Mar 10:00 – 13:00",
    ]
    expect tab.count(css("article button")) == 0

    tab.visit("/book/2")
    expect tab.is_visible("There's no booking #2.")
  })
}

test "an old booking still names a section that has been removed" with test_tabs {
  play(() => {
    depot = Depot()
    depot.ann.send(Server.bookings.cancel(depot.seen(depot.reserve(depot.ann, "A", 10, 11))))
    listed = depot.office.send(Server.wires.whole_network())
    depot.office.send(Server.bus_routes.remove(Seen.of(listed.routes[0])))
    depot.office.send(Server.sections.remove(Seen.of(listed.sections[0])))
    expect depot.ann.open_tab("/book/1").is_visible("Nádraží – Pošta")
  })
}
