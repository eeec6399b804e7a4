// The diagram, read back from the page.
import calls { Seen }
import test_tabs { BrowserTab, css, open_blank_tab }
import server/scenarios { becomes_true, wait }
import ../share/hours { Hours }
import ../share/request { Request }
import ../share/times { at, hour }
import ./account { sign_in_by_form, signed_in }
import ./depot { Depot, crew_of, in_new_crew }
import ./main { play }
import ./page_helpers { gaps, legs, service }
import ./set_ups { with_day_work, with_late_crew, with_night_break }
import ./bookings
import ./bus_routes
import ./sections
import ./wires

with scenarios

fn slide_to(tab: BrowserTab, hours: Int) { tab.type("Time of day", "{hours * 4}") }

test "the diagram joins neighboring shutdowns, at whichever hour is chosen" with test_tabs {
  play(() => {
    depot = Depot()
    _ = depot.reserve(depot.ann, "BE", 32, 36)
    _ = depot.reserve(depot.bo, "C", 34, 38)
    tab = open_blank_tab()
    tab.set_time_zone("America/Denver")
    tab.visit("/")
    sign_in_by_form(tab, "ann", "a-password")
    expect tab.is_visible("The wires now, 10:00")
      and tab.is_visible("Monday 1 March 2027 · All wire live")

    tab.click("Day after")
    expect tab.is_visible("Tuesday 2 March 2027 · 3 sections reserved")
    expect legs(tab, "1", "reserved") == "BCE" and gaps(tab, "1") == ["1,500 m", "300 m"]
    expect tab.texts(css(".gauge"))
      == ["1,500 m of 1,500 m on batteries", "800 m of 1,000 m on batteries"]

    slide_to(tab, 9)
    expect gaps(tab, "1") == ["700 m", "300 m"] and gaps(tab, "2").is_empty()
    slide_to(tab, 12)
    tab.reload()
    expect tab.is_visible("The wires at 12:00") and legs(tab, "1", "reserved") == "C"
    tab.click("Now")
    expect gaps(tab, "1").is_empty() and tab.address() == "/"
  })
}

test "the diagram says whether it shows the present, the plan or the past" with test_tabs {
  play(() => {
    depot = with_day_work("14 15")
    _ = depot.reserve(depot.bo, "31", 12, 13)
    wait(1h)
    tab = depot.ann.open_tab("/")
    expect tab.is_visible("Drag along the day to see another hour")

    slide_to(tab, 12)
    expect tab.is_visible("The plan")
      and tab.is_visible("Monday 1 March 2027 · 2 sections off (970 m), 1 more reserved")

    tab.type("Time of day", "42")
    expect tab.is_visible("What really happened")
      and tab.is_visible("Monday 1 March 2027 · 2 sections off (970 m)")
  })
}

test "a shared section is shown as off until the last crew has released it" with test_tabs {
  play(() => {
    depot = Depot()
    depot.switch_off(depot.ann, depot.reserve(depot.ann, "BC", 10, 12))
    depot.switch_off(depot.bo, depot.reserve(depot.bo, "C", 10, 11))
    tab = depot.office.open_tab("/")
    expect legs(tab, "1", "off") == "BC"
      and tab.is_visible("Monday 1 March 2027 · 2 sections off (1,500 m)")

    expect tab.texts(css(".who-is-there .badge"))
      == ["#1 Wires: off", "#1 Wires: off", "#2 Trees: off"]

    depot.release(depot.ann, 1)
    expect becomes_true(5s, () => legs(tab, "1", "off") == "C")
    expect tab.texts(css(".who-is-there .badge")) == ["#2 Trees: off"]

    tab.close()
    wait(3h)
    later = depot.office.open_tab("/")
    expect legs(later, "1", "off") == "C" and legs(later, "2", "off") == "C"
    depot.release(depot.bo, 2)
    expect becomes_true(5s, () => legs(later, "1", "off") == "")

    slide_to(later, 12)
    expect legs(later, "1", "off") == "C"
    slide_to(later, 9)
    expect legs(later, "1", "off") == ""
  })
}

test "a booking beside a late crew is drawn as held up, and not as dead" with test_tabs {
  play(() => {
    tab = with_late_crew().bo.open_tab("/")
    expect legs(tab, "1", "off") == "C" and legs(tab, "1", "held-up") == "D"
    expect gaps(tab, "1") == ["800 m"]
    expect tab.is_visible("Booking #1 was due back Mon 1 Mar 11:00. Wires still has section C off.")
  })
}

test "every screen that draws held-up wire says what that means" with test_tabs {
  (address, more) = each<(Str, List<Text>)>(
    ("/", []),
    ("/reserve", ["This request"]),
    ("/book/3/change", ["This request"]),
  )
  play(() => {
    depot = with_late_crew()
    _ = depot.reserve(depot.bo, "A", 12, 13)
    tab = depot.bo.open_tab(address)
    expect legs(tab, "1", "held-up") == "D"
    expect tab.texts(css(".legend li"))
      == ["Live", "Off", "Reserved", "Held up by a late crew"] + more
  })
}

test "stretches at a terminus and round a ring are drawn as the bus meets them" with test_tabs {
  play(() => {
    depot = Depot()
    depot.rename_stops("E", "Škola", "Nádraží")
    _ = depot.office.send(Server.bus_routes.add(depot.route("3", 900, "ABCDE", ends: :ring)))
    _ = depot.office.send(Server.bus_routes.add(depot.route("4", 900, "ABC", ends: :turn_back)))
    _ = depot.reserve(depot.ann, "AE", 10, 11)
    tab = depot.ann.open_tab("/")
    expect gaps(tab, "3") == ["700 m ↻"] and gaps(tab, "4") == ["2 × 400 m"]
  })
}

test "an empty network says what to do first" with test_tabs {
  play(() => {
    tab = signed_in("admin").open_tab("/")
    tab.click("Go to the network")
    expect tab.is_visible("Add sections")
  })
}

test "the day's bookings are bars that are cut at midnight, and share a lane where they can"
    with test_tabs {
  play(() => {
    depot = Depot()
    _ = depot.reserve(depot.ann, "A", 22, 30)
    _ = depot.reserve(depot.bo, "G", 27, 33)
    _ = depot.reserve(depot.bo, "DE", 30, 42)
    _ = depot.reserve(depot.bo, "G", 12, 24)
    tab = depot.ann.open_tab("/?day=2027-03-02")
    expect tab.texts(css(".lane:nth-child(2) .bar")) == ["#1 Wires · A", "#3 Trees · D, E"]
    expect tab.texts(css(".lane:nth-child(3) .bar")) == ["#2 Trees · G"]
      and tab.count(css(".bar")) == 3
    expect tab.attribute(css(".bar[href='/book/1']"), "style") == "left: 0%; width: 25%;"
    expect tab.attribute(css(".bar[href='/book/3']"), "style") == "left: 25%; width: 50%;"
  })
}

test "sections and the battery are drawn to scale" with test_tabs {
  play(() => {
    depot = Depot()
    _ = depot.reserve(depot.ann, "C", 10, 11)
    tab = depot.ann.open_tab("/")
    expect tab.attribute(css("[aria-label='Route 2'] .leg:nth-child(2)"), "style")
      == "flex-grow: 250;"
    expect tab.attribute(css("[aria-label='Route 2'] .cell > span"), "style") == "width: 80%;"
  })
}

test "a late crew's bar goes on into the next day" with test_tabs {
  play(() => {
    tab = with_late_crew().ann.open_tab("/?day=2027-03-02")
    expect tab.attribute(css(".bar.is-overdue"), "style") == "left: 0%; width: 100%;"
  })
}

test "a booking's page links to an hour at which its wire was off" with test_tabs {
  play(() => {
    depot = Depot()
    _ = depot.reserve(depot.ann, "C", 10, 12)
    wait(20m)
    depot.switch_off(depot.ann, 1)
    wait(30m)
    depot.release(depot.ann, 1)
    tab = depot.bo.open_tab("/book/1")
    tab.click("See it on the diagram")
    expect tab.is_visible("The wires at 10:30") and legs(tab, "1", "off") == "C"
  })
}

// ## Routes that rest

test "a route in its break is drawn with its stretch, which isn't too long" with test_tabs {
  play(() => {
    depot = with_night_break()
    _ = depot.reserve_between(depot.ann, "25 26", "2027-03-01 23:30", "2027-03-02 02:30")
    tab = depot.bo.open_tab("/?day=2027-03-02&quarter=4")
    expect service(tab, "2") == ["In its break until 04:30"] and tab.count(css(".service")) == 1
    expect legs(tab, "2", "reserved") == "2526" and gaps(tab, "2") == ["2,150 m"]
    expect tab.count(css(".too-long")) == 0 and tab.is_visible("Longest gap 2,150 m · no buses out")

    tab.type("Time of day", "18")
    expect service(tab, "2").is_empty()
    tab.visit("/?day=2027-03-01&quarter=94")
    expect service(tab, "2") == ["In its break until Tue 2 Mar 04:30"]
    tab.visit("/?day=2027-02-20&quarter=4")
    expect service(tab, "2") == ["In its break until 04:30"]
  })
}

test "the diagram says why a route is suspended, and until when rests that join up last"
    with test_tabs {
  play(() => {
    depot = with_night_break()
    depot.suspend("2", at("2027-03-06 04:30"), at("2027-03-07 23:30"))
    tab = depot.bo.open_tab("/?day=2027-03-06&quarter=4")
    due_again = "Not due again until Mon 8 Mar 04:30"
    expect service(tab, "2") == ["In its break until 04:30", due_again]
    slide_to(tab, 12)
    expect service(tab, "2") == ["Suspended until Sun 7 Mar 23:30: Diesel buses", due_again]
    tab.visit("/?day=2027-03-07&quarter=4")
    expect service(tab, "2")
      == ["Suspended until 23:30: Diesel buses", "In its break until 04:30", due_again]
    expect service(tab, "7").is_empty()
  })
}

test "a suspension that's called off ends at once, and past hours still show it" with test_tabs {
  play(() => {
    depot = Depot.with_sample()
    depot.suspend("2", hour(10), hour(20))
    wait(70m + 20s)
    depot.call_off(1)
    expect service(depot.bo.open_tab("/"), "2").is_empty()
    wait(48h)
    expect service(depot.bo.open_tab("/?day=2027-03-01&quarter=44"), "2")
      == ["Suspended until 11:10: Diesel buses"]
  })
}

test "a route's long reason for resting can be read on a phone" with test_tabs {
  play(() => {
    depot = with_night_break()
    depot.suspend(
      "2",
      hour(10),
      hour(48),
      reason: each("Diesel buses ".repeat(15), "W".repeat(200)),
    )
    tab = depot.bo.open_tab("/")
    tab.resize(320, 800)
    expect not tab.overflows_horizontally(css("html, .strip, .service"))
  })
}

// ## Wire that's off is never left out

fn remove_routes(depot: Depot, count: Int) {
  for route in depot.office.send(Server.wires.whole_network()).routes[..count] {
    depot.office.send(Server.bus_routes.remove(Seen.of(route)))
  }
}

fn remove_section_a(depot: Depot) {
  listed = depot.office.send(Server.wires.whole_network())
  depot.office.send(Server.sections.remove(Seen.of(listed.sections[0])))
}

// Ann's crew has section A from 10:00.
fn reserve_a(depot: Depot, length: Duration) -> Int {
  request = Request { ..depot.request("A", 10, 11), hours: Hours(hour(10), hour(10) + length) }
  depot.ann.send(Server.bookings.reserve(crew_of(depot.ann), request))
}

test "a late crew is shown even while there are no routes" with test_tabs {
  play(() => {
    depot = with_late_crew()
    remove_routes(depot, 2)
    tab = depot.bo.open_tab("/")
    expect tab.is_visible("Booking #1 was due back Mon 1 Mar 11:00. Wires still has section C off.")
    expect tab.texts(css(".who-is-there .badge")) == ["#1 Wires: off", "#2 Trees: reserved"]
  })
}

test "a past hour shows a section that was off then, and has since been removed" with test_tabs {
  play(() => {
    depot = Depot()
    depot.switch_off(depot.ann, reserve_a(depot, 1h))
    wait(50m)
    depot.release(depot.ann, 1)
    remove_routes(depot, 1)
    remove_section_a(depot)
    tab = depot.bo.open_tab("/?quarter=42")
    expect tab.is_visible("Monday 1 March 2027 · 1 section off (400 m)")
    expect tab.texts(css(".bar")) == ["#1 Wires · A"]
  })
}

test "a booking that has just been switched off links to the wire as it is now" with test_tabs {
  play(() => {
    depot = Depot()
    wait(5m)
    depot.switch_off(depot.ann, reserve_a(depot, 15m))
    tab = depot.bo.open_tab("/book/1")
    tab.click("See it on the diagram")
    expect tab.is_visible("The wires now, 10:05") and legs(tab, "1", "off") == "A"
  })
}

type Minutes = Int where 0 <= it <= 14
type Few = Int where 0 <= it <= 2

test "a booking's link shows its wire as off, whenever it's followed and whatever has been removed" (
  minutes_late: Minutes,
  more_quarters: Few,
  quarters_worked: Few,
  is_released: Bool,
  routes_removed: Few,
) with test_tabs {
  set_time_limit(5m)
  play(() => {
    depot = Depot()
    _ = reserve_a(depot, 15m * (1 + more_quarters))
    wait(1m * minutes_late)
    depot.switch_off(depot.ann, 1)
    wait(15m * quarters_worked)
    remove_routes(depot, routes_removed)
    if is_released {
      // The diagram goes by quarter hours, so the work has to last until one, and be past.
      wait(16m)
      depot.release(depot.ann, 1)
      wait(15m)
      if routes_removed > 0 { remove_section_a(depot) }
    }

    tab = depot.bo.open_tab("/book/1")
    tab.click("See it on the diagram")
    expect tab.is_visible("Monday 1 March 2027 · 1 section off (400 m)")
    expect tab.texts(css(".who-is-there .badge")) == ["#1 Wires: off"]
  })
}

// ## Who has which section

// Each of these crews switches section 15 off.
fn sharing_15(crews: [Text]) -> BrowserTab {
  depot = Depot.with_sample()
  for number, name in crews {
    member = in_new_crew("member{number}", name)
    depot.switch_off(member, depot.reserve(member, "15", 10, 12))
  }

  depot.ann.open_tab("/")
}

// The section's name takes one line and its length another, and each crew is whole and in sight.
fn expect_readable(tab: BrowserTab, crews: [Text], width: Int) {
  tab.resize(width, 800)
  expect tab.texts(css(".who-is-there li > div")) == ["Náměstí Míru – Tržnice 520 m"]
  name = tab.bounding_box(css(".who-is-there li > div"))
  expect name.width > 150.0 and name.height < 50.0

  expect tab.texts(css(".who-is-there .badge"))
    == List.filled_by(crews.size, at => "#{at + 1} {crews[at]}: off")
  for badge in tab.bounding_boxes(css(".who-is-there .badge")) {
    expect badge.x >= 0.0 and badge.x + badge.width <= F64(width) and not badge.overlaps(name)
  }

  expect not tab.overflows_horizontally(css("html, .who-is-there li, .who-is-there .badge"))
}

test "a section that two or three crews share can be read on a phone" with test_tabs {
  names: List<Text> = ["Vrchní vedení 1", "Vrchní vedení 2", "Městská zeleň"]
  crews = names[..each(2, 3)]
  play(() => expect_readable(sharing_15(crews), crews, 390))
}

test "a section can be read at any width, however many crews share it and whatever they're called"
    with test_tabs {
  set_time_limit(5m)
  (count, name) = each(
    (1, "Zeleň"),
    (2, "Vrchní vedení"),
    (7, "Zeleň"),
    (2, "Vrchní vedení ".repeat(4)),
    (1, "W".repeat(58)),
  )
  crews = List.filled_by(count, at => "{name.trim()} {at}")
  play(() => {
    tab = sharing_15(crews)
    for width in [320, 390, 768, 1_280] { expect_readable(tab, crews, width) }
  })
}
