import test_tabs { BrowserTab, css }
import server/scenarios
import ../share/network { Ends }
import ./depot { Depot }
import ./main { play }
import ./set_ups { with_late_crew }
import ./wires
import ./sections

with scenarios

test "a route needs a number of its own, and sections that are listed" {
  play(() => {
    depot = Depot()
    expect depot.office.send(Server.bus_routes.add(depot.route("1", 900, "AB"))) fails e
      and e.message == "There's already a route 1."
    empty = depot.route("3", 900, "")
    expect depot.office.send(Server.bus_routes.add(empty)) fails e
      and e.message == "A route needs at least one section."
    unlisted = RouteDetails { ..empty, section_ids: ["gone"] }
    expect depot.office.send(Server.bus_routes.add(unlisted)) fails e
      and e.message.starts_with("One of those sections has been removed.")
  })
}

test "a section can only be removed once no route has it" {
  play(() => {
    depot = Depot()
    listed = depot.office.send(Server.wires.whole_network())
    removing = Server.sections.remove(Seen.of(listed.sections[2]))
    expect depot.office.send(removing) fails e
      and e.message == "Take this section off routes 1 and 2 first."
    for route in listed.routes { depot.office.send(Server.bus_routes.remove(Seen.of(route))) }
    depot.office.send(removing)
    expect depot.ann.send(Server.wires.whole_network()).sections.size == 6
  })
}

fn add_section(tab: BrowserTab, typed: Str) {
  tab.type("Add the next section", typed)
  tab.press("enter")
}

fn steps(tab: BrowserTab) -> Text { tab.texts(css(".step > b")).join("") }

test "a dispatcher builds a route from its sections, and is warned of a break in it"
    with test_tabs {
  play(() => {
    tab = Depot().office.open_tab("/network")
    tab.click("Add a route")
    tab.type("Route number", "10")
    tab.type("Meters on batteries", "2000")
    tab.click("Turns back without charging")
    for code in ["E", "D", "G"] { add_section(tab, code) }
    expect tab.is_visible("Section G doesn't start at Náměstí. Is one missing, or out of order?")
    tab.click("Take off section G")
    add_section(tab, "lazne")
    expect tab.texts(css(".step > span")) == ["Zoo → Škola", "Škola → Náměstí", "Náměstí → Lázně"]
    tab.click("Save")

    expect tab.texts(css(".route-card h2"))
      == ["Nádraží – Zoo", "Divadlo – Sídliště", "Zoo – Lázně"]
    expect tab.is_visible("1,450 m long · Turns back without charging")
    expect tab.texts(css("tbody td:nth-child(5)"))
      == ["1", "1", "1, 2", "1, 10", "1, 10", "2, 10", "2"]
  })
}

test "choosing any one kind of ends is enough to save a route" with test_tabs {
  ends = each(Ends.charge, :turn_back, :ring)
  play(() => {
    depot = Depot()
    tab = depot.office.open_tab("/network/new-route")
    tab.type("Route number", "3")
    tab.type("Meters on batteries", "900")
    tab.click(ends.label)
    for code in ["A", "A"] { add_section(tab, code) }
    tab.click("Save")
    expect depot.ann.send(Server.wires.whole_network()).routes.last()?.details
      == depot.route("3", 900, "AA", ends: ends)
  })
}

test "a dispatcher is warned of a ring that doesn't get back to its start" with test_tabs {
  play(() => {
    depot = Depot()
    depot.set_stops_alike(true)
    _ = depot.office.send(Server.bus_routes.add(depot.route("3", 900, "ABC", ends: :ring)))
    depot.set_stops_alike(false)
    warning = "The ring starts at Nádraží, but ends at Náměstí. Is a section missing?"
    tab = depot.office.open_tab("/network")
    expect tab.texts(css(".route-card .alert")) == [warning]

    tab.click("Change route 3")
    expect tab.is_visible(warning)
    tab.click("Charges at both ends")
    expect tab.count(css(".alert")) == 0
  })
}

test "a dispatcher puts a route's sections in another order, and removes the route" with test_tabs {
  play(() => {
    depot = Depot()
    depot.set_stops_alike(true)
    tab = depot.office.open_tab("/network")
    tab.click("Change route 2")
    tab.focus(css("[aria-label='Sections in order'] li:first-child > button"))
    for key in ["space", "down", "space"] { tab.press(key) }
    tab.type("Meters on batteries", "1100")
    tab.click("Save")
    expect depot.ann.send(Server.wires.whole_network()).routes[1].details
      == depot.route("2", 1_100, "FCG")

    tab.click("Change route 2")
    tab.click("Remove")
    tab.click("Remove it")
    expect tab.texts(css(".route-number")) == ["1"]
  })
}

test "a route that's half typed is still there after a reload or Back, until it's canceled"
    with test_tabs {
  (opener, saved) = each(("Add a route", ""), ("Change route 2", "CFG"))
  play(() => {
    tab = Depot().office.open_tab("/network")
    tab.click(opener)
    tab.type("Route number", "10")
    for code in ["E", "D"] { add_section(tab, code) }
    tab.reload()
    expect tab.value("Route number") == "10" and steps(tab) == "{saved}ED"

    tab.click("Network")
    tab.back()
    expect tab.value("Route number") == "10" and steps(tab) == "{saved}ED"

    tab.click("Cancel")
    tab.click(opener)
    expect steps(tab) == saved
  })
}

test "a crew reads the network, and is offered no way to change it" with test_tabs {
  play(() => {
    tab = Depot().ann.open_tab("/network")
    expect tab.is_visible("1,500 m on batteries")
    for label in ["Add a route", "Change route 1", "Add sections", "Change section A"] {
      expect not tab.is_visible(label)
    }
  })
}

test "a route can't be added or changed so that booked wire would strand its buses" {
  play(() => {
    depot = Depot()
    depot.set_stops_alike(true)
    _ = depot.reserve(depot.ann, "A", 12, 14)
    _ = depot.reserve(depot.bo, "G", 13, 15)
    expect depot.office.send(Server.bus_routes.add(depot.route("3", 800, "AG"))) fails e
      and e.message.starts_with(
        "That leaves no room for booking #1 (Wires, until Mon 1 Mar 14:00) and booking #2 (Trees, until Mon 1 Mar 15:00). Route 3 would have 900 m"
      )
    expect depot.office.send(
      Server.bus_routes.add(depot.route("3", 800, "ABG", ends: :ring))
    ) fails e and e.message.contains("(sections G and A)")
    expect depot.office.send(
      Server.bus_routes.add(depot.route("3", 9_000, "AG", ends: :ring))
    ) fails e and e.message.contains("no live wire to charge on")

    second = copy depot.office.send(Server.wires.whole_network()).routes[1]
    turning = Edit.of(second.details, depot.route("2", 999, "CFG", ends: :turn_back))
    expect depot.office.send(Server.bus_routes.change(second.id, turning)) fails e
      and e.message.contains("1,000 m of dead wire (section G, there and back)")
    expect depot.office.send(Server.wires.whole_network()).routes.map(it => it.details.battery)
      == [1_500, 1_000]
  })
}

test "a late crew's wire counts against a route's change, but the wait that it causes doesn't" {
  play(() => {
    depot = with_late_crew()
    expect depot.office.send(Server.bus_routes.add(depot.route("3", 799, "BC"))) fails e
      and e.message.contains("overdue and not released")
    _ = depot.office.send(Server.bus_routes.add(depot.route("3", 900, "CD")))
  })
}

// ## Routes that don't join up

const lacks_12 = "Section 13 doesn't start at Poliklinika. Is one missing, or out of order?"

test "a route that lacks a section is refused, and a whole one protects its buses" {
  play(() => {
    depot = Depot.with_sample()
    expect depot.office.send(Server.bus_routes.add(depot.route("9", 1_000, "11 13 14"))) fails e
      and e.message == lacks_12
    _ = depot.office.send(Server.bus_routes.add(depot.route("9", 1_000, "11 12 13 14")))
    expect depot.reserve(depot.ann, "11 12", 12, 14) fails e
      and e.message.starts_with("Route 9 would have 1,700 m")

    expect depot.change_route(depot.route("4", 1_800, "16 31 32 33 23 14", ends: :ring)) fails e
      and e.message == "The ring starts at Tržnice, but ends at Náměstí Míru. Is a section missing?"
    expect depot.change_route(depot.route("9", 1_000, "11 12 13 14", ends: :ring)) fails e
      and e.message.starts_with("The ring starts at Sídliště Sever, but ends at Náměstí Míru.")
  })
}

test "a route that's refused for a break stays in the form, to be put right" with test_tabs {
  play(() => {
    tab = Depot.with_sample().office.open_tab("/network/new-route")
    tab.type("Route number", "9")
    tab.type("Meters on batteries", "1000")
    tab.click("Charges at both ends")
    for code in ["11", "13", "14"] { add_section(tab, code) }
    tab.click("Save")
    expect tab.texts(css(".form-error")) == [lacks_12]
    expect tab.value("Route number") == "9" and tab.value("Meters on batteries") == "1000"
    expect steps(tab) == "111314"

    for code in ["13", "14"] { tab.click("Take off section {code}") }
    for code in ["12", "13", "14"] { add_section(tab, code) }
    tab.click("Save")
    expect tab.texts(css(".route-number")) == ["1", "2", "4", "7", "9"]
  })
}

test "while a stop is half renamed, a route is warned of and protected, and keeps its sections"
    with test_tabs {
  play(() => {
    depot = Depot.with_sample()
    depot.rename_stops("11", "Sídliště Sever", "Klinika")
    warning = "Section 12 doesn't start at Klinika. Is one missing, or out of order?"
    expect depot.office.open_tab("/network").texts(css(".route-card .alert")) == [warning]

    depot.change_route(depot.route("1", 1_900, "11 12 13 14 15 16 17 18"))
    expect depot.reserve(depot.ann, "17 18", 12, 14) fails e
      and e.message.starts_with("Route 1 would have 1,960 m")
    without_18 = depot.route("1", 1_900, "11 12 13 14 15 16 17")
    expect depot.change_route(without_18) fails e and e.message == warning

    depot.rename_stops("12", "Klinika", "Lipová alej")
    expect depot.office.open_tab("/network").count(css(".route-card .alert")) == 0
    depot.change_route(without_18)
  })
}

test "a route that starts out and back is saved with no warning, whichever way it sets off"
    with test_tabs {
  (codes, termini) =
    each(("12 12 13", "Lipová alej – Divadlo"), ("12 12 11", "Poliklinika – Sídliště Sever"))
  play(() => {
    depot = Depot.with_sample()
    _ = depot.office.send(Server.bus_routes.add(depot.route("8", 2_000, codes)))
    tab = depot.ann.open_tab("/network")
    expect tab.texts(css(".route-card h2")).last() == termini and tab.count(css(".alert")) == 0
  })
}
