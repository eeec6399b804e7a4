import tasks
import test_tabs { BrowserTab, css }
import server/scenarios
import ./account { signed_in }
import ./depot { Depot, book_of, crew_of }
import ./main { play }
import ./wires
import ./bus_routes
import ./bookings

with scenarios

fn type_section(tab: BrowserTab, code: Str, to: Str, meters: Str) {
  tab.type("Section number", code)
  tab.type("To", to)
  tab.type("Length in meters", meters)
  tab.click("Add section")
}

test "a dispatcher lists sections along a street, changes one and removes one" with test_tabs {
  play(() => {
    tab = signed_in("admin").open_tab("/network")
    expect tab.is_visible("No sections have been listed yet.")
    tab.click("Add sections")
    tab.type("From", "Nádraží")
    type_section(tab, "10", "Divadlo", "1200")
    type_section(tab, "9", "Náměstí", "450")
    tab.click("Done")
    expect tab.texts(css("tbody td:nth-child(2)")) == ["Divadlo", "Nádraží"]
    expect tab.has_text(css("main"), "2 sections, 1,650 m of wire")

    tab.click("Change section 9")
    tab.type("Length in meters", "500")
    tab.click("Save")
    expect tab.texts(css("tbody td:nth-child(4)")) == ["500 m", "1,200 m"]

    tab.click("Change section 10")
    tab.click("Remove")
    tab.click("Remove it")
    expect tab.has_text(css("main"), "1 section, 500 m of wire")
  })
}

test "a section needs a length, and a number of its own" with test_tabs {
  play(() => {
    tab = signed_in("admin").open_tab("/network")
    tab.click("Add sections")
    tab.type("From", "Nádraží")
    type_section(tab, "A4", "Divadlo", "0")
    expect tab.is_visible("Enter whole meters, from 1 to 1,000,000.")
    type_section(tab, "A4", "Divadlo", "300")
    type_section(tab, "a4", "Náměstí", "300")
    expect tab.is_visible("There's already a section a4.")
  })
}

test "a section that has changed isn't saved over or removed from a screen that's behind" {
  play(() => {
    admin = signed_in("admin")
    first = SectionDetails { code: "1", from: "Here", to: "There", meters: 100 }
    id = admin.send(Server.sections.add(first))
    lengthening = Edit.of(first, SectionDetails { ..first, meters: 200 })
    _ = admin.send(Server.sections.change(id, lengthening))

    renaming = Edit.of(first, SectionDetails { ..first, to: "Yonder" })
    expect admin.send(Server.sections.change(id, renaming)) fails e
      and e.code == "changed_elsewhere"
    expect admin.send(Server.sections.remove(Seen.of(Section { id, details: first }))) fails e
      and e.code == "changed_elsewhere"
  })
}

test "a section can't grow past what its bookings allow" {
  play(() => {
    depot = Depot()
    _ = depot.reserve(depot.ann, "BC", 12, 14)
    section = copy depot.office.send(Server.wires.whole_network()).sections[1]
    growing = Edit.of(section.details, SectionDetails { ..section.details, meters: 701 })
    expect depot.office.send(Server.sections.change(section.id, growing)) fails e
      and e.message.contains("Route 1 would have 1,501 m")
  })
}

test "a dispatcher lengthens or removes a section just as a crew books it, and only one may" {
  is_removing = each(false, true)
  play(() => {
    depot = Depot()
    listed = depot.office.send(Server.wires.whole_network())
    if is_removing {
      depot.office.send(Server.bus_routes.remove(Seen.of(listed.routes[0])))
    }

    section = copy listed.sections[1]
    growing = Edit.of(section.details, SectionDetails { ..section.details, meters: 701 })
    asking = Server.bookings.reserve(crew_of(depot.ann), depot.request("BC", 12, 14))
    simulate(only: [], () => {
      replies = tasks.map_index(2, at => {
        if at == 0 { return depot.ann.post_call(asking) }
        if is_removing {
          return depot.office.post_call(Server.sections.remove(Seen.of(section)))
        }

        depot.office.post_call(Server.sections.change(section.id, growing))
      })

      expect replies.map(reply => reply.status()).sorted() == [200, 400]
      book = book_of(depot.office)
      is_booked = replies[0].status() == 200
      expect book.open.size == if is_booked { 1 } else { 0 }
      expect (book.network.section(section.id)?.details == section.details) == is_booked
    })
  })
}

test "a section that's booked can't be removed" {
  play(() => {
    depot = Depot()
    _ = depot.reserve(depot.ann, "A", 12, 14)
    listed = depot.office.send(Server.wires.whole_network())
    depot.office.send(Server.bus_routes.remove(Seen.of(listed.routes[0])))
    expect depot.office.send(Server.sections.remove(Seen.of(listed.sections[0]))) fails e
      and e.message == "This section is still in booking #1 (Wires, until Mon 1 Mar 14:00)."
  })
}
