import server/scenarios
import ./depot { Depot }
import ./main { play }
import ./wires
import ./sections

with scenarios

test "a route needs a number of its own, and sections that are listed" {
  play(() => {
    depot = Depot()
    expect depot.office.send(Server.bus_routes.add(depot.route("1", 900, "AB"))) fails e
      and e.message == "There's already a route 1."
    empty = depot.route("3", 900, "")
    expect depot.office.send(Server.bus_routes.add(empty)) fails e
      and e.message == "A route needs at least one section."
    unlisted = RouteDetails { ..empty, section_ids: ["gone"] }
    expect depot.office.send(Server.bus_routes.add(unlisted)) fails e
      and e.message.starts_with("One of those sections has been removed.")
  })
}

test "a section can only be removed once no route has it" {
  play(() => {
    depot = Depot()
    listed = depot.office.send(Server.wires.whole_network())
    removing = Server.sections.remove(Seen.of(listed.sections[2]))
    expect depot.office.send(removing) fails e
      and e.message == "Take this section off routes 1 and 2 first."
    for route in listed.routes { depot.office.send(Server.bus_routes.remove(Seen.of(route))) }
    depot.office.send(removing)
    expect depot.ann.send(Server.wires.whole_network()).sections.size == 6
  })
}
