// The small network that most scenes share. Its lengths are such that each wrong sum differs.
//
//     route 1, 1,500 m on batteries:   A 400 - B 700 - C 800 - D 900 - E 300
//     route 2, 1,000 m on batteries:                   C 800 - F 250 - G 500
import server/scenarios { TestClient }
import ../share/crew { CrewDetails }
import ../share/network { Ends, RouteDetails, SectionDetails }
import ./account { joined, signed_in }
import ./people { id_of }
import ./sections
import ./bus_routes
import ./crews

// Ann is in the crew Wires, and Bo in Trees.
pub data Depot { office: TestClient, ann: TestClient, bo: TestClient, section_ids: Map<Text, Text> }

const listed: [(Str, Str, Str, Int)] = [
  ("A", "Nádraží", "Pošta", 400),
  ("B", "Pošta", "Divadlo", 700),
  ("C", "Divadlo", "Náměstí", 800),
  ("D", "Náměstí", "Škola", 900),
  ("E", "Škola", "Zoo", 300),
  ("F", "Lázně", "Náměstí", 250),
  ("G", "Lázně", "Sídliště", 500),
]

pub fn Depot.new() -> Depot {
  office = signed_in("admin")
  section_ids = Map.of(listed, ((code, from, to, meters)) => {
    (Text(code), office.send(Server.sections.add(SectionDetails { code, from, to, meters })))
  })

  depot = Depot {
    office,
    ann: in_new_crew("ann", "Wires"),
    bo: in_new_crew("bo", "Trees"),
    section_ids,
  }

  _ = office.send(Server.bus_routes.add(depot.route("1", 1_500, "ABCDE")))
  _ = office.send(Server.bus_routes.add(depot.route("2", 1_000, "CFG")))
  depot
}

// Each letter is a section's number.
pub fn Depot.ids(self, codes: Str) -> List<Text> {
  List.filled_by(
    codes.size,
    at => @section_ids.get(codes[at..at + 1]) else panic("no such section"),
  )
}

pub fn Depot.route(
  self,
  name: Str,
  battery: Int,
  codes: Str,
  ends: Ends = :charge,
) -> RouteDetails {
  RouteDetails { name, battery, ends, section_ids: @ids(codes) }
}

pub fn in_new_crew(name: Str, crew_name: Str) -> TestClient {
  (office, member) = (signed_in("admin"), joined(name))
  details = CrewDetails { name: crew_name, trade: :maintenance, phone: "602 000 111" }
  office.send(Server.crews.assign(id_of(office, name), office.send(Server.crews.add(details))))
  member
}
