// The small network that most scenes share. Its lengths are such that each wrong sum differs.
//
//     route 1, 1,500 m on batteries:   A 400 - B 700 - C 800 - D 900 - E 300
//     route 2, 1,000 m on batteries:                   C 800 - F 250 - G 500
import calls { Edit, Seen }
import server/scenarios { TestClient, checkpoint, wait }
import ../share/book { Book }
import ../share/booking { Booking }
import ../share/hours { Hours }
import ../share/prague
import ../share/request { Request }
import ../share/rest { Suspension }
import ../share/times { at, clock, hour }
import ../share/crew { CrewDetails }
import ../share/network { Ends, Route, RouteDetails, SectionDetails }
import ./account { joined, signed_in }
import ./people { id_of }
import ./sections
import ./bus_routes
import ./crews
import ./bookings
import ./wires
import ./switching
import ./sample
import ./rests

// Ann is in the crew Wires, and Bo in Trees.
pub data Depot { office: TestClient, ann: TestClient, bo: TestClient, section_ids: Map<Text, Text> }

const listed: [(Str, Str, Str, Int)] = [
  ("A", "Nádraží", "Pošta", 400),
  ("B", "Pošta", "Divadlo", 700),
  ("C", "Divadlo", "Náměstí", 800),
  ("D", "Náměstí", "Škola", 900),
  ("E", "Škola", "Zoo", 300),
  ("F", "Lázně", "Náměstí", 250),
  ("G", "Lázně", "Sídliště", 500),
]

pub fn Depot.new() -> Depot {
  office = signed_in("admin")
  section_ids = Map.of(listed, ((code, from, to, meters)) => {
    (Text(code), office.send(Server.sections.add(SectionDetails { code, from, to, meters })))
  })

  depot = Depot {
    office,
    ann: in_new_crew("ann", "Wires"),
    bo: in_new_crew("bo", "Trees"),
    section_ids,
  }

  _ = office.send(Server.bus_routes.add(depot.route("1", 1_500, "ABCDE")))
  _ = office.send(Server.bus_routes.add(depot.route("2", 1_000, "CFG")))
  depot
}

// The same people, on the sample network.
pub fn Depot.with_sample() -> Depot {
  office = signed_in("admin")
  office.send(Server.sample.load())
  section_ids = listed_ids(office)
  Depot { office, ann: in_new_crew("ann", "Wires"), bo: in_new_crew("bo", "Trees"), section_ids }
}

pub fn listed_ids(office: TestClient) -> Map<Text, Text> {
  Map.of(office.send(Server.wires.whole_network()).sections, it => (Text(it.details.code), it.id))
}

// Each letter is a section's number. On the sample network each word is, as in "11 12".
pub fn Depot.ids(self, codes: Str) -> List<Text> {
  codes.words().list().flat_map(word => {
    if @section_ids.get(word) is some(id) { return [id] }
    List.filled_by(
      word.size,
      at => @section_ids.get(word[at..at + 1]) else panic("no such section"),
    )
  })
}

pub fn Depot.route(
  self,
  name: Str,
  battery: Int,
  codes: Str,
  ends: Ends = :charge,
) -> RouteDetails {
  RouteDetails { name, battery, ends, section_ids: @ids(codes) }
}

pub fn Depot.change_route(self, details: RouteDetails) {
  routes = @office.send(Server.wires.whole_network()).routes
  was = routes.first_where(it => it.details.name == details.name) else panic("no such route")
  _ = @office.send(Server.bus_routes.change(was.id, Edit.of(was.details, details)))
}

pub fn Depot.seen_route(self, name: Str) -> Seen<Route> {
  routes = @office.send(Server.wires.whole_network()).routes
  Seen.of(routes.first_where(it => it.details.name == name) else panic("no such route"))
}

pub fn Depot.set_break(self, name: Str, start: Str, end: Str) {
  @office.send(Server.rests.set_break(@seen_route(name), clock(start), clock(end)))
}

pub fn Depot.remove_break(self, name: Str) {
  @office.send(Server.rests.remove_break(@seen_route(name)))
}

pub fn Depot.suspend(self, name: Str, start: Moment, end: Moment, reason: Str = "Diesel buses") {
  @office.send(Server.rests.suspend(@seen_route(name).value.id, Hours(start, end), reason))
}

// Suspensions are numbered from 1, as bookings are.
pub fn Depot.seen_suspension(self, number: Int) -> Seen<Suspension> {
  open = book_of(@office).suspensions
  Seen.of(open.first_where(it => it.number == number) else panic("no such suspension"))
}

pub fn Depot.change_end(self, number: Int, end: Moment) {
  @office.send(
    Server.rests.change_end(@seen_suspension(number), prague.day_of(end), prague.time_of(end))
  )
}

pub fn Depot.call_off(self, number: Int) {
  @office.send(Server.rests.call_off(@seen_suspension(number)))
}

pub fn Depot.set_length(self, code: Str, meters: Int) {
  network = @office.send(Server.wires.whole_network())
  was = network.section(@ids(code)[0]) else panic("no such section")
  _ = @office.send(Server.sections.change(was.id, Edit.of(was.details, SectionDetails {
    ..was.details,
    meters,
  })))
}

pub fn Depot.rename_stops(self, code: Str, from: Str, to: Str) {
  network = @office.send(Server.wires.whole_network())
  was = network.section(@ids(code)[0]) else panic("no such section")
  renaming = Edit.of(was.details, SectionDetails { ..was.details, from, to })
  _ = @office.send(Server.sections.change(was.id, renaming))
}

// While every stop has the same name, the sections join up in any order.
pub fn Depot.set_stops_alike(self, are_alike: Bool) {
  for (code, from, to, _) in listed {
    if are_alike { @rename_stops(code, "Stop", "Stop") } else { @rename_stops(code, from, to) }
  }
}

pub fn in_new_crew(name: Str, crew_name: Str) -> TestClient {
  (office, member) = (signed_in("admin"), joined(name))
  details = CrewDetails { name: crew_name, trade: :maintenance, phone: "602 000 111" }
  office.send(Server.crews.assign(id_of(office, name), office.send(Server.crews.add(details))))
  member
}

// The pages get a few seconds more, to hear of the new minute.
pub fn wait_until(minute: Moment) {
  wait(minute + 5s - (Moment.checked_from_ms(checkpoint().at) else never))
}

pub fn Depot.request(self, codes: Str, start: Int, end: Int) -> Request {
  Request {
    section_ids: @ids(codes),
    hours: Hours(hour(start), hour(end)),
    work: "Work on {codes}",
  }
}

pub fn Depot.request_between(self, codes: Str, start: Str, end: Str) -> Request {
  Request { ..@request(codes, 0, 1), hours: Hours(at(start), at(end)) }
}

pub fn book_of(viewer: TestClient) -> Book { viewer.send(Server.wires.open_book_view()).book }

pub fn crew_of(member: TestClient) -> Text { (member.send(Server.account.me()).crew else never).id }

pub fn Depot.reserve(self, member: TestClient, codes: Str, start: Int, end: Int) -> Int {
  member.send(Server.bookings.reserve(crew_of(member), @request(codes, start, end)))
}

pub fn Depot.reserve_between(self, member: TestClient, codes: Str, start: Str, end: Str) -> Int {
  member.send(Server.bookings.reserve(crew_of(member), @request_between(codes, start, end)))
}

pub fn Depot.open_numbers(self) -> List<Int> { book_of(@office).open.map(it => it.booking.number) }

// An open booking, as it would be on a screen that's up to date.
pub fn Depot.seen(self, number: Int) -> Seen<Booking> { seen_by(@office, number) }

pub fn seen_by(viewer: TestClient, number: Int) -> Seen<Booking> {
  Seen.of((book_of(viewer).shutdown(number) else never).booking)
}

pub fn Depot.switch_off(self, member: TestClient, number: Int) {
  member.send(Server.switching.switch_off(@seen(number)))
}

pub fn Depot.release(self, member: TestClient, number: Int) {
  member.send(Server.switching.release(@seen(number)))
}

pub fn Depot.hand_back(self, member: TestClient, number: Int, codes: Str) {
  member.send(Server.switching.hand_back(@seen(number), @ids(codes)))
}

pub fn Depot.extend(self, member: TestClient, number: Int, end: Int) {
  @extend_to(member, number, hour(end))
}

pub fn Depot.extend_to(self, member: TestClient, number: Int, end: Moment) {
  member.send(Server.switching.extend(@seen(number), prague.day_of(end), prague.time_of(end)))
}
