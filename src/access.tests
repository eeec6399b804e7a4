import calls { Edit, Seen }
import time
import server/access_test { Customer }
import server/scenarios { Reply, TestClient, anonymous, checkpoint }
import server/two_worlds
import ../share/booking { Booking }
import ../share/hours { Hours }
import ../share/network { Ends, Route, RouteDetails, SectionDetails }
import ../share/request { Request }
import ../share/times { hour }
import ./account { joined, mailed_code, signed_in }
import ./depot { Depot, book_of, crew_of, in_new_crew, seen_by }
import ./main { play }
import ./people { id_of, invited }
import ./bookings
import ./sections
import ./bus_routes
import ./switching
import ./history
import ./reset
import ./rests
import ./crews
import ./sample

// Everyone who has been let in shares one book, so this tests the roles. It finds each export by
// itself, and fails if someone can use one that isn't listed for them.
test "each role is refused what isn't meant for it" with scenarios {
  set_time_limit(5m)
  access_test.run(play, set_up_users, [:shared("/*")])
}

// The test above lets a `:shared` route send anything. This one plays a scene twice, changing only
// a secret, and fails if any route then sends an outsider something different.
test "only a dispatcher can tell what a member's email address is" with scenarios {
  set_time_limit(5m)
  two_worlds.run(play, worlds => {
    depot = Depot()
    outsiders = [copy depot.bo, anonymous()]
    _ = worlds.secretly_either(
      owner: depot.office,
      outsiders: outsiders,
      () => ida_switches_off(depot, "ida"),
      () => ida_switches_off(depot, "iva"),
    )

    // Bo has a booking of his own. He's told of Ida's as he asks for wire beside it, and tries
    // hers.
    wires_crew = crew_of(depot.ann)
    number = depot.reserve(depot.bo, "E", 10, 11)
    (own, blocked) = (depot.request("E", 10, 11), depot.request("D", 10, 14))
    for outsider in outsiders {
      for crew_id in [crew_of(depot.bo), wires_crew] {
        _ = outsider.post_call(Server.bookings.reserve(crew_id, blocked))
      }

      _ = outsider.post_call(Server.bookings.change(number, Edit.of(own, blocked)))
      _ = outsider.post_call(Server.bookings.cancel(depot.seen(1)))
      _ = outsider.post_call(Server.bookings.change(1, Edit.of(depot.request("C", 10, 14), own)))
    }

    depot.switch_off(depot.bo, number)
    for outsider in outsiders {
      _ = outsider.post_call(Server.sample.load())
      for seen in [depot.seen(1), depot.seen(number)] {
        _ = outsider.post_call(
          Server.switching.extend(seen, blocked.hours.end_day, blocked.hours.end_time)
        )
        _ = outsider.post_call(Server.switching.hand_back(seen, blocked.section_ids))
      }
    }

    accept_invitations(depot, outsiders)
  })
}

// Setting a password takes a mailed code, which the test can't make up.
fn accept_invitations(depot: Depot, outsiders: [TestClient]) {
  for at, outsider in outsiders {
    since = checkpoint()
    depot.office.send(Server.people.invite("Guest", "guest{at}@example.com", :member))
    outsider.send(Server.reset.set_password(mailed_code("guest{at}", since), "a-password"))
  }
}

// She joins Ann's crew with that address, and takes section C. She then changes her password, which
// the outsiders would otherwise sign in with. A second invitation stays unused.
fn ida_switches_off(depot: Depot, mailbox: Str) -> Reply {
  (office, since) = (copy depot.office, checkpoint())
  office.send(Server.people.invite("Ida", "{mailbox}@example.com", :member))
  anonymous().send(Server.reset.set_password(mailed_code(mailbox, since), "a-password"))
  office.send(Server.crews.assign(id_of(office, mailbox), crew_of(depot.ann)))
  ida = signed_in(mailbox)
  depot.switch_off(ida, depot.reserve(ida, "C", 10, 14))
  ida.send(Server.account.change_password("a-password", "one-that-bo-lacks"))
  office.post_call(Server.people.invite("Eva", "{mailbox}.too@example.com", :member))
}

test "someone who isn't in a crew can't tell that wire is booked" with scenarios {
  set_time_limit(5m)
  two_worlds.run(play, worlds => {
    (depot, stranger) = (Depot(), joined("mal"))
    asking = Server.bookings.reserve(crew_of(depot.ann), depot.request("C", 10, 14))
    _ = worlds.secretly(
      owner: depot.ann,
      outsiders: [stranger, anonymous()],
      () => depot.ann.post_call(asking),
    )

    // These would be blocked by that booking, or would find it.
    beside = depot.request("D", 10, 14)
    guess =
      Seen.of(Booking { number: 1, crew_id: "", plan: beside.read(hour(10)), status: :booked })
    for outsider in [copy stranger, anonymous()] {
      _ = outsider.post_call(Server.bookings.reserve(crew_of(depot.bo), beside))
      _ = outsider.post_call(Server.bookings.change(1, Edit.of(beside, beside)))
      _ = outsider.post_call(
        Server.switching.extend(guess, beside.hours.end_day, beside.hours.end_time)
      )
      _ = outsider.post_call(Server.switching.hand_back(guess, beside.section_ids))
    }

    accept_invitations(depot, [copy stranger, anonymous()])
  })
}

// Each list says what a role may use after `except`, so a route that's added later is refused too.
const only_for_admins = """
  /_calls/people/* except /_calls/people/list /_calls/people/invite /_calls/people/withdraw
  /_calls/people/set_disabled
  """

const for_everyone = "/_calls/account/* /_calls/reset/* /_calls/session /_calls/sign_out"

const for_crews =
  "/_calls/wires/* /_calls/bookings/* /_calls/switching/* /_calls/history/* /_calls/crews/list"

// This is called for each of two users, on one server. If the test can't make an export work, it
// prints a line to add here, and a release waits for that.
fn set_up_users(name: Str) -> Customer {
  (admin, member) = (signed_in("admin"), in_new_crew(name, "Crew of {name}"))
  (newcomer, signed_out) = (joined("new-{name}"), joined("old-{name}"))
  expect signed_out.post("/_calls/sign_out", "").status() == 204
  ((clerk, _), (leaver, leaver_id)) =
    (invited("clerk-{name}", :dispatcher), invited("left-{name}", :dispatcher))
  admin.send(Server.people.set_disabled(leaver_id, true))
  use_the_book(admin, member, name)
  Customer {
    people: [copy member, copy newcomer],
    staff: [copy admin, copy clerk],
    staff_only: [
      "/_calls/people/*", "/_calls/sections/*", "/_calls/bus_routes/*", "/_calls/sample/*",
      "/_calls/rests/*",
    ],
    refused: [
      (signed_out, "/_calls/account/me /_calls/wires/*"),
      (leaver, "/_calls/account/me /_calls/wires/*"),
      (newcomer, "/_calls/* except {for_everyone}"),
      (member, "/_calls/* except {for_everyone} {for_crews}"),
      (clerk, only_for_admins),
    ],
  }
}

fn use_the_book(admin: TestClient, member: TestClient, name: Str) {
  code = name.first_bytes(4)
  section_id =
    admin.send(Server.sections.add(SectionDetails { code, from: name, to: name, meters: 100 }))
  details = RouteDetails { name: code, battery: 500, ends: :charge, section_ids: [section_id] }
  for ends in Ends.all {
    trial = RouteDetails { ..details, ends }
    id = admin.send(Server.bus_routes.add(trial))
    admin.send(Server.bus_routes.remove(Seen.of(Route { id, details: trial })))
  }

  route_id = admin.send(Server.bus_routes.add(details))
  for _ in 0..2 {
    admin.send(Server.rests.suspend(route_id, Hours(hour(12), hour(14)), name))
  }

  suspensions = book_of(admin).suspensions
  admin.send(Server.rests.call_off(Seen.of(suspensions.last() else never)))
  _ = member.send(Server.history.month(time.date(hour(10)).year_month()))

  siding = SectionDetails { code: "{code}2", from: name, to: name, meters: 100 }
  section_ids: List<Text> = [section_id, admin.send(Server.sections.add(siding))]
  request = Request { section_ids, hours: Hours(hour(10), hour(14)), work: name }
  number = member.send(Server.bookings.reserve(crew_of(member), request))
  shorter = Request { ..request, hours: Hours(hour(10), hour(13)) }
  _ = member.send(Server.bookings.change(number, Edit.of(request, shorter)))
  member.send(Server.switching.switch_off(seen_by(member, number)))
  member.send(
    Server.switching.extend(seen_by(member, number), request.hours.end_day, request.hours.end_time)
  )
  member.send(Server.switching.hand_back(seen_by(member, number), [section_id]))
  member.send(Server.switching.release(seen_by(member, number)))
  _ = member.send(Server.bookings.reserve(crew_of(member), request))
}
