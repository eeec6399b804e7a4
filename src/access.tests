import calls { Edit, Seen }
import time
import server/access_test { Customer }
import server/scenarios { TestClient, anonymous }
import server/two_worlds
import ../share/booking { Booking }
import ../share/network { Route, RouteDetails, SectionDetails }
import ../share/request { Hours, Request }
import ./account { joined, signed_in }
import ./depot { Depot, crew_of, hour, in_new_crew, seen_by }
import ./main { play }
import ./people { invited }
import ./bookings
import ./sections
import ./bus_routes
import ./switching
import ./history

// Everyone who has been let in shares one book, so this tests the roles. It finds each export by
// itself, and fails if someone can use one that isn't listed for them.
test "each role is refused what isn't meant for it" with scenarios {
  set_time_limit(5m)
  access_test.run(play, set_up_users, [:shared("/*")])
}

// The test above lets a `:shared` route send anything. This one plays a scene twice, changing only
// a secret, and fails if any route then sends an outsider something different.
test "only a dispatcher can tell what a member's email address is" with scenarios {
  set_time_limit(5m)
  two_worlds.run(play, worlds => {
    (admin, bo) = (signed_in("admin"), in_new_crew("bo", "Trees"))
    _ = worlds.secretly_either(
      owner: admin,
      outsiders: [bo, anonymous()],
      () => admin.post_call(Server.people.invite("Ann", "ann@example.com", :member)),
      () => admin.post_call(Server.people.invite("Ann", "amy@example.com", :member)),
    )
  })
}

test "someone who isn't in a crew can't tell that wire is booked" with scenarios {
  set_time_limit(5m)
  two_worlds.run(play, worlds => {
    (depot, stranger) = (Depot(), joined("mal"))
    asking = Server.bookings.reserve(crew_of(depot.ann), depot.request("C", 10, 14))
    _ = worlds.secretly(
      owner: depot.ann,
      outsiders: [stranger, anonymous()],
      () => depot.ann.post_call(asking),
    )

    // These would be blocked by that booking, or would find it.
    beside = depot.request("D", 10, 14)
    guess =
      Seen.of(Booking { number: 1, crew_id: "", plan: beside.read(hour(10)), status: :booked })
    for outsider in [copy stranger, anonymous()] {
      _ = outsider.post_call(Server.bookings.reserve(crew_of(depot.bo), beside))
      _ = outsider.post_call(Server.bookings.change(1, Edit.of(beside, beside)))
      _ = outsider.post_call(
        Server.switching.extend(guess, beside.hours.end_day, beside.hours.end_time)
      )
    }
  })
}

// Each list says what a role may use after `except`, so a route that's added later is refused too.
const only_for_admins = """
  /_calls/people/* except /_calls/people/list /_calls/people/invite /_calls/people/withdraw
  /_calls/people/set_disabled
  """

const for_everyone = "/_calls/account/* /_calls/reset/* /_calls/session /_calls/sign_out"

const for_crews =
  "/_calls/wires/* /_calls/bookings/* /_calls/switching/* /_calls/history/* /_calls/crews/list"

// This is called for each of two users, on one server. If the test can't make an export work, it
// prints a line to add here, and a release waits for that.
fn set_up_users(name: Str) -> Customer {
  (admin, member) = (signed_in("admin"), in_new_crew(name, "Crew of {name}"))
  (newcomer, signed_out) = (joined("new-{name}"), joined("old-{name}"))
  expect signed_out.post("/_calls/sign_out", "").status() == 204
  ((clerk, _), (leaver, leaver_id)) =
    (invited("clerk-{name}", :dispatcher), invited("left-{name}", :dispatcher))
  admin.send(Server.people.set_disabled(leaver_id, true))
  use_the_book(admin, member, name)
  Customer {
    people: [copy member, copy newcomer],
    staff: [copy admin, copy clerk],
    staff_only: [
      "/_calls/people/*", "/_calls/sections/*", "/_calls/bus_routes/*", "/_calls/sample/*",
    ],
    refused: [
      (signed_out, "/_calls/account/me /_calls/wires/*"),
      (leaver, "/_calls/account/me /_calls/wires/*"),
      (newcomer, "/_calls/* except {for_everyone}"),
      (member, "/_calls/* except {for_everyone} {for_crews}"),
      (clerk, only_for_admins),
    ],
  }
}

fn use_the_book(admin: TestClient, member: TestClient, name: Str) {
  code = name.first_bytes(4)
  section_id =
    admin.send(Server.sections.add(SectionDetails { code, from: name, to: name, meters: 100 }))
  details = RouteDetails { name: code, battery: 500, ends: :charge, section_ids: [section_id] }
  id = admin.send(Server.bus_routes.add(details))
  admin.send(Server.bus_routes.remove(Seen.of(Route { id, details })))
  _ = admin.send(Server.bus_routes.add(details))
  _ = member.send(Server.history.month(time.date(hour(10)).year_month()))

  request = Request { section_ids: [section_id], hours: Hours(hour(10), hour(14)), work: name }
  number = member.send(Server.bookings.reserve(crew_of(member), request))
  shorter = Request { ..request, hours: Hours(hour(10), hour(13)) }
  _ = member.send(Server.bookings.change(number, Edit.of(request, shorter)))
  member.send(Server.switching.switch_off(seen_by(member, number)))
  member.send(
    Server.switching.extend(seen_by(member, number), request.hours.end_day, request.hours.end_time)
  )
  member.send(Server.switching.release(seen_by(member, number)))
  _ = member.send(Server.bookings.reserve(crew_of(member), request))
}
