// The server starts on rows that it would now refuse. The files in old_data/ were saved in a scene
// by the last release that took them, so they can't be made again. They have the sample network,
// Ann's and Bo's crews, route 9 as 11, 13, 14 with 1,000 m, and Ann's booking #1 of section 25 from
// 2 March 2027 08:00 to 2 March 2028 08:00.
import calls { Edit }
import test_tabs { css }
import server/scenarios { wait }
import ../share/request { Request }
import ../share/times { at }
import ./account { signed_in }
import ./depot { Depot, listed_ids }
import ./main { play_with_files }
import ./bookings
import ./bus_routes
import ./wires

with scenarios

const old_files = embed "old_data/"

fn play_on_old_data(scene: fn(Depot)) {
  paths = old_files.map(((name, _)) => Text("data/{name}"))
  files: List<(Str, [u8])> =
    List.filled_by(paths.size, index => (paths[index][..], old_files[index].1))
  play_with_files(files, () => {
    office = signed_in("admin")
    scene(Depot {
      office,
      ann: signed_in("ann"),
      bo: signed_in("bo"),
      section_ids: listed_ids(office),
    })
  })
}

test "a broken route that was saved before keeps its warning and its protection" with test_tabs {
  play_on_old_data(depot => {
    expect depot.office.open_tab("/network").texts(css(".route-card .alert"))
      == ["Section 13 doesn't start at Poliklinika. Is one missing, or out of order?"]
    expect depot.reserve(depot.bo, "13 14", 12, 14) fails e
      and e.message.starts_with("Route 9 would have 1,090 m")
    depot.change_route(depot.route("9", 1_100, "11 13 14"))
    expect depot.reserve(depot.bo, "13 14", 12, 14) == 2
  })
}

fn change_first(depot: Depot, codes: Str, end: Str) {
  wanted = depot.request_between(codes, "2027-03-02 08:00", end)
  _ = depot.ann.send(Server.bookings.change(1, Edit.of(Request(depot.seen(1).value.plan), wanted)))
}

test "a booking that's too long stays good, and may ask for less but not for more" {
  play_on_old_data(depot => {
    (from, until) = ("2027-09-17 08:00", "2027-09-17 12:00")
    expect depot.reserve_between(depot.bo, "26", from, until) fails e
      and e.message.contains("booking #1 (Wires, until Thu 2 Mar 2028 08:00)")
    change_first(depot, "25", "2027-06-01 08:00")
    expect depot.reserve_between(depot.bo, "26", from, until) == 2

    for (codes, end) in [("25", "2027-06-02 08:00"), ("25 11", "2027-05-01 08:00")] {
      expect change_first(depot, codes, end) fails e and e.message.starts_with("That's too long.")
    }
  })
}

test "the form lets a booking that's too long ask for less" with test_tabs {
  play_on_old_data(depot => {
    tab = depot.ann.open_tab("/book/1/change")
    tab.type("Last day", "2028-03-03")
    expect tab.has_text(css(".verdict"), "That's too long.")
    tab.type("Last day", "2027-06-01")

    // This data has a route that doesn't join up, so nothing is promised of the buses.
    expect tab.texts(css(".verdict")) == ["There's room for the whole 90d 23h."]
    tab.click("Save")
    expect tab.texts(css(".period")) == ["Tue 2 Mar 08:00 – Tue 1 Jun 08:00"]
  })
}

test "a booking that's too long is switched off and released, but not extended" {
  play_on_old_data(depot => {
    wait(22h)
    depot.switch_off(depot.ann, 1)
    expect depot.extend_to(depot.ann, 1, at("2028-03-02 09:00")) fails e
      and e.message.starts_with("That's too long.")
    depot.release(depot.ann, 1)
  })
}

test "routes that were saved before have no break, and can be given one" {
  play_on_old_data(depot => {
    expect depot.office.send(Server.wires.whole_network()).routes.all(it => it.daily_break is none)
    expect depot.reserve(depot.bo, "25 26", 25, 27) fails e
      and e.message.starts_with("Route 2 would have 2,150 m")
    depot.set_break("2", "23:30", "04:30")
    expect depot.reserve(depot.bo, "25 26", 25, 27) == 2

    _ = depot.office.send(Server.bus_routes.add(depot.route("8", 2_000, "12 12 13")))
    expect depot.office.send(Server.bus_routes.add(depot.route("10", 2_000, "11 13 14"))) fails e
      and e.message.starts_with("Section 13 doesn't start at Poliklinika.")
  })
}
