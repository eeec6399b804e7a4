// A crew that's still there when its route's rest ends.
import calls { Edit }
import tasks
import test_tabs { BrowserTab, css }
import server/scenarios { becomes_true, kill, start, wait }
import ../share/network { RouteDetails }
import ../share/times { at, clock, hour }
import ./depot { Depot, book_of, in_new_crew, wait_until }
import ./main { play }
import ./page_helpers { gaps, legs, service }
import ./set_ups { with_late_night_crew, with_night_break }
import ./bus_routes
import ./switching
import ./rests

with scenarios

fn headlines(tab: BrowserTab) -> List<Text> { tab.texts(css(".hold > p > b")) }

const is_held = "Route 2 is held. Its buses must not run."

fn will_be_held(time: Str) -> Text {
  "Route 2 will be held from Tue 2 Mar {time}, unless enough wire is released."
}

fn expect_held_by_1(tab: BrowserTab) {
  expect headlines(tab) == [is_held]
  top = tab.texts(css("main > *"))[0]
  expect top.contains(
    "It has 2,150 m of dead wire (sections 25 and 26), but its buses can go only 1,500 m"
  )
  expect top.contains("Booking #1, overdue and not released")
    and top.contains("Wires · 602 000 111")
}

test "everyone is warned of a hold, and told when it begins, with no reload and after a restart"
    with test_tabs {
  address = each("/", "/?day=2027-03-09", "/work")
  play(() => {
    depot = with_late_night_crew()
    bystander = in_new_crew("cy", "Lamps")
    tab = bystander.open_tab(address)
    expect headlines(tab) == [will_be_held("04:30")]
    wait(19m)
    expect headlines(tab) == [will_be_held("04:30")]
    wait(1m + 10s)
    expect_held_by_1(tab)

    kill()
    start([])
    expect_held_by_1(bystander.open_tab(address))
    depot.release(depot.ann, 1)
    expect becomes_true(10s, () => headlines(tab).is_empty())
  })
}

test "a crew that's on time brings no warning" with test_tabs {
  play(() => {
    depot = with_late_night_crew()
    depot.extend_to(depot.ann, 1, at("2027-03-02 04:30"))
    expect headlines(depot.bo.open_tab(each("/", "/work"))).is_empty()
  })
}

test "while a route is held, work goes on everywhere but in the stretch that holds it"
    with test_tabs {
  play(() => {
    depot = with_late_night_crew()
    wait(30m)
    depot.set_length("11", 900)
    wait(20m)
    tab = depot.bo.open_tab("/")
    expect legs(tab, "2", "reserved") == "21" and legs(tab, "2", "held-up") == "24"
    expect service(tab, "2") == ["Held. Its buses can't cross the wire that's off."]
    expect tab.texts(css(".brace.too-long small")) == ["2,150 m"]

    depot.switch_off(depot.bo, 2)
    expect depot.switch_off(depot.bo, 3) fails e
      and e.message.starts_with("Route 2 would have 2,760 m")
      and e.message.contains("booking #1 (Wires, overdue")
    for codes in ["24", "25"] {
      expect depot.reserve(depot.bo, codes, 36, 38) fails e and e.message.contains("booking #1")
    }

    expect depot.reserve(depot.bo, "22", 36, 38) == 4
    depot.release(depot.ann, 1)
    expect becomes_true(5s, () => service(tab, "2").is_empty() and headlines(tab).is_empty())
    depot.switch_off(depot.bo, 3)
  })
}

test "a hold ends when the route rests, and comes back when it's due" with test_tabs {
  play(() => {
    depot = with_late_night_crew()
    wait(20h)
    tab = depot.bo.open_tab("/")
    expect service(tab, "2") == ["In its break until 04:30"]
    expect headlines(tab)
      == ["Route 2 will be held from Wed 3 Mar 04:30, unless enough wire is released."]
    tab.type("Time of day", "18")
    expect service(tab, "2") == ["Held. Its buses can't cross the wire that's off."]
  })
}

test "suspending a held route lets the late crew extend, as far as the suspension goes"
    with test_tabs {
  play(() => {
    depot = with_late_night_crew()
    wait(30m)
    tab = depot.bo.open_tab("/")
    expect depot.extend(depot.ann, 1, 32) fails e and e.message.starts_with("Route 2 would have")
    depot.suspend("2", at("2027-03-02 04:30"), hour(32))
    expect becomes_true(5s, () => headlines(tab) == [will_be_held("08:00")])
    expect service(tab, "2") == ["Suspended until 08:00: Diesel buses"]

    expect depot.change_end(1, hour(31)) fails e
      and e.message.starts_with(
        "That leaves no room for booking #1 (Wires, overdue and not released). Route 2"
      )
    expect depot.extend_to(depot.ann, 1, hour(32) + 15m) fails e
      and e.message.contains("from Tue 2 Mar 08:00")
    depot.extend(depot.ann, 1, 32)
    expect becomes_true(5s, () => headlines(tab).is_empty())
  })
}

test "a ring with no live wire is warned of, until enough has been handed back" with test_tabs {
  play(() => {
    depot = Depot.with_sample()
    for route in ["2", "4"] { depot.suspend(route, hour(10), hour(12)) }
    depot.switch_off(depot.ann, depot.reserve(depot.ann, "14 15 16 23 31 32 33", 10, 11))
    tab = depot.ann.open_tab("/")
    expect tab.is_visible("Monday 1 March 2027 · 7 sections off (4,520 m)")
    expect gaps(tab, "4") == ["No live wire left"]

    wait_until(hour(11) + 10m)
    from_noon = "will be held from Mon 1 Mar 12:00, unless enough wire is released."
    expect headlines(tab) == ["Route 2 {from_noon}", "Route 4 {from_noon}"]
    expect tab.texts(css(".hold"))[1].contains("It has no live wire to charge on.")

    depot.hand_back(depot.ann, 1, "23 32")
    expect becomes_true(5s, () => headlines(tab) == ["Route 4 {from_noon}"])
    expect tab.has_text(css(".hold"), "2,410 m of dead wire (sections 14, 15, 16 and 31)")
    expect gaps(tab, "4") == ["670 m", "2,410 m ↻"]

    depot.hand_back(depot.ann, 1, "31")
    expect becomes_true(5s, () => headlines(tab).is_empty())
    expect gaps(tab, "4") == ["670 m", "1,670 m ↻"]
  })
}

test "a held route's rests may grow but not shrink, and no other route is held with it" {
  play(() => {
    depot = with_late_night_crew()
    wait(30m)
    depot.set_break("2", "23:00", "04:30")
    expect depot.set_break("2", "23:15", "06:00") fails e
      and e.message.contains("from Tue 2 Mar 23:00")
    expect depot.remove_break("2") fails e and e.message.contains("booking #1")
    expect depot.office.send(Server.bus_routes.add(depot.route("9", 2_000, "25 26"))) fails e
      and e.message.contains("Route 9 would have 2,150 m")

    route = depot.seen_route("2").value
    renaming = Edit.of(route.details, RouteDetails { ..route.details, name: "2A" })
    _ = depot.office.send(Server.bus_routes.change(route.id, renaming))
  })
}

test "a break is cut short just as a crew switches off beside a late one, and only one may" {
  play(() => {
    depot = with_night_break()
    _ = depot.reserve(depot.ann, "26", 22, 24)
    _ = depot.reserve(depot.bo, "25", 25, 28)
    wait(12h)
    depot.switch_off(depot.ann, 1)
    wait(3h)
    switching = Server.switching.switch_off(depot.seen(2))
    cutting = Server.rests.set_break(depot.seen_route("2"), clock("23:30"), clock("03:00"))
    simulate(only: [], () => {
      replies = tasks.map_index(2, turn => {
        if turn == 0 { depot.bo.post_call(switching) } else { depot.office.post_call(cutting) }
      })

      expect replies.map(reply => reply.status()).sorted() == [200, 400]
      expect book_of(depot.office).holding_stretches().is_empty()
    })
  })
}
