// A crew hands back the sections that it has finished, on the sample network.
import calls { Seen }
import tasks
import test_tabs { BrowserTab, css }
import server/scenarios { TestClient, becomes_true, kill, start, wait }
import ./depot { Depot, book_of, crew_of }
import ./main { play }
import ./page_helpers { gaps, legs, service }
import ./set_ups { with_day_work, with_night_break, with_night_work }
import ./people { invited }
import ./crews
import ./history
import ./sections
import ./switching
import ./wires

with scenarios

fn wire_off(depot: Depot) -> Text {
  book = book_of(depot.bo)
  off = book.open.filter(it => it.booking.status is :off(_))
  book.network.codes(off.flat_map(it => it.booking.plan.section_ids)).join(" ")
}

fn holds(depot: Depot) -> List<Text> {
  book = book_of(depot.bo)
  book.holding_stretches().map(block => "{block.route}: {book.stretch_text(block.stretch)}")
}

test "a held route runs once enough is handed back, and the rest stays off after a restart" {
  play(() => {
    depot = with_night_work("24 25 26")
    wait(220m)
    depot.hand_back(depot.ann, 1, "26")
    expect holds(depot) == ["2: 1,560 m of dead wire (sections 24 and 25)"]
    depot.hand_back(depot.office, 1, "24")
    expect holds(depot).is_empty()

    kill()
    start([])
    expect wire_off(depot) == "25"
    depot.release(depot.ann, 1)
    expect wire_off(depot) == ""
  })
}

test "only the remaining sections count for an extension, and one that's needed again is checked" {
  play(() => {
    depot = with_night_work("24 25 26")
    wait(2h)
    too_much =
      "Route 2 would have 2,760 m of dead wire (sections 24, 25 and 26) from Tue 2 Mar 04:30"
    expect depot.extend(depot.ann, 1, 32) fails e and e.message.starts_with(too_much)
    depot.hand_back(depot.ann, 1, "25")
    depot.extend(depot.ann, 1, 32)
    expect depot.reserve(depot.ann, "25", 27, 29) fails e
      and e.message.starts_with(too_much)
      and e.message.ends_with("booking #1 (Wires, until Tue 2 Mar 08:00).")
  })
}

test "a refused step hands back nothing, and ticking all that remain is a release" {
  play(() => {
    depot = with_night_break()
    _ = depot.reserve(depot.ann, "13 14 15", 10, 14)
    expect depot.hand_back(depot.ann, 1, "13") fails e
      and e.message == "That booking's wire hasn't been switched off."

    depot.switch_off(depot.ann, 1)
    expect depot.hand_back(depot.ann, 1, "") fails e and e.message == "Tick at least one section."
    expect depot.hand_back(depot.ann, 1, "13 16") fails e
      and e.message == "That booking hasn't got one of those sections off."
    expect depot.hand_back(depot.bo, 1, "13") fails e and e.kind is :forbidden
    expect wire_off(depot) == "13 14 15"

    off = depot.seen(1)
    depot.hand_back(depot.ann, 1, "15 13 14")
    story = depot.ann.send(Server.history.story(1))
    expect story.shutdown.booking.status is :released(..)
      and story.shutdown.booking.plan == off.value.plan
    expect story.happenings.map(it => it.step) == [:reserved, :switched_off, :released]
    expect depot.ann.send(Server.switching.hand_back(off, depot.ids("13"))) fails e
      and e.message == "That booking has already been released."
  })
}

test "a section is handed back once, however often it's named" {
  play(() => {
    depot = with_day_work("13 14 15")
    depot.hand_back(depot.ann, 1, "13 13 13")
    expect depot.hand_back(depot.ann, 1, "13") fails e and e.message.contains("hasn't got")
    expect wire_off(depot) == "14 15"
  })
}

test "nobody hands back from a booking that has changed, or releases one after a hand-back unawares" {
  play(() => {
    depot = with_day_work("13 14 15")
    before_extending = depot.seen(1)
    depot.extend(depot.ann, 1, 15)
    ticked = depot.ids(each("13", "13 14 15"))
    expect depot.office.send(Server.switching.hand_back(before_extending, ticked)) fails e
      and e.code == "changed_elsewhere"

    before_handing_back = depot.seen(1)
    depot.hand_back(depot.ann, 1, "15")
    expect depot.office.send(Server.switching.release(before_handing_back)) fails e
      and e.code == "changed_elsewhere"
    expect wire_off(depot) == "13 14"
  })
}

fn crew_mate(depot: Depot) -> TestClient {
  (mate, id) = invited("cy", :member)
  depot.office.send(Server.crews.assign(id, crew_of(depot.ann)))
  mate
}

test "two of a crew hand back different sections at once, and only one is saved" {
  play(() => {
    depot = with_day_work("13 14 15")
    members = [copy depot.ann, crew_mate(depot)]
    handing = ["13", "15"].map(code => Server.switching.hand_back(depot.seen(1), depot.ids(code)))
    simulate(only: [], () => {
      replies = tasks.map_index(2, at => members[at].post_call(handing[at]))
      expect replies.count(reply => reply.status() == 200) == 1
      expect replies.count(reply => reply.contains("changed_elsewhere")) == 1
      expect wire_off(depot) == if replies[0].status() == 200 { "14 15" } else { "13 14" }
    })
  })
}

// ## What stays on record

// Ann's crew hands back 14 at 10:40, and the dispatcher 13 at 11:40. It's now 12:00.
fn with_two_hand_backs() -> Depot {
  depot = with_day_work("13 14 15")
  wait(40m)
  depot.hand_back(depot.ann, 1, "14")
  wait(1h)
  depot.hand_back(depot.office, 1, "13")
  wait(20m)
  depot
}

test "past hours show a section as off until it was handed back, whatever happens later"
    with test_tabs {
  (is_released, hours_waited) = (each(false, true), each(0, 48))
  play(() => {
    depot = with_two_hand_backs()
    if is_released { depot.release(depot.ann, 1) }
    wait(1h * hours_waited)
    tab = depot.bo.open_tab("/?day=2027-03-01")
    for (quarter, off) in [(39, ""), (41, "131415"), (42, "131415"), (43, "1315"), (47, "15")] {
      tab.type("Time of day", "{quarter}")
      expect legs(tab, "1", "off") == off
      expect tab.count(css(".who-is-there .badge", text: "#1 Wires: off")) == off.size / 2
    }

    tab.type("Time of day", "52")
    expect legs(tab, "1", "off") == if is_released { "" } else { "15" }
  })
}

test "each hand-back has a bar on the timeline, on just the days when its wire was off"
    with test_tabs {
  play(() => {
    depot = with_day_work("13 14 15")
    wait(5m)
    depot.hand_back(depot.ann, 1, "14")
    wait(24h)
    depot.hand_back(depot.ann, 1, "13")
    (first, second, kept) =
      ("#1 Wires · 14 · Handed back", "#1 Wires · 13 · Handed back", "#1 Wires · 15 · Overdue")
    days: List<(Str, List<Text>)> = [
      ("02-28", []),
      ("03-01", [first, second, kept]),
      ("03-02", [second, kept]),
      ("03-03", [kept]),
    ]
    for (day, tips) in days {
      tab = depot.bo.open_tab("/?day=2027-{day}")
      expect tab.count(css(".bar")) == tips.size
      for tip in tips { expect tab.count(css(".bar[data-tip='{tip}']")) == 1 }
    }
  })
}

test "the history and the book's list say what was handed back" with test_tabs {
  play(() => {
    depot = with_two_hand_backs()
    tab = depot.bo.open_tab("/book/1")
    expect tab.texts(css(".sections .code")) == ["15"]
    expect tab.texts(css(".history li"))[2..] == [
      "Handed back by ann 14 · kept 13, 15 off Mon 1 Mar 10:40",
      "Handed back by Admin 13 · kept 15 off Mon 1 Mar 11:40",
    ]

    depot.release(depot.ann, 1)
    expect depot.bo.open_tab("/book").is_visible("15 (14, 13 handed back)")
  })
}

test "a section that was handed back can be removed, and the record still names it" with test_tabs {
  play(() => {
    depot = with_day_work("11 12")
    wait(40m)
    depot.hand_back(depot.ann, 1, "11")
    depot.change_route(depot.route("1", 2_000, "12 13 14"))
    network = depot.office.send(Server.wires.whole_network())
    depot.office.send(Server.sections.remove(Seen.of(network.sections[0])))
    wait(20m)

    tab = depot.bo.open_tab("/?quarter=42")
    expect tab.is_visible("Monday 1 March 2027 · 2 sections off (1,700 m)")
    expect tab.texts(css(".bar")) == ["#1 Wires · 11", "#1 Wires · 12"]
    expect depot.bo.open_tab("/book/1").is_visible("11 · kept 12 off")
    expect depot.bo.open_tab("/book").is_visible("12 (11 handed back)")
  })
}

// ## Through the page

// This stops at the question.
fn tick(tab: BrowserTab, codes: Str) {
  tab.click("Hand back some of #1")
  for code in codes.words() { tab.click("Section {code}") }
  tab.click("Hand back")
}

const confirm = "All clear, hand back"

test "a section that's handed back is live on every screen, and makes room" with test_tabs {
  address = each("/work", "/book/1")
  play(() => {
    depot = with_day_work("11 12")
    wait(30m + 20s)
    expect depot.reserve(depot.bo, "13", 11, 13) fails e
      and e.message.starts_with("Route 1 would have 2,340 m")
      and e.message.contains("booking #1")

    (tab, diagram) = (depot.ann.open_tab(address), depot.bo.open_tab("/"))
    tick(tab, "11")
    expect tab.is_visible("Is everyone in Wires clear of section 11?")
      and tab.screen().contains("The booking keeps section 12 off.")
    tab.set_network(each(:ok, :lost_reply(1)))
    tab.click(confirm)
    expect becomes_true(45s, () => tab.is_visible("Booking #1 has handed back section 11."))
    expect tab.texts(css(".sections .code")) == ["12"]
      and tab.texts(css(".period")) == ["Mon 1 Mar 10:00 – 14:00"]
      and tab.texts(css("article .badge")) == ["Wire off"]
    expect tab.texts(css("article button")) == ["Release", "Extend"]

    expect becomes_true(5s, () => legs(diagram, "1", "off") == "12")
    expect gaps(diagram, "1") == ["780 m"] and diagram.texts(css(".who-is-there .code")) == ["12"]
    expect depot.reserve(depot.bo, "13", 11, 13) == 2
  })
}

test "a late crew ends a hold from a phone, once it has said that everyone is clear"
    with test_tabs {
  play(() => {
    depot = with_night_work("25 26")
    wait(220m)
    (phone, diagram) = (depot.ann.open_tab("/work"), depot.bo.open_tab("/"))
    phone.resize(390, 800)
    expect phone.texts(css(".stats dd")) == ["1", "1", "0", "0"]
      and diagram.count(css(".hold")) == 1

    tick(phone, "26")
    expect phone.is_visible("Is everyone in Wires clear of section 26?")
      and not phone.overflows_horizontally(css("html, dialog"))
    phone.click("Go back")
    phone.click("Back")
    expect wire_off(depot) == "25 26" and holds(depot).size == 1

    tick(phone, "26")
    phone.click(confirm)
    expect becomes_true(5s, () => diagram.count(css(".hold")) == 0)
    expect service(diagram, "2").is_empty() and gaps(diagram, "2") == ["950 m"]
    expect phone.texts(css("article .badge")) == ["Overdue"]
    depot.extend(depot.ann, 1, 30)
  })
}

test "handing back the middle section leaves two gaps" with test_tabs {
  play(() => {
    depot = with_night_work("24 25 26")
    wait(2h)
    diagram = depot.bo.open_tab("/")
    depot.hand_back(depot.ann, 1, "25")
    expect becomes_true(5s, () => gaps(diagram, "2") == ["610 m", "1,200 m"])
  })
}

test "the form is only for wire that's off, starts with no ticks, and needs one" with test_tabs {
  play(() => {
    depot = with_night_break()
    _ = depot.reserve(depot.ann, "15 13 14", 10, 14)
    tab = depot.ann.open_tab("/work")
    expect not tab.is_visible("Hand back some of #1")
    depot.switch_off(depot.ann, 1)
    expect becomes_true(5s, () => tab.is_visible("Hand back some of #1"))
    expect not depot.bo.open_tab("/book/1").is_visible("Hand back some of #1")

    tab.click("Hand back some of #1")
    for code in ["13", "14", "13"] { tab.click("Section {code}") }
    expect tab.is_checked("Section 14") and not tab.is_checked("Section 13")
    if each(true, false) { tab.reload() } else { tab.click("Back") }

    tab.click("Hand back some of #1")
    expect tab.texts(css("dialog .code")) == ["13", "14", "15"]
    expect not tab.is_checked("Section 14") and tab.is_disabled("Hand back")
  })
}

test "ticking every section says that it's a release, and is one" with test_tabs {
  play(() => {
    depot = with_day_work("13 14 15")
    tab = depot.ann.open_tab("/book/1")
    tick(tab, "15 13 14")
    expect tab.is_visible("Is everyone in Wires clear of sections 13, 14 and 15?")
      and tab.screen().contains("the booking will be released.")
    tab.click(confirm)
    expect tab.is_visible("Booking #1 has been released.")
      and tab.texts(css("article .badge")) == ["Released"]
  })
}

test "a shared section stays off for the other crew, which the question only mentions if it's ticked"
    with test_tabs {
  play(() => {
    depot = with_day_work("13 14 15")
    depot.switch_off(depot.bo, depot.reserve(depot.bo, "14 15", 10, 12))
    tab = depot.ann.open_tab("/work")
    tick(tab, "13 14")
    expect tab.screen().contains("Another crew still has section 14 off, but don't rely on that.")
    tab.click(confirm)
    expect legs(depot.office.open_tab("/"), "1", "off") == "1415"
  })
}

test "of two who are asked at once, the slower is told that the booking has changed"
    with test_tabs {
  has_heard = each(true, false)
  play(() => {
    depot = with_day_work("13 14 15")
    (first, second) = (depot.ann.open_tab("/work"), crew_mate(depot).open_tab("/book/1"))
    tick(first, "13")
    tick(second, "15")
    if not has_heard {
      second.set_network(:late_request(5s))
      second.click(confirm)
    }

    first.click(confirm)
    wait(10s)
    if has_heard { second.click(confirm) }
    expect second.has_text(css("dialog"), "changed") and wire_off(depot) == "14 15"

    second.set_network(:ok)
    expect becomes_true(10s, () => second.texts(css("dialog .code")) == ["14", "15"])
    second.click("Hand back")
    second.click(confirm)
    expect wire_off(depot) == "14"
  })
}

test "a neighbor stays held up until enough has been handed back" with test_tabs {
  play(() => {
    depot = with_night_break()
    _ = depot.reserve(depot.ann, "25 26", 25, 28)
    _ = depot.reserve(depot.bo, "24", 29, 31)
    wait(15h)
    depot.switch_off(depot.ann, 1)
    wait(4h)
    (form, work) = (depot.ann.open_tab("/reserve"), depot.bo.open_tab("/work"))
    form.click("Section 11")
    expect form.texts(css(".period")) == ["Tue 2 Mar 05:00 – 07:00"]
    expect legs(form, "2", "held-up") == "24"
      and form.texts(css(".legend .held-up")) == ["Held up by a late crew"]

    depot.hand_back(depot.ann, 1, "26")
    expect becomes_true(5s, () => legs(form, "2", "off") == "25")
    expect legs(form, "2", "held-up") == "24" and work.is_disabled("Switch off #2")
    expect work.has_text(css("article .alert"), "Route 2 would have 1,560 m")
  })
}
