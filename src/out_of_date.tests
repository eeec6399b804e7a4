// A screen that shows wire says when it has stopped getting updates, whatever stopped them.
import test_tabs { BrowserTab, css }
import server/scenarios { becomes_true, consistently, kill, main_host, start, wait }
import ./depot { Depot }
import ./main { play, start_release_without }
import ./set_ups { with_day_work }

with scenarios

const out_of_date = css(".out-of-date")

fn dismiss_all(tab: BrowserTab) {
  for kind in ["alert", "status"] {
    button = css("[role={kind}] button", text: "Dismiss")
    while tab.is_visible(button) { tab.click(button) }
  }

  expect not tab.is_visible("Dismiss")
}

test "a phone with no signal says since when it's been out of date, until an update arrives"
    with test_tabs {
  (address, once_back) = each(
    ("/", "Monday 1 March 2027 · All wire live"),
    ("/work", "No wire is off or reserved."),
    ("/book/1", "Released"),
  )
  play(() => {
    depot = Depot.with_sample()
    depot.switch_off(depot.ann, depot.reserve(depot.ann, "14 15", 10, 12))
    phone = depot.ann.open_tab(address)
    phone.set_network(:offline)
    wait(5m)
    depot.release(depot.office, 1)
    wait(10m)
    dismiss_all(phone)
    expect phone.screen().contains("out of date since 10:00 on Mon 1 Mar")
    expect not phone.screen().contains("The wires now")

    phone.set_network(:ok)
    expect becomes_true(10s, () => phone.is_visible(once_back) and phone.count(out_of_date) == 0)
    if address == "/" { expect phone.is_visible("The wires now, 10:15") }
  })
}

// These are all the screens that show whether wire is off. Booking #2 is reserved, and isn't off.
const screens_with_wire: [Str] = [
  "/", "/?day=2027-03-02", "/work", "/book", "/book/1", "/book/2/change", "/reserve",
]

type Breakdown = no_signal | server_down | locked_with_no_signal | back_from_another_screen

test "whichever way updates fail, every screen that shows wire says so first, and since when"
    with test_tabs {
  set_time_limit(5m)
  address = screens_with_wire[each(0..screens_with_wire.size)]
  breakdown = Breakdown.all[each(0..Breakdown.all.size)]
  play(() => {
    depot = Depot()
    for codes in ["C", "E"] { _ = depot.reserve(depot.ann, codes, 10, 12) }
    depot.switch_off(depot.ann, 1)
    tab = depot.ann.open_tab(address)
    wait(150s)
    expect not tab.screen().contains("out of date")

    match breakdown {
      :no_signal => tab.set_network(:offline)
      :server_down => kill()
      :locked_with_no_signal => {
        tab.hide()
        wait(10m)
        tab.set_network(:offline)
        tab.show()
      }
      :back_from_another_screen => {
        // Back shows the screen as it was left, which is older than the last update.
        tab.click("Network")
        wait(2m)
        tab.set_network(:offline)
        wait(10s)
        dismiss_all(tab)
        tab.back()
      }
    }

    wait(1m)
    dismiss_all(tab)
    expect tab.texts(css("main > *"))[0].contains("out of date since 10:02 on Mon 1 Mar")
    expect not tab.screen().contains("The wires now")

    if breakdown is :server_down { start([]) } else { tab.set_network(:ok) }
    expect becomes_true(10s, () => not tab.screen().contains("out of date"))
  })
}

test "the notice outlasts a message that's dismissed in a dialog, and ends with a short outage"
    with test_tabs {
  play(() => {
    depot = Depot()
    depot.switch_off(depot.ann, depot.reserve(depot.ann, "C", 10, 12))
    tab = depot.ann.open_tab("/work")
    tab.click("Release #1")
    tab.set_network(:offline)
    wait(10s)
    tab.click("Dismiss")
    tab.press("escape")
    expect consistently(10s, () => tab.count(out_of_date) == 1)
    tab.set_network(:ok)
    expect becomes_true(5s, () => tab.count(out_of_date) == 0)
    expect consistently(3m, () => tab.count(out_of_date) == 0)
  })
}

test "a screen is out of date while its own updates fail, even if other calls get through"
    with test_tabs {
  dismissed_after = each(45s, 5m)
  play(() => {
    tab = Depot().ann.open_tab("/")
    tab.hide()
    tab.set_network(:lost_request(10_000), only: "day_view")
    tab.show()
    wait(dismissed_after)
    dismiss_all(tab)
    wait(3m)
    expect tab.count(out_of_date) == 1
  })
}

// ## A line that fails during a save

fn starts_with_notice(tab: BrowserTab) -> Bool {
  tab.texts(css("main > *"))[0].contains("out of date since 10:00 on Mon 1 Mar")
}

test "Work is out of date if the signal is lost before a hand-back's reply" with test_tabs {
  play(() => {
    depot = with_day_work("14 15")
    phone = depot.ann.open_tab("/work")
    phone.click("Hand back some of #1")
    phone.click("Section 14")
    phone.click("Hand back")
    phone.set_network(:lost_reply(1))
    phone.click("All clear, hand back")
    phone.set_network(:offline)
    expect depot.seen(1).value.plan.section_ids == depot.ids("15")
    wait(1m)
    expect starts_with_notice(phone)

    wait(1h)
    dismiss_all(phone)
    phone.press("escape")
    dismiss_all(phone)
    expect starts_with_notice(phone) and phone.count(css("dialog[open]")) == 0

    phone.set_network(:ok)
    expect becomes_true(15s, () => phone.count(out_of_date) == 0)
    expect phone.texts(css(".sections .code")) == ["15"]
  })
}

test "a booking's page is out of date if the server stops just before an extension" with test_tabs {
  play(() => {
    tab = with_day_work("14 15").ann.open_tab("/book/1")
    tab.click("Extend #1")
    main_host().pause(5m)
    wait(5s)
    tab.click("Extend it")
    wait(55s)
    expect starts_with_notice(tab)
  })
}

test "an extension on a good line brings no notice at any time" with test_tabs {
  play(() => {
    tab = with_day_work("14 15").ann.open_tab("/book/1")
    always(
      () => tab.count(out_of_date) == 0,
      () => {
        tab.click("Extend #1")
        tab.click("Extend it")
        wait(3m)
      },
    )

    expect tab.is_visible("Mon 1 Mar 10:00 – 15:00")
  })
}

// The crew Wires has C and E off as #1, and G reserved as #2.
fn with_two_bookings() -> Depot {
  depot = Depot()
  for codes in ["CE", "G"] { _ = depot.reserve(depot.ann, codes, 10, 12) }
  depot.switch_off(depot.ann, 1)
  depot
}

// Each save that a screen with wire on it can make. It's sent by the last of its presses.
const saves: [(Str, [Str])] = [
  ("/work", ["Release #1", "All clear, release it"]),
  ("/work", ["Hand back some of #1", "Section C", "Hand back", "All clear, hand back"]),
  ("/work", ["Cancel #2", "Cancel it"]),
  ("/book/1", ["Extend #1", "Extend it"]),
  ("/book/2", ["Switch off #2", "Switch it off"]),
  ("/book/2/change", ["Section A", "Save"]),
  ("/reserve", ["Section A", "Reserve"]),
]

type Cut = no_signal | reply_lost | server_down | server_silent

test "whatever is being saved as the line fails, the notice comes as it does on an idle screen"
    with test_tabs {
  set_time_limit(5m)
  (address, presses) = saves[each(0..saves.size)]
  cut = Cut.all[each(0..Cut.all.size)]
  play(() => {
    depot = with_two_bookings()
    (tab, idle) = (depot.ann.open_tab(address), depot.ann.open_tab(address, browser: "idle"))
    if address == "/reserve" { tab.type("What's the work?", "Trimming") }
    for press in presses[..presses.size - 1] { tab.click(press) }

    match cut {
      :no_signal => tab.set_network(:offline)
      :reply_lost => tab.set_network(:lost_reply(1))
      :server_down => kill()
      :server_silent => main_host().pause(2m)
    }

    tab.click(presses[presses.size - 1])
    if cut is :no_signal | :reply_lost {
      for phone in [tab, idle] { phone.set_network(:offline) }
    }

    // Stet takes a second longer to speak of a slow save than of a failed query.
    expect becomes_true(1m, () => starts_with_notice(idle))
    expect becomes_true(2s, () => starts_with_notice(tab))
    for _ in 0..3 {
      dismiss_all(tab)
      expect consistently(20s, () => starts_with_notice(tab))
    }

    match cut {
      :no_signal | :reply_lost => tab.set_network(:ok)
      :server_down => start([])
      :server_silent => wait(1m)
    }

    expect becomes_true(15s, () => tab.count(out_of_date) == 0)
  })
}

// ## A release that the page can't talk to

fn says_to_reload(tab: BrowserTab) -> Bool {
  starts_with_notice(tab)
    and tab.texts(out_of_date)[0].contains("reload")
    and not tab.screen().contains("The wires now")
}

test "once the server is replaced, each open screen is out of date until it's reloaded"
    with test_tabs {
  set_time_limit(2m)
  play(() => {
    depot = with_day_work("14 15")
    addresses: List<Text> = ["/", "/work", "/book", "/book/1", "/reserve"]
    tabs = addresses.map(address => depot.ann.open_tab(address, browser: address))
    kill()
    other = start_release_without("wires history")
    wait(1m)
    for tab in tabs {
      expect says_to_reload(tab)
      dismiss_all(tab)
    }

    wait(3m)
    expect tabs.all(says_to_reload)

    other.signal(:kill)
    start([])
    for tab in tabs {
      tab.reload()
      expect tab.count(out_of_date) == 0
    }

    expect tabs[0].is_visible("The wires now, 10:04")
  })
}

type Upgrade = changes_every_call | changes_just_its_own | follows_an_outage

test "whatever a release has changed, the notice says to reload, and stays until an update arrives"
    with test_tabs {
  set_time_limit(5m)
  address = screens_with_wire[each(0..screens_with_wire.size)]
  upgrade = Upgrade.all[each(0..Upgrade.all.size)]
  play(() => {
    tab = with_two_bookings().ann.open_tab(address)
    own = if address is "/book" | "/book/1" { "history" } else { "wires" }
    kill()
    if upgrade is :follows_an_outage {
      wait(10s)
      dismiss_all(tab)
    }

    other = start_release_without(
      if upgrade is :changes_every_call { "account crews history switching wires" } else { own }
    )

    expect becomes_true(1m, () => says_to_reload(tab))
    for _ in 0..3 {
      dismiss_all(tab)
      expect consistently(30s, () => says_to_reload(tab))
    }

    // Going back to the first release mends it too, and a reload wouldn't help with an outage.
    other.signal(:kill)
    start([])
    expect becomes_true(15s, () => tab.count(out_of_date) == 0)
    tab.set_network(:offline)
    wait(10s)
    expect not tab.texts(out_of_date)[0].contains("reload")
  })
}

test "a screen that a release leaves alone stays up to date, even if its save is refused"
    with test_tabs {
  play(() => {
    tab = with_two_bookings().ann.open_tab("/work")
    kill()
    _ = start_release_without("history switching")
    wait(15s)
    expect consistently(1m, () => tab.count(out_of_date) == 0)
    for press in ["Release #1", "All clear, release it"] { tab.click(press) }
    wait(15s)
    expect tab.screen().contains("Please reload it.")
    expect consistently(1m, () => tab.count(out_of_date) == 0)
  })
}

// ## Updates that stop with no message at all

test "a screen says so within a minute of its last update, though nothing has failed"
    with test_tabs {
  set_time_limit(5m)
  address = screens_with_wire[each(0..screens_with_wire.size)]
  play(() => {
    tab = with_two_bookings().ann.open_tab(address)

    // A hidden tab asks for nothing, and this one wakes on a line that stays silent.
    tab.hide()
    wait(1m)
    main_host().pause(20s)
    tab.show()
    expect starts_with_notice(tab) and not tab.screen().contains("The wires now")
    expect becomes_true(30s, () => tab.count(out_of_date) == 0)
  })
}

test "a screen whose own updates fail stays out of date, however soon the message is dismissed"
    with test_tabs {
  play(() => {
    tab = with_two_bookings().ann.open_tab("/")
    tab.hide()
    tab.set_network(:lost_request(10_000), only: "day_view")
    tab.show()
    expect becomes_true(10s, () => starts_with_notice(tab))
    dismiss_all(tab)
    expect consistently(2m, () => starts_with_notice(tab))
  })
}

test "Back and Forward don't pass for an update" with test_tabs {
  play(() => {
    tab = with_two_bookings().ann.open_tab("/?day=2027-03-02")
    tab.click("Diagram")
    wait(20s)
    tab.set_network(:offline)
    wait(10s)
    dismiss_all(tab)
    tab.back()
    expect starts_with_notice(tab)
    tab.forward()
    expect starts_with_notice(tab) and not tab.screen().contains("The wires now")
  })
}
