// Which moment the diagram shows while time passes.
import test_tabs
import server/scenarios
import ./depot { Depot, at, wait_until }
import ./main { play }
import ./wires { legs }

with scenarios

test "a diagram that's reached from a booking goes on saying now, over a reload and midnight"
    with test_tabs {
  play(() => {
    depot = Depot.with_sample()
    _ = depot.reserve(depot.ann, "14 15", 10, 14)
    wait_until(at("2027-03-01 10:02"))
    depot.switch_off(depot.ann, 1)
    tab = depot.ann.open_tab("/book/1")
    tab.click("See it on the diagram")
    expect tab.is_visible("The wires now, 10:02")

    wait_until(at("2027-03-01 10:16"))
    expect tab.is_visible("The wires now, 10:16")
    expect tab.is_visible("Monday 1 March 2027 · 2 sections off (970 m)")

    wait_until(at("2027-03-01 10:31"))
    tab.reload()
    expect tab.is_visible("The wires now, 10:31")

    wait_until(at("2027-03-02 00:05"))
    expect tab.is_visible("The wires now, 00:05") and legs(tab, "1", "off") == "1415"
    expect tab.is_visible("Tuesday 2 March 2027 · 2 sections off (970 m)")
  })
}

test "a return to the present follows the clock, a past hour stays, and a later one waits for it"
    with test_tabs {
  play(() => {
    depot = Depot.with_sample()
    depot.switch_off(depot.ann, depot.reserve(depot.ann, "14 15", 10, 14))
    wait_until(at("2027-03-01 11:02"))
    [by_days, by_slider, past, later] = List.filled_by(4, _ => depot.bo.open_tab("/")) else never
    by_days.click("Day after")
    by_days.click("Day before")
    by_slider.type("Time of day", "60")
    by_slider.type("Time of day", "44")
    past.type("Time of day", "42")
    later.type("Time of day", "46")
    wait_until(at("2027-03-01 11:05"))
    depot.release(depot.ann, 1)

    wait_until(at("2027-03-01 11:16"))
    for tab in [by_days, by_slider] {
      expect tab.is_visible("The wires now, 11:16")
      expect tab.is_visible("Monday 1 March 2027 · All wire live")
    }

    expect later.is_visible("The wires at 11:30")

    wait_until(at("2027-03-01 11:46"))
    expect later.is_visible("The wires now, 11:46")
    expect past.is_visible("The wires at 10:30") and legs(past, "1", "off") == "1415"
  })
}
