// What everyone is told while a route doesn't join up.
import test_tabs { BrowserTab, css }
import server/scenarios { wait }
import ../share/network { SectionDetails }
import ./depot { Depot, listed_ids }
import ./main { play }
import ./page_helpers { pick }
import ./sections
import ./bus_routes

with scenarios

const promise = "Every bus can get through"

fn warnings(tab: BrowserTab) -> List<Text> { tab.texts(css("main > .broken-route")) }

test "while a split section is missing from its route, a crew is warned and promised nothing"
    with test_tabs {
  play(() => {
    var depot = Depot.with_sample()
    addresses: List<Text> = ["/", "/work", "/reserve"]
    tabs = addresses.map(address => depot.ann.open_tab(address, browser: address))
    depot.rename_stops("12", "Poliklinika", "Park")
    depot.set_length("12", 300)
    half = SectionDetails { code: "12b", from: "Park", to: "Lipová alej", meters: 480 }
    _ = depot.office.send(Server.sections.add(half))
    wait(3s)

    form = tabs[2]
    form.type("Sections", "12b")
    form.click("12b Park – Lipová alej")
    form.press("escape")
    pick(form, "1", "13 14 15")
    expect form.texts(css(".verdict")) == ["There's room for the whole 2h."]
    for tab in tabs {
      expect warnings(tab) == [
        "Route 1 doesn't join up, so its dead stretches may be longer than shown. Section 13 doesn't start at Park. Is one missing, or out of order?",
      ]
      expect not tab.is_visible("Dismiss")
    }

    depot.section_ids = listed_ids(depot.office)
    depot.change_route(depot.route("1", 2_000, "11 12 12b 13 14 15 16 17 18"))
    wait(3s)
    expect tabs.all(tab => warnings(tab).is_empty())
    expect form.texts(css(".blocked"))[0].starts_with("Route 1 would have 2,090 m of dead wire")
    pick(form, "1", "12b 14 15")
    expect form.is_visible("There's room. {promise} for the whole 2h.")
  })
}

type Listed = Int where 0 <= it <= 6
type Place = Int where 0 <= it <= 7
data Renaming { section: Listed, from: Place, to: Place }

const places: [Str] = [
  "Nádraží", "Pošta", "Divadlo", "Náměstí", "Škola", "Zoo", "Lázně", "Sídliště",
]

// Network's warnings are held to a model of a bus in share/stops.tests.
fn expect_warnings_of(network: BrowserTab, tabs: [BrowserTab]) {
  names = network.texts(css(".route-card:has(.alert) .route-number"))
  reasons = network.texts(css(".route-card .alert"))
  for tab in tabs {
    said = warnings(tab)
    expect said.size == names.size and tab.texts(css("main > *"))[..said.size] == said
    for at, warning in said {
      expect warning.starts_with("Route {names[at]} ") and warning.ends_with(reasons[at])
    }

    if tab.count(css(".verdict")) > 0 { expect tab.screen().contains(promise) == names.is_empty() }
  }
}

test "whichever routes Network warns of, so do the diagram, Work and both forms" (
  renamings: List<Renaming>,
) with test_tabs {
  set_time_limit(5m)
  play(() => {
    depot = Depot()
    depot.rename_stops("E", "Škola", "Nádraží")
    _ = depot.office.send(Server.bus_routes.add(depot.route("3", 900, "ABCDE", ends: :ring)))
    _ = depot.reserve(depot.ann, "G", 10, 12)
    addresses: List<Text> = ["/network", "/reserve", "/book/1/change", "/", "/work"]
    tabs = addresses.map(address => depot.ann.open_tab(address, browser: address))
    pick(tabs[1], "1", "A")
    for change in renamings[..min(renamings.size, 3)] {
      code = "ABCDEFG"[change.section..change.section + 1]
      depot.rename_stops(code, places[change.from], places[change.to])
      wait(1s)
      expect_warnings_of(tabs[0], tabs[1..])
    }

    depot.set_stops_alike(true)
    wait(1s)
    expect tabs[0].count(css(".route-card .alert")) == 0
    expect_warnings_of(tabs[0], tabs[1..])
  })
}
