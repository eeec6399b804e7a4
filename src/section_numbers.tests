// Section numbers along a route, as a real browser lays them out.
import test_tabs { BoundingBox, BrowserTab, css }
import server/scenarios
import ../share/network { RouteDetails, SectionDetails }
import ./depot { Depot, listed_ids }
import ./main { play }
import ./bus_routes
import ./sections

with scenarios

const number = "[aria-label='Route 9'] .wire > b"

fn section(code: Str, position: Int, meters: Int) -> SectionDetails {
  SectionDetails { code, from: "Stop {position}", to: "Stop {position + 1}", meters }
}

// Adds route 9 to the sample network.
fn with_route(listed: [SectionDetails]) -> Depot {
  var depot = Depot.with_sample()
  section_ids = listed.map(details => depot.office.send(Server.sections.add(details)))
  _ = depot.office.send(Server.bus_routes.add(RouteDetails {
    name: "9",
    battery: 2_000,
    ends: :charge,
    section_ids,
  }))

  depot.section_ids = listed_ids(depot.office)
  depot
}

fn is_within(inner: BoundingBox, outer: BoundingBox) -> Bool {
  outer.x <= inner.x
    and inner.x + inner.width <= outer.x + outer.width + 0.1
    and outer.y <= inner.y
    and inner.y + inner.height <= outer.y + outer.height
}

// Each number is on one line, inside its own wire or button, and apart from the one before.
fn expect_readable(tab: BrowserTab, codes: [Text]) {
  expect tab.texts(css(number)) == codes
  numbers = tab.bounding_boxes(css(number))
  for at in 1..numbers.size {
    expect numbers[at].x >= numbers[at - 1].x + numbers[at - 1].width + 4.0
  }

  for at, wire in tab.bounding_boxes(css("[aria-label='Route 9'] .wire")) {
    expect is_within(numbers[at], wire) and numbers[at].height < 24.0
  }

  expect not tab.overflows_horizontally(css("html, .wire, .wire > b"))
}

fn expect_either_end_picks(form: BrowserTab, code: Str) {
  target = css(number, text: code)
  size = form.bounding_box(target)
  for x in [1.0, size.width - 1.0] {
    form.point_at(target, x, size.height / 2.0)
    form.click(target)
    expect form.texts(css(".leg.picked .wire")) == [code]
    form.click(target)
  }
}

test "long section numbers can be read and pressed, on a phone too" with test_tabs {
  set_time_limit(5m)
  (sixth, meters) = each(("TÚ-105a", 600), ("WWWWWWWW", 1))
  play(() => {
    var listed = List.filled_by(25, at => section("TÚ-{100 + at}a", at, 600))
    listed[5] = section(sixth, 5, meters)
    depot = with_route(listed)
    depot.switch_off(depot.ann, depot.reserve(depot.ann, "TÚ-100a TÚ-101a", 10, 14))
    for address in ["/", "/reserve"] {
      tab = depot.ann.open_tab(address)
      for width in [390, 320, 1_280] {
        tab.resize(width, 800)
        expect_readable(tab, listed.map(it => Text(it.code)))
        if address == "/reserve" { expect_either_end_picks(tab, sixth) }
      }
    }
  })
}
