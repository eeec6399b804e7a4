// Section numbers along a route, as a real browser lays them out.
import random
import test_tabs { BoundingBox, BrowserTab, css }
import server/scenarios
import ../share/network { RouteDetails, SectionDetails }
import ./depot { Depot, listed_ids }
import ./main { play }
import ./bus_routes
import ./sections

with scenarios

const number = "[aria-label='Route 9'] .wire > b"

fn section(code: Str, position: Int, meters: Int) -> SectionDetails {
  SectionDetails { code, from: "Stop {position}", to: "Stop {position + 1}", meters }
}

// Adds route 9 to the sample network.
fn with_route(listed: [SectionDetails]) -> Depot {
  var depot = Depot.with_sample()
  section_ids = listed.map(details => depot.office.send(Server.sections.add(details)))
  _ = depot.office.send(Server.bus_routes.add(RouteDetails {
    name: "9",
    battery: 2_000,
    ends: :charge,
    section_ids,
  }))

  depot.section_ids = listed_ids(depot.office)
  depot
}

fn is_within(inner: BoundingBox, outer: BoundingBox) -> Bool {
  outer.x <= inner.x
    and inner.x + inner.width <= outer.x + outer.width + 0.1
    and outer.y <= inner.y
    and inner.y + inner.height <= outer.y + outer.height
}

// Each number is on one line, inside its own wire or button, and apart from the one before.
fn expect_readable(tab: BrowserTab, codes: [Text]) {
  expect tab.texts(css(number)) == codes
  numbers = tab.bounding_boxes(css(number))
  for at in 1..numbers.size {
    expect numbers[at].x >= numbers[at - 1].x + numbers[at - 1].width + 4.0
  }

  for at, wire in tab.bounding_boxes(css("[aria-label='Route 9'] .wire")) {
    expect is_within(numbers[at], wire) and numbers[at].height < 24.0

    // It mustn't hide whether the wire is off.
    is_above_wire = numbers[at].y + numbers[at].height < wire.y + wire.height / 2.0
    expect is_above_wire or numbers[at].x + numbers[at].width + 6.0 <= wire.x + wire.width
  }

  expect not tab.overflows_horizontally(css("html, .wire, .wire > b"))
}

fn expect_either_end_picks(form: BrowserTab, code: Str) {
  target = css(number, text: code)
  size = form.bounding_box(target)
  for x in [1.0, size.width - 1.0] {
    form.point_at(target, x, size.height / 2.0)
    form.click(target)
    expect form.texts(css(".leg.picked .wire")) == [code]
    form.click(target)
  }
}

test "long section numbers can be read and pressed, on a phone too" with test_tabs {
  set_time_limit(5m)
  (sixth, meters) = each(("TÚ-105a", 600), ("WWWWWWWW", 1))
  play(() => {
    var listed = List.filled_by(25, at => section("TÚ-{100 + at}a", at, 600))
    listed[5] = section(sixth, 5, meters)
    depot = with_route(listed)
    depot.switch_off(depot.ann, depot.reserve(depot.ann, "TÚ-100a TÚ-101a", 10, 14))
    for address in ["/", "/reserve"] {
      tab = depot.ann.open_tab(address)
      for width in [390, 320, 1_280] {
        tab.resize(width, 800)
        expect_readable(tab, listed.map(it => Text(it.code)))
        if address == "/reserve" { expect_either_end_picks(tab, sixth) }
      }
    }
  })
}

// Narrow and wide ones, and those at which a browser would break a line.
const characters: [Str] = ["1", "i", "W", "Ú", "Ж", "東", "🚎", "-", "/", "W W"]

fn any_code(edit dice: random.Rng) -> Text {
  size = [1, 3, 5, 8, 8][dice.below(5)]
  var code = ""
  while code.char_count() < size {
    longer = code + characters[dice.below(characters.size)]
    if longer.char_count() <= 8 { code = longer }
  }

  code
}

test "any number that's allowed is whole and over its own section, however short that is"
    with test_tabs {
  set_time_limit(5m)
  count = each(2, 7, 30)
  var dice = random.new(count), codes = Set<Text>()
  _ = codes.add("WWWWWWWW")
  while codes.size < count {
    code = any_code(edit dice)
    if code.to_int() is none { _ = codes.add(code) }  // The sample has the plain numbers.
  }

  var listed = List<SectionDetails>()
  for code in codes {
    meters = if listed.is_empty() { 1 } else { [1, 600, 1_000_000][dice.below(3)] }
    listed.push(section(code, listed.size, meters))
  }

  play(() => {
    depot = with_route(listed)
    depot.switch_off(depot.ann, depot.reserve(depot.ann, "WWWWWWWW", 10, 12))
    _ = depot.reserve(depot.ann, "WWWWWWWW", 12, 14)
    for address in ["/", "/reserve", "/book/2/change"] {
      tab = depot.ann.open_tab(address)

      // The style sheets change the layout at 640 and 960.
      for width in [320, 390, 640, 641, 960, 961, 1_280] {
        tab.resize(width, 800)
        expect_readable(tab, codes.keys())
      }
    }
  })
}
