// How scenes read and press the routes that the diagram and the request forms draw.
import test_tabs { BrowserTab, css }

// The numbers of a route's sections that are drawn as "off", "reserved", "held-up" or "picked".
pub fn legs(tab: BrowserTab, route: Str, standing: Str) -> Text {
  tab.texts(css("[aria-label='Route {route}'] .leg.{standing} .wire")).join("")
}

// What's written under each of a route's dead stretches.
pub fn gaps(tab: BrowserTab, route: Str) -> List<Text> {
  tab.texts(css("[aria-label='Route {route}'] .brace small"))
}

// What the diagram says of a route that isn't running.
pub fn service(tab: BrowserTab, route: Str) -> List<Text> {
  tab.texts(css("[aria-label='Route {route}'] :is(.service.held, .service > span > span)"))
}

// Presses each of these sections on a form, as in "13 14". A second press takes one off again.
pub fn pick(tab: BrowserTab, route: Str, codes: Str) {
  for code in codes.words() {
    tab.click(css("[aria-label='Route {route}'] [aria-label='Section {code}']"))
  }
}
