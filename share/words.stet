// How the page and the server's refusals write distances and lists.

// This is never rounded, since one meter can decide whether a request is blocked.
pub fn distance(meters: Int) -> Text { "{meters.with_commas()} m" }

expect distance(1_250) == "1,250 m"

pub fn list(items: [Text]) -> Text {
  last = items.last() else return ""
  if items.size == 1 { last } else { "{items[..items.size - 1].join(", ")} and {last}" }
}

// Gives "route 4", or "routes 4 and 7".
pub fn named(noun: Str, names: [Text]) -> Text {
  "{noun}{if names.size == 1 { "" } else { "s" }} {list(names)}"
}

expect named("route", ["4"]) == "route 4"
expect named("route", ["4", "7", "9"]) == "routes 4, 7 and 9"
