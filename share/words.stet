// How the page and the server's refusals write distances.

// This is never rounded, since one meter can decide whether a request is blocked.
pub fn distance(meters: Int) -> Text { "{meters.with_commas()} m" }

expect distance(1_250) == "1,250 m"
