import ./network { SectionDetails }

// Each word is a section, and its two letters are its ends.
fn walk(route: Str) -> List<Pass> {
  passes(route.words().list().map(word => Section {
    id: word,
    details: SectionDetails { code: word, from: word[..1], to: word[1..], meters: 1 },
  }))
}

test "sections are turned to face the way that the bus drives" {
  walked = walk("ba bc dc dc")
  expect walked.map(pass => "{pass.from}{pass.to}") == ["ab", "bc", "cd", "dc"]
  expect break_in(walked, :charge) is none
}

test "a section that's left out is noticed" {
  expect break_in(walk("ab cd de"), :charge)
    == "Section cd doesn't start at b. Is one missing, or out of order?"
}

type Count = Int where 3 <= it <= 8

// Each section of a real street is listed either way round.
test "a whole route gets no warning, and one that lacks a section does" (
  count: Count,
  ends: Ends,
  flips: u8,
) {
  stop_count = if ends is :ring { count } else { count + 1 }
  street = List.filled_by(count, at => {
    (here, next) = (Char(u8('a' + at)), Char(u8('a' + (at + 1) % stop_count)))
    if (flips >> at) & 1 == 1 { "{next}{here}" } else { "{here}{next}" }
  })

  expect break_in(walk(street.join(" ")), ends) is none

  // A route with two ends that lacks its first or last section is just a shorter route.
  margin = if ends is :ring { 0 } else { 1 }
  for lacking in margin..count - margin {
    listed = street[..lacking] + street[lacking + 1..]
    expect break_in(walk(listed.join(" ")), ends) is not none
  }
}

test "a route that starts out and back is tried both ways round" {
  walked = walk(each("ab ab bc", "ba ba bc", "ab ba cb"))
  expect walked.map(pass => "{pass.from}{pass.to}") == ["ba", "ab", "bc"]
  expect break_in(walked, :charge) is none
}

test "if neither way round joins up, the warning is about the one that gets further" {
  expect break_in(walk("ab ab bc de"), :charge)
    == "Section de doesn't start at c. Is one missing, or out of order?"
}

type Corner = a | b | c
type Streets = List<(Corner, Corner)> where it.size <= 5

test "a route gets no warning just when a bus could drive it from some stop" (
  streets: Streets,
  ends: Ends,
) {
  can_drive = Corner.all.any(start => {
    var stop = start
    for (from, to) in streets {
      if stop != from and stop != to { return false }
      stop = if stop == from { to } else { from }
    }

    ends is not :ring or stop == start
  })

  walked = walk(streets.map(((from, to)) => "{from.name}{to.name}").join(" "))
  expect (break_in(walked, ends) is none) == can_drive
}
