import ../../share/network { SectionDetails }

// Each word is a section, and its two letters are its ends.
fn walk(route: Str) -> List<Pass> {
  passes(route.words().list().map(word => Section {
    id: word,
    details: SectionDetails { code: word, from: word[..1], to: word[1..], meters: 1 },
  }))
}

test "sections are turned to face the way that the bus drives" {
  walked = walk("ba bc dc dc")
  expect walked.map(pass => "{pass.from}{pass.to}") == ["ab", "bc", "cd", "dc"]
  expect break_in(walked) is none
}

test "a section that's left out is noticed" {
  expect break_in(walk("ab cd de"))
    == "Section cd doesn't start at b. Is one missing, or out of order?"
}
