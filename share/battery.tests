// The proofs cover the checks, but not whether `drive` is what a bus really does. So these tests
// send a bus round, and see whether its battery runs out.
import ./rest { suspended }

pub type SectionNumber = Int where 0 <= it <= 5
pub type FewSections = List<SectionNumber> where it.size <= 7
pub type Hundreds = Int where 0 <= it <= 25

// Section n is (n + 1) * 100 m long.
pub fn small_line(sections: [SectionNumber], hundreds: Hundreds, ends: Ends) -> Line {
  legs = sections.map(number => Leg { section_id: "{number}", meters: (number + 1) * 100 })
  Line { route: "1", battery: hundreds * 100, ends, legs }
}

pub fn ids(sections: [SectionNumber]) -> List<Text> { sections.map(number => "{number}") }

// Thirty trips flatten the largest battery here, even on the shortest section.
pub fn strands_a_bus(line: Line, dead: [Text]) -> Bool {
  var left: Int = line.battery
  for trip in 0..30 {
    if line.ends is :charge { left = line.battery }
    is_coming_back = line.ends is not :ring and trip % 2 == 1
    for leg in if is_coming_back { line.legs.reversed() } else { copy line.legs } {
      left = if dead.has(leg.section_id) { left - leg.meters } else { line.battery }
      if left < 0 { return true }
    }
  }

  false
}

test "a route can run just when no bus would be stranded" (
  first: SectionNumber,
  rest: FewSections,
  dead: FewSections,
  battery: Hundreds,
  ends: Ends,
) {
  line = small_line([first] + rest, battery, ends)
  expect can_run(line, ids(dead)) == not strands_a_bus(line, ids(dead))
}

test "a stretch may be exactly as long as the battery distance" {
  expect can_run(small_line([0, 1, 2, 3], 5, :charge), ids([1, 2]))
  expect not can_run(small_line([0, 1, 2, 3], 4, :charge), ids([1, 2]))
}

test "outages that only touch in time aren't joined" {
  line = small_line([0, 1, 2], 4, :charge)
  noon = Moment.epoch() + 12h
  morning = Outage { section_ids: ids([1]), start: noon - 4h, end: noon }
  afternoon = Outage { section_ids: ids([2]), start: noon, end: noon + 4h }
  expect is_safe_plan([line], [afternoon, morning], Moment.epoch())

  overlapping = Outage { ..morning, end: noon + 1ms }
  expect not is_safe_plan([line], [afternoon, overlapping], Moment.epoch())
  expect is_safe_plan([line], [afternoon, overlapping], noon + 1ms)
}

test "a stretch may be too long for as long as its route rests, and no longer" {
  (start, end) = (Moment.epoch() + 8h, Moment.epoch() + 12h)
  line = Line {
    ..small_line([0, 1, 2], 4, :charge),
    rests: Rests { suspensions: [suspended(start, end)] },
  }

  work = Outage { section_ids: ids([1, 2]), start, end }
  expect is_safe_plan([line], [work], Moment.epoch())
  expect not is_safe_plan([line], [Outage { ..work, start: start - 1ms }], Moment.epoch())
  expect not is_safe_plan([line], [Outage { ..work, end: end + 1ms }], Moment.epoch())
  expect not is_safe_plan([line, Line { ..line, rests: Rests {} }], [work], Moment.epoch())
}
