import ./battery { FewSections, Hundreds, SectionNumber, ids, small_line, strands_a_bus }
import ./network { Ends }

// The route's sections are 100, 200, 300, 400 and 500 m long.
fn found(ends: Ends, dead: [SectionNumber]) -> List<Text> {
  stretches_on(small_line([0, 1, 2, 3, 4], 10, ends), ids(dead))
    .map(stretch => "{stretch.section_ids.join("")}: {stretch.meters}")
}

expect found(:charge, []) == []
expect found(:charge, [4, 0, 1, 3]) == ["01: 300", "34: 900"]
expect found(:turn_back, [0, 2, 4]) == ["0: 200", "2: 300", "4: 1000"]
expect found(:ring, [0, 2, 4]) == ["2: 300", "40: 600"]
expect found(:ring, [0, 3]) == ["0: 100", "3: 400"]

test "some stretch is too long just when a bus would be stranded" (
  first: SectionNumber,
  rest: FewSections,
  dead: FewSections,
  battery: Hundreds,
  ends: Ends,
) {
  line = small_line([first] + rest, battery, ends)
  expect stretches_on(line, ids(dead)).any(it => it.is_too_long(line))
    == strands_a_bus(line, ids(dead))
}
