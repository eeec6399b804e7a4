import ./battery { FewSections, Hundreds, SectionNumber, ids, is_safe_plan, small_line }
import ./network { Ends }
import ./rest { Rests, suspended }
import ./times { hour }

type Hour = Int where 0 <= it <= 6

data Job { first: SectionNumber, second: SectionNumber, start: Hour, more_hours: Hour }

fn outage(sections: [SectionNumber], start: Int, end: Int) -> Outage {
  Outage { section_ids: ids(sections), start: hour(start), end: hour(end) }
}

// The sections are 100 to 600 m long, and the buses can go 1,000 m.
const six_sections = [small_line([0, 1, 2, 3, 4, 5], 10, :charge)]

// Each pair is a suspension's first hour and its end.
fn resting(hours: [(Int, Int)]) -> List<Line> {
  suspensions = hours.map(((start, end)) => suspended(hour(start), hour(end)))
  [Line { ..six_sections[0], rests: Rests { suspensions } }]
}

fn found(others: [Outage], wanted: Outage, rests: [(Int, Int)] = []) -> List<Text> {
  booked = List.filled_by(others.size, at => BookedOutage { number: at + 1, outage: others[at] })
  blocks_for(resting(rests), booked, wanted).map(block => {
    numbers = block.numbers.map(number => " #{number}").join("")
    "{block.stretch.meters} m at {(block.at - hour(0)).ms() / 1h.ms()}{numbers}"
  })
}

test "a request that bridges two bookings names both, but not one that only shares its section" {
  others = [outage([2], 0, 9), outage([3], 0, 9), outage([4], 5, 9), outage([0], 0, 9)]
  expect found(others, outage([3], 2, 8)) == ["1200 m at 5 #1 #3"]
}

test "each booking that blocks at a different time is named" {
  others = [outage([5], 6, 8), outage([2, 3], 1, 3)]
  expect found(others, outage([4], 2, 9)) == ["1200 m at 2 #2", "1100 m at 6 #1"]
}

test "a request that's too long by itself blames nobody" {
  expect found([outage([3], 0, 9)], outage([4, 5], 2, 4)) == ["1100 m at 2"]
}

test "a stretch that's too long elsewhere on the route doesn't block" {
  expect found([outage([4], 0, 9), outage([5], 0, 9)], outage([0], 2, 4)).is_empty()
}

test "a request is blocked from the first time that its route is due" {
  expect found([], outage([4, 5], 2, 6), rests: [(2, 4), (4, 6)]).is_empty()
  expect found([], outage([4, 5], 2, 6), rests: [(3, 6)]) == ["1100 m at 2"]
  expect found([], outage([4, 5], 2, 6), rests: [(0, 3), (4, 9)]) == ["1100 m at 3"]
}

test "a booking that's gone by the end of a rest isn't named, and nor is one after the request" {
  others = [outage([5], 1, 4), outage([5], 2, 5), outage([4, 5], 0, 9)]
  expect found(others[..2], outage([4], 1, 6), rests: [(1, 4)]) == ["1100 m at 4 #2"]
  expect found(others, outage([4], 1, 3), rests: [(0, 4)]).is_empty()
}

test "the next free start skips a gap that's too short" {
  others = [
    BookedOutage { number: 1, outage: outage([5], 0, 3) },
    BookedOutage { number: 2, outage: outage([5], 4, 6) },
  ]
  expect next_free_start(six_sections, others, outage([4], 1, 2), hour(99)) == hour(3)
  expect next_free_start(six_sections, others, outage([4], 1, 3), hour(99)) == hour(6)
  expect next_free_start(six_sections, others, outage([4], 1, 3), hour(5)) is none
}

test "the next free start may be when a rest begins" {
  lines = resting([(3, 4), (8, 9), (6, 8)])
  expect next_free_start(lines, [], outage([4, 5], 1, 2), hour(99)) == hour(3)
  expect next_free_start(lines, [], outage([4, 5], 1, 4), hour(99)) == hour(6)
  expect next_free_start(lines, [], outage([4, 5], 1, 5), hour(99)) is none
}

test "only the rests that a request needs are named, each once" {
  line = resting([(1, 3), (4, 5), (6, 7), (7, 9)])[0]
  others = [outage([5], 1, 2), outage([5], 2, 3), outage([5], 6, 8)].map(it => BookedOutage {
    number: 1,
    outage: it,
  })

  expect ends_of_needed_rests(line, others, outage([4], 0, 12)) == [hour(3), hour(9)]
  expect ends_of_needed_rests(line, others, outage([0], 0, 12)).is_empty()
  expect ends_of_needed_rests(line, others, outage([4, 5], 1, 4)).is_empty()
}

test "a request is blocked just when the proved check would refuse it" (
  jobs: List<Job>,
  other_route: FewSections,
  battery: Hundreds,
  ends: Ends,
  pauses: List<(Hour, Hour)>,
) {
  rests = resting(pauses.map(((start, more_hours)) => (start, start + more_hours + 1)))[0].rests
  lines = [
    Line { ..small_line([0, 1, 2, 3, 4, 5], battery, ends), rests },
    small_line(other_route, 12, :charge),
  ]
  var accepted = List<BookedOutage>()
  for number, job in jobs {
    wanted = outage([job.first, job.second], job.start, job.start + job.more_hours + 1)
    is_safe = is_safe_plan(lines, accepted.map(it => it.outage) + [wanted], hour(0))
    expect blocks_for(lines, accepted, wanted).is_empty() == is_safe
    if is_safe { accepted.push(BookedOutage { number, outage: wanted }) }
  }
}
