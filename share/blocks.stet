// Finds what stands in a request's way: the route, the stretch, and the other bookings in it.
import ./battery { Line, Outage, dead_at }
import ./stretches { Stretch, stretches_on }

// The wire that a booking takes, and when.
pub data Hold { number: Int, outage: Outage }

pub data Block {
  route: Text,
  battery: Int,
  stretch: Stretch,
  at: Moment,          // when the stretch would first be too long
  numbers: List<Int>,  // the other bookings that make it so
}

// Only a stretch that `wanted` is part of can block it, so a late crew across town doesn't.
pub fn blocks_for(lines: [Line], others: [Hold], wanted: Outage) -> List<Block> {
  meanwhile = others.filter(it => it.outage.start < wanted.end and wanted.start < it.outage.end)
  lines.filter(line => runs_through(line, wanted)).flat_map(line => {
    alone = line_blocks(line, [], wanted)
    if alone.is_empty() { line_blocks(line, meanwhile, wanted) } else { alone }
  })
}

fn runs_through(line: Line, outage: Outage) -> Bool {
  line.legs.any(leg => outage.section_ids.has(leg.section_id))
}

fn line_blocks(line: Line, others: [Hold], wanted: Outage) -> List<Block> {
  nearby = others.filter(other => runs_through(line, other.outage))
  outages = nearby.map(other => other.outage) + [wanted]
  var found = List<Block>()
  for at in outages.map(outage => max(outage.start, wanted.start)).sorted() {
    for stretch in stretches_on(line, dead_at(outages, at)) {
      if not stretch.is_too_long(line) { continue }
      if not stretch.section_ids.any(id => wanted.section_ids.has(id)) { continue }

      // A crew that only shares the wanted sections adds nothing to the stretch.
      added = stretch.section_ids.filter(id => not wanted.section_ids.has(id))
      numbers = holders(nearby, added, at)
      if not found.any(earlier => numbers.all(number => earlier.numbers.has(number))) {
        found.push(Block { route: line.route, battery: line.battery, stretch, at, numbers })
      }
    }
  }

  found
}

fn holders(holds: [Hold], section_ids: [Text], at: Moment) -> List<Int> {
  holds
    .filter(hold => hold.outage.start <= at < hold.outage.end)
    .filter(hold => hold.outage.section_ids.any(id => section_ids.has(id)))
    .map(hold => hold.number)
    .sorted()
}

// The first start after `wanted`'s at which the same work would fit. Room is only made when
// another hold ends, so those are the times to try.
pub fn next_free_start(lines: [Line], others: [Hold], wanted: Outage, horizon: Moment) -> Moment? {
  length = wanted.end - wanted.start
  ends = others.map(other => other.outage.end).filter(end => wanted.start < end <= horizon)
  ends.sorted().first_where(start => {
    blocks_for(lines, others, Outage {
      section_ids: copy wanted.section_ids,
      start,
      end: start + length,
    }).is_empty()
  })
}
