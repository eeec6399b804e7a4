// Finds what stands in a request's way: the route, the stretch, and the other bookings in it.
import ./battery { Line, Outage, Peak, is_passable, peaks_of, runs_through }
import ./day_limit { exceeds_day_limit }
import ./hours { typable_end, typable_start }
import ./rest { Rests }
import ./stretches { Stretch, is_measured, stretches_on }

// The wire that a booking takes, and when.
pub data BookedOutage { number: Int, outage: Outage }

pub data Block {
  route: Text,
  battery: Int,
  stretch: Stretch,
  at: Moment,          // when the stretch would first be too long while the route is due
  numbers: List<Int>,  // the other bookings that make it so
}

// Only a stretch that `wanted` is part of can block it, so a late crew across town doesn't.
pub fn blocks_for(lines: [Line], others: [BookedOutage], wanted: Outage) -> List<Block> {
  // Every block is real, and names its route and exactly the other bookings in it.
  claim if wanted.start < wanted.end {
    every block in result {
      any line in lines { is_block(line, others, wanted, block) }
    }
  }

  // Every route on which the request would be part of a stretch that's too long is named.
  claim every line in lines {
    if is_blocked(line, others, wanted) {
      any block in result { block.route == line.route }
    }
  }

  meanwhile = others.filter(it => it.outage.start < wanted.end and wanted.start < it.outage.end)

  var found = List<Block>()
  for done, line in lines {
    invariant every earlier in lines[..done] {
      if is_blocked(earlier, meanwhile, wanted) {
        any block in found { block.route == earlier.route }
      }
    }

    found.append(route_blocks(line, meanwhile, wanted))
  }

  found
}

fn route_blocks(line: Line, others: [BookedOutage], wanted: Outage) -> List<Block> {
  proved require every other in others { other.outage.start < wanted.end }
  claim if wanted.start < wanted.end {
    every block in result { is_block(line, others, wanted, block) }
  }

  claim if is_blocked(line, others, wanted) { not result.is_empty() }

  if not runs_through(line, wanted.section_ids) { return [] }
  alone = line_blocks(line, [], wanted)
  if not alone.is_empty() { return alone }
  line_blocks(line, others.filter(other => runs_through(line, other.outage.section_ids)), wanted)
}

fn line_blocks(line: Line, others: [BookedOutage], wanted: Outage) -> List<Block> {
  proved require every other in others { other.outage.start < wanted.end }
  claim if wanted.start < wanted.end {
    every block in result { is_block(line, others, wanted, block) }
  }

  claim if is_blocked(line, others, wanted) { not result.is_empty() }

  outages = others.map(other => other.outage) + [wanted]
  peaks = peaks_of(outages, wanted.start, rests: line.rests).filter(peak => peak.at < wanted.end)
  var found = List<Block>()
  for done, peak in peaks {
    invariant if found.is_empty() {
      every earlier in peaks[..done] { not is_blocked_at(line, others, wanted, earlier.at) }
    }

    found.append(blocks_at(line, others, wanted, peak))
  }

  prove every at: Moment {
    if is_blocked_at(line, others, wanted, at) { not found.is_empty() }
  } by {
    peak = peaks.first_where(it => battery.only_ends_between(outages, it.at, at)) else never
    blocked_since_last_peak(line, others, wanted, peak.at, at)
  }

  found
}

fn blocks_at(line: Line, others: [BookedOutage], wanted: Outage, peak: Peak) -> List<Block> {
  proved require battery.is_true_to(others.map(other => other.outage) + [wanted], peak)
  claim if wanted.start <= peak.at < wanted.end and line.rests.is_due(peak.at) {
    every block in result { is_block(line, others, wanted, block) }
  }

  claim if is_blocked_at(line, others, wanted, peak.at) { not result.is_empty() }

  Peak { at, dead } = peak

  too_long = stretches_on(line, dead).filter(stretch => {
    stretch.is_too_long(line) and stretch.section_ids.any(id => wanted.section_ids.has(id))
  })

  prove every piece: Stretch {
    if strands(line, others, wanted, at, piece) { not too_long.is_empty() }
  } by {
    prove stretches.is_too_long_and_dead(line, dead, piece)
  }

  too_long.map(stretch => Block {
    route: line.route,
    battery: line.battery,
    stretch,
    at,
    numbers: culprits(others, wanted, stretch, at),
  })
}

// A crew that only shares the wanted sections adds nothing to the stretch.
fn culprits(others: [BookedOutage], wanted: Outage, stretch: Stretch, at: Moment) -> List<Int> {
  claim are_culprits(result, others, wanted, stretch, at)

  numbers_on(others, stretch.section_ids.filter(id => not wanted.section_ids.has(id)), at)
}

// The bookings that have any of these sections at that moment.
fn numbers_on(bookings: [BookedOutage], section_ids: [Text], at: Moment) -> List<Int> {
  claim every number: Int {
    result.has(number) == any booked in bookings {
      booked.number == number and any id in section_ids { booked.has(id, at) }
    }
  }

  var numbers = List<Int>()
  for booked in bookings {
    outage = booked.outage
    if outage.start <= at < outage.end and outage.section_ids.any(id => section_ids.has(id)) {
      numbers.push(booked.number)
    }
  }

  numbers.sorted()
}

// A booking that's in a route's way at several hours is only named at the first, and a block that
// has nobody new to name is left out.
pub fn without_repeats(blocks: [Block]) -> List<Block> {
  // No route or booking goes unnamed.
  claim every block in blocks {
    any kept in result { kept.route == block.route }
  }

  claim every block in blocks {
    every number in block.numbers {
      any kept in result { kept.route == block.route and kept.numbers.has(number) }
    }
  }

  // Nothing is made up, and a block never loses all of its bookings, which would blame the request.
  claim every kept in result {
    any block in blocks { is_cut_from(kept, block) }
  }

  var found = List<Block>(), named = Set<(Text, Int)>()
  for block in blocks {
    invariant every route: Text {
      every number: Int {
        if named.has((route, number)) {
          any kept in found { kept.route == route and kept.numbers.has(number) }
        }
      }
    }

    numbers = block.numbers.filter(number => not named.has((block.route, number)))
    if numbers.is_empty() and not block.numbers.is_empty() { continue }
    for number in numbers { named.add((block.route, number)) }
    found.push(Block { ..block, numbers })
  }

  found
}

spec fn is_cut_from(kept: Block, block: Block) -> Bool {
  kept == Block { ..block, numbers: kept.numbers }
    and kept.numbers.is_empty() == block.numbers.is_empty()
    and every number in kept.numbers { block.numbers.has(number) }
}

// The first stretch from `now` on that's too long for a route that's due.
pub fn first_misfit(lines: [Line], bookings: [BookedOutage], now: Moment) -> Block? {
  lines.filter_map(line => line_misfit(line, bookings, now)).min_by(block => block.at)
}

fn line_misfit(line: Line, bookings: [BookedOutage], now: Moment) -> Block? {
  outages = bookings.filter(it => runs_through(line, it.outage.section_ids)).map(it => it.outage)
  for peak in peaks_of(outages, now, rests: line.rests) {
    if misfits_at(line, bookings, peak).first() is some(block) { return block }
  }

  none
}

// Each stretch that's too long then, with every booking that's in it.
pub fn misfits_at(line: Line, bookings: [BookedOutage], peak: Peak) -> List<Block> {
  claim every block in result { block.route == line.route and block.at == peak.at }
  claim if not result.is_empty() { not is_passable(line, peak.dead) }
  claim if result.is_empty() and not line.legs.is_empty() { is_passable(line, peak.dead) }

  stretches_on(line, peak.dead).filter(it => it.is_too_long(line)).map(stretch => Block {
    route: line.route,
    battery: line.battery,
    stretch,
    at: peak.at,
    numbers: numbers_on(bookings, stretch.section_ids, peak.at),
  })
}

// The first start after `wanted`'s at which the same work would fit. Room is only made when
// another booking ends or a rest begins, so those are the times to try. Moved hours may take in one
// day too many.
pub fn next_free_start(
  lines: [Line],
  others: [BookedOutage],
  wanted: Outage,
  horizon: Moment,
) -> Moment? {
  length = wanted.end - wanted.start
  ends = others.map(other => other.outage.end).filter(end => wanted.start < end <= horizon)
  rests = lines
    .filter(line => runs_through(line, wanted.section_ids))
    .flat_map(line => line.rests.starts_between(wanted.start, horizon))
  Set.of((ends + rests).map(typable_start)).keys().sorted().first_where(start => {
    moved = Outage { section_ids: copy wanted.section_ids, start, end: typable_end(start + length) }
    not exceeds_day_limit(start, moved.end) and blocks_for(lines, others, moved).is_empty()
  })
}

// If `wanted` only fits because the route rests, these are the times at which those rests end.
pub fn ends_of_needed_rests(line: Line, others: [BookedOutage], wanted: Outage) -> List<Moment> {
  if not blocks_for([line], others, wanted).is_empty() { return [] }
  var ends = List<Moment>()
  for block in blocks_for([Line { ..line, rests: Rests {} }], others, wanted) {
    if ends.all(end => end <= block.at) { ends.push(line.rests.due_from(block.at)) }
  }

  ends
}

// ## What blocks a request

spec fn BookedOutage.has(self, section_id: Text, at: Moment) -> Bool {
  @outage.start <= at < @outage.end and @outage.section_ids.has(section_id)
}

// At that moment in the request's hours, the route is due, and the request would be part of this
// stretch, which is too long.
pub spec fn strands(
  line: Line,
  others: [BookedOutage],
  wanted: Outage,
  at: Moment,
  stretch: Stretch,
) -> Bool {
  wanted.start <= at < wanted.end
    and line.rests.is_due(at)
    and is_measured(line, stretch)
    and stretch.is_too_long(line)
    and (any id in stretch.section_ids { wanted.section_ids.has(id) })
    and every id in stretch.section_ids {
      wanted.section_ids.has(id) or any other in others { other.has(id, at) }
    }
}

pub spec fn is_blocked_at(line: Line, others: [BookedOutage], wanted: Outage, at: Moment) -> Bool {
  any stretch: Stretch { strands(line, others, wanted, at, stretch) }
}

pub spec fn is_blocked(line: Line, others: [BookedOutage], wanted: Outage) -> Bool {
  any at: Moment { is_blocked_at(line, others, wanted, at) }
}

pub spec fn is_block(line: Line, others: [BookedOutage], wanted: Outage, block: Block) -> Bool {
  block.route == line.route
    and block.battery == line.battery
    and strands(line, others, wanted, block.at, block.stretch)
    and are_culprits(block.numbers, others, wanted, block.stretch, block.at)
}

// These are the bookings that add a section to the stretch, and no others.
spec fn are_culprits(
  numbers: [Int],
  others: [BookedOutage],
  wanted: Outage,
  stretch: Stretch,
  at: Moment,
) -> Bool {
  every number: Int {
    numbers.has(number) == any other in others {
      other.number == number
        and any id in stretch.section_ids { not wanted.section_ids.has(id) and other.has(id, at) }
    }
  }
}

// ## Lemmas

// Where a route could run without the request, it's blocked exactly when the battery rule would
// fail with it. So a request is refused only when it has to be, and always with a reason.
pub proof fn blocks_agree_with_the_rule(
  line: Line,
  others: [BookedOutage],
  wanted: Outage,
  at: Moment,
  taken: [Text],
) {
  require every id: Text {
    taken.has(id) == any other in others { other.has(id, at) }
  }

  require wanted.start <= at < wanted.end and is_passable(line, taken)
  claim every dead: List<Text> {
    if (every id: Text {
      dead.has(id) == (taken.has(id) or wanted.section_ids.has(id))
    }) and stretches_on(line, dead) returns _ {
      is_blocked_at(line, others, wanted, at)
        == (line.rests.is_due(at) and not is_passable(line, dead))
    }
  } by {
    prove every stretch: Stretch {
      if strands(line, others, wanted, at, stretch) { not is_passable(line, dead) }
    } by {
      stretches.too_long_strands_a_bus(line, dead, stretch)
    }
  }
}

proof fn blocked_since_last_peak(
  line: Line,
  others: [BookedOutage],
  wanted: Outage,
  start: Moment,
  at: Moment,
) {
  require wanted.start <= start <= at
    and line.rests.is_due(start)
    and every other in others { not (start < other.outage.start <= at) }
  claim if is_blocked_at(line, others, wanted, at) { is_blocked_at(line, others, wanted, start) }
}
