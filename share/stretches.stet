// Joins neighboring dead sections into stretches, to draw them and to explain a refusal. This
// measures in its own way, and is proved to agree with the rule in battery.stet.
part stretch_lemmas

import ./battery { Leg, Line, drive, is_passable }

pub data Stretch {
  positions: List<Int>,  // of its legs in the line, in the order that a bus meets them
  section_ids: List<Text>,
  meters: Int,                    // how far a bus has to go on batteries
  is_driven_twice: Bool = false,  // It reaches a terminus where buses turn back.
  is_endless: Bool = false,       // The whole route is dead, and its buses have nowhere to charge.
}

pub fn Stretch.is_too_long(self, line: Line) -> Bool { @is_endless or @meters > line.battery }

// The legs from `start` up to `end`. On a ring, `end` may be on the next time round.
data Run { start: Int, end: Int }

pub fn stretches_on(line: Line, dead: [Text]) -> List<Stretch> {
  claim every stretch in result { is_whole_stretch(line, dead, stretch) }

  // No dead leg is left out, and they come in the route's order, once each.
  claim every position, leg in line.legs {
    if dead.has(leg.section_id) {
      any stretch in result { stretch.positions.has(position) }
    }
  }

  claim every at in 1..result.size { result[at - 1].positions[0] < result[at].positions[0] }

  // A route that's drawn with no stretch too long is one that its buses can run, and vice versa.
  claim if not line.legs.is_empty() {
    is_passable(line, dead) == every stretch in result { not stretch.is_too_long(line) }
  }

  // Any dead legs that are too long by themselves are inside a stretch that's too long.
  claim every piece: Stretch {
    if is_too_long_and_dead(line, dead, piece) {
      any stretch in result { stretch.is_too_long(line) and includes(stretch, piece) }
    }
  }

  runs = whole_runs(line, dead)
  found = runs.map(run => measure(line, run))
  prove every at, stretch in found { is_stretch_of(line, runs[at], stretch) }
  prove every at, stretch in found { is_whole_stretch(line, dead, stretch) } by {
    run_is_whole(line, dead, runs[at], stretch)
  }

  prove every at, stretch in found {
    every position in 0..line.legs.size {
      if runs[at].covers(position, line.legs.size) { stretch.positions.has(position) }
    }
  } by {
    run_has_positions(line, runs[at], stretch)
  }

  prove every stretch in found {
    if stretch.is_too_long(line) { not is_passable(line, dead) }
  } by {
    too_long_strands_a_bus(line, dead, stretch)
  }

  prove every at, stretch in found { stretch.is_too_long(line) == not runs[at].fits(line) }
  proof if not line.legs.is_empty() and every run in runs { run.fits(line) } {
    short_runs_are_passable(line, dead, runs)
  }

  prove every piece: Stretch {
    if is_too_long_and_dead(line, dead, piece) {
      any stretch in found { stretch.is_too_long(line) and includes(stretch, piece) }
    }
  } by {
    at = runs.find_where(run => run.covers(piece.positions[0], line.legs.size)) else never
    piece_is_inside(line, dead, runs[at], found[at], piece)
  }

  found
}

fn whole_runs(line: Line, dead: [Text]) -> List<Run> {
  claim are_whole_runs(line, dead, result)

  var runs = dead_runs(line.legs, dead)
  if line.ends is :ring
      and runs.size > 1
      and runs[0].start == 0
      and runs[runs.size - 1].end == line.legs.size {
    first = runs.remove(0)
    runs[runs.size - 1].end += first.end
  }

  runs
}

fn dead_runs(legs: [Leg], dead: [Text]) -> List<Run> {
  claim are_runs(legs, dead, result)

  var runs = List<Run>(), start = 0
  for position, leg in legs {
    // The legs from `start` up to here are dead, and those before them are done.
    invariant 0 <= start <= position and (start == 0 or not dead.has(legs[start - 1].section_id))
    invariant every at in start..position { dead.has(legs[at].section_id) }
    invariant every run in runs { is_run(legs, dead, run) and run.end < start }

    invariant every at in 0..start {
      if dead.has(legs[at].section_id) {
        any run in runs { run.start <= at < run.end }
      }
    }

    if dead.has(leg.section_id) { continue }
    if start < position { runs.push(Run { start, end: position }) }
    start = position + 1
  }

  if start < legs.size { runs.push(Run { start, end: legs.size }) }
  runs
}

fn measure(line: Line, run: Run) -> Stretch {
  proved require run.is_on(line)
  claim is_stretch_of(line, run, result)

  (size, count) = (line.legs.size, run.end - run.start)
  positions = List.filled_by(count, at => if run.start + at < size {
    run.start + at
  } else {
    run.start + at - size
  })

  legs = positions.map(position => line.legs[position])
  prove legs == (line.legs + line.legs)[run.start..run.end]
  length = legs.sum(leg => leg.meters)
  is_driven_twice = line.ends is :turn_back and (run.start == 0 or run.end == size)
  Stretch {
    positions,
    section_ids: legs.map(leg => leg.section_id),
    meters: if is_driven_twice { 2 * length } else { length },
    is_driven_twice,
    is_endless: line.ends is not :charge and count == size,
  }
}

// ## What a stretch is

// The stretch is legs that come one after another, with their sections and their length.
pub spec fn is_measured(line: Line, stretch: Stretch) -> Bool {
  opaque

  (size, count) = (line.legs.size, stretch.positions.size)
  start = stretch.positions.first() else return false
  end = start + count
  0 <= start < size
    and end <= (if line.ends is :ring { start + size } else { size })
    and (every at, position in stretch.positions { position == wrapped(start + at, size) })
    and stretch.section_ids == (line.legs + line.legs)[start..end].map(leg => leg.section_id)
    and stretch.is_driven_twice == (line.ends is :turn_back and (start == 0 or end == size))
    and stretch.is_endless == (line.ends is not :charge and count == size)
    and stretch.meters
      == (if stretch.is_driven_twice { 2 } else { 1 })
        * (line.legs + line.legs)[start..end].sum(leg => leg.meters)
}

spec fn wrapped(position: Int, size: Int) -> Int {
  if position < 0 { position + size } else if position >= size { position - size } else { position }
}

// Its sections are all dead, and the wire on either side of it isn't.
pub spec fn is_whole_stretch(line: Line, dead: [Text], stretch: Stretch) -> Bool {
  start = stretch.positions.first() else return false
  is_measured(line, stretch)
    and (every id in stretch.section_ids { dead.has(id) })
    and (stretch.positions.size == line.legs.size
      or (not is_dead_leg(line, dead, start - 1)
        and not is_dead_leg(line, dead, start + stretch.positions.size)))
}

spec fn is_dead_leg(line: Line, dead: [Text], position: Int) -> Bool {
  at = if line.ends is :ring { wrapped(position, line.legs.size) } else { position }
  0 <= at < line.legs.size and dead.has(line.legs[at].section_id)
}

pub spec fn is_too_long_and_dead(line: Line, dead: [Text], piece: Stretch) -> Bool {
  is_measured(line, piece)
    and piece.is_too_long(line)
    and every id in piece.section_ids { dead.has(id) }
}

pub spec fn includes(stretch: Stretch, piece: Stretch) -> Bool {
  every id in piece.section_ids { stretch.section_ids.has(id) }
}
