// Why the stretches in stretches.stet agree with the rule in battery.stet.
part of stretches

spec fn meters_of(legs: [Leg]) -> Int { legs.sum(leg => leg.meters) }

spec fn are_dead(legs: [Leg], dead: [Text], start: Int, end: Int) -> Bool {
  0 <= start <= end <= legs.size and every at in start..end { dead.has(legs[at].section_id) }
}

// ## Runs from one terminus to the other

spec fn is_run(legs: [Leg], dead: [Text], run: Run) -> Bool {
  run.start < run.end
    and are_dead(legs, dead, run.start, run.end)
    and (run.start == 0 or not dead.has(legs[run.start - 1].section_id))
    and (run.end == legs.size or not dead.has(legs[run.end].section_id))
}

spec fn are_runs(legs: [Leg], dead: [Text], runs: [Run]) -> Bool {
  (every run in runs { is_run(legs, dead, run) })
    and (every later in 0..runs.size {
      every at in 0..later { runs[at].end < runs[later].start }
    })
    and every at, leg in legs {
      if dead.has(leg.section_id) {
        any run in runs { run.start <= at < run.end }
      }
    }
}

// ## Runs that may go on round a ring

spec fn Run.is_on(self, line: Line) -> Bool {
  0 <= @start < line.legs.size
    and @start < @end <= (if line.ends is :ring { @start + line.legs.size } else { line.legs.size })
}

spec fn Run.covers(self, position: Int, size: Int) -> Bool {
  @start <= position < @end or position + size < @end
}

spec fn Run.is_whole(self, line: Line, dead: [Text]) -> Bool {
  size = line.legs.size
  @is_on(line)
    and (every at, leg in line.legs {
      if @covers(at, size) { dead.has(leg.section_id) }
    })
    and (@end - @start == size
      or (not is_dead_leg(line, dead, @start - 1) and not is_dead_leg(line, dead, @end)))
}

spec fn are_whole_runs(line: Line, dead: [Text], runs: [Run]) -> Bool {
  (every run in runs { run.is_whole(line, dead) })
    and (every later in 0..runs.size {
      every at in 0..later { runs[at].start < runs[later].start }
    })
    and every at, leg in line.legs {
      if dead.has(leg.section_id) {
        any run in runs { run.covers(at, line.legs.size) }
      }
    }
}

spec fn Run.fits(self, line: Line) -> Bool {
  size = line.legs.size
  @is_on(line)
    and (line.ends is :charge or @end - @start < size)
    and times_driven(line, @start, @end) * meters_of((line.legs + line.legs)[@start..@end])
      <= line.battery
}

spec fn is_stretch_of(line: Line, run: Run, stretch: Stretch) -> Bool {
  is_measured(line, stretch)
    and stretch.positions.first() == run.start
    and stretch.positions.size == run.end - run.start
}

proof fn run_is_whole(line: Line, dead: [Text], run: Run, stretch: Stretch) {
  require run.is_whole(line, dead) and is_stretch_of(line, run, stretch)
  claim is_whole_stretch(line, dead, stretch)
}

proof fn run_has_positions(line: Line, run: Run, stretch: Stretch) {
  require is_stretch_of(line, run, stretch)
  claim every position in 0..line.legs.size {
    if run.covers(position, line.legs.size) { stretch.positions.has(position) }
  }

  prove every position in 0..line.legs.size {
    if run.covers(position, line.legs.size) {
      stretch.positions[wrapped(position - run.start, line.legs.size)] == position
    }
  }
}

// ## A stretch that's too long breaks the rule

// This holds whatever else is dead, so long as the stretch's own sections are.
pub proof fn too_long_strands_a_bus(line: Line, dead: [Text], stretch: Stretch) {
  require is_measured(line, stretch) and every id in stretch.section_ids { dead.has(id) }
  claim if stretch.is_too_long(line) { not is_passable(line, dead) }

  (legs, size) = (line.legs, line.legs.size)
  start = stretch.positions[0]
  end = start + stretch.positions.size
  driven = drive(legs, line.ends)

  prove are_dead(legs + legs, dead, start, end)
  if stretch.is_driven_twice and not stretch.is_endless {
    // The bus meets it on both sides of a turn.
    own = legs[start..end]
    (first, last) = if start == 0 {
      (2 * size - end, 2 * size + end)
    } else {
      (start, 2 * size - start)
    }

    prove driven[first..last]
      == if start == 0 { own.reversed() + own } else { own + own.reversed() }
    prove are_dead(driven, dead, first, last)
  }
}

// ## If no stretch is too long, the rule holds

proof fn short_runs_are_passable(line: Line, dead: [Text], runs: [Run]) {
  require line.legs.size > 0 and are_short(line, dead, runs)
  claim is_passable(line, dead)

  (legs, size) = (line.legs, line.legs.size)
  driven = drive(legs, line.ends)
  prove every last in 0..=driven.size {
    every first in 0..=last {
      if are_dead(driven, dead, first, last) { meters_of(driven[first..last]) <= line.battery }
    }
  } by {
    if first < last {
      if line.ends is :turn_back {
        there_and_back_fits(line, dead, runs, first, last)
      } else if first < size {
        dead_legs_fit(line, dead, runs, first, last)
      } else {
        dead_legs_fit(line, dead, runs, first - size, last - size)
      }
    }
  }
}

spec fn are_short(line: Line, dead: [Text], runs: [Run]) -> Bool {
  opaque

  are_whole_runs(line, dead, runs) and every run in runs { run.fits(line) }
}

// Dead legs that come one after another are all in one run.
proof fn dead_legs_fit(line: Line, dead: [Text], runs: [Run], first: Int, last: Int) {
  require are_short(line, dead, runs) and are_dead(line.legs + line.legs, dead, first, last)
  require first < last and first < line.legs.size and (line.ends is :ring or last <= line.legs.size)
  claim line.ends is :charge or last - first < line.legs.size
  claim times_driven(line, first, last) * meters_of((line.legs + line.legs)[first..last])
    <= line.battery

  (size, twice) = (line.legs.size, line.legs + line.legs)
  run = runs.first_where(it => it.covers(first, size)) else never
  if run.end - run.start < size {
    dead_legs_are_inside(line, dead, run, first, last)
  } else {
    prove line.ends is :charge and run.start == 0
    prove meters_of(twice[first..last]) <= meters_of(twice[run.start..run.end])
  }
}

proof fn dead_legs_are_inside(line: Line, dead: [Text], run: Run, first: Int, last: Int) {
  require run.is_whole(line, dead)
    and run.end - run.start < line.legs.size
    and run.covers(first, line.legs.size)
  require are_dead(line.legs + line.legs, dead, first, last)
  require first < last and first < line.legs.size and (line.ends is :ring or last <= line.legs.size)
  claim last + (if run.start <= first { 0 } else { line.legs.size }) <= run.end
  claim meters_of((line.legs + line.legs)[first..last])
    <= meters_of((line.legs + line.legs)[run.start..run.end])
}

proof fn piece_is_inside(line: Line, dead: [Text], run: Run, stretch: Stretch, piece: Stretch) {
  require run.is_whole(line, dead) and is_stretch_of(line, run, stretch)
  require is_too_long_and_dead(line, dead, piece) and run.covers(piece.positions[0], line.legs.size)
  claim stretch.is_too_long(line) and includes(stretch, piece)

  (size, twice) = (line.legs.size, line.legs + line.legs)
  first = piece.positions[0]
  last = first + piece.positions.size
  prove every at in first..last { twice[at].section_id == piece.section_ids[at - first] }
  if run.end - run.start < size { dead_legs_are_inside(line, dead, run, first, last) }
}

spec fn times_driven(line: Line, start: Int, end: Int) -> Int {
  if line.ends is :turn_back and (start == 0 or end == line.legs.size) { 2 } else { 1 }
}

// The bus drives out, back and out again. Dead legs can span one of its two turns, but not both.
proof fn there_and_back_fits(line: Line, dead: [Text], runs: [Run], first: Int, last: Int) {
  require line.ends is :turn_back and are_short(line, dead, runs)
  require first < last and are_dead(drive(line.legs, line.ends), dead, first, last)
  claim meters_of(drive(line.legs, line.ends)[first..last]) <= line.battery

  (size, driven) = (line.legs.size, drive(line.legs, line.ends))
  if last <= size {
    trip_fits(line, dead, runs, 0, first, last)
  } else if first >= 2 * size {
    trip_fits(line, dead, runs, 2, first, last)
  } else if first >= size and last <= 2 * size {
    trip_fits(line, dead, runs, 1, first, last)
  } else if last <= 2 * size {
    trip_fits(line, dead, runs, 0, first, size)
    trip_fits(line, dead, runs, 1, size, last)
  } else {
    trip_fits(line, dead, runs, 1, max(first, size), 2 * size)
    trip_fits(line, dead, runs, 2, 2 * size, last)
  }
}

// Within one trip, dead legs that reach a terminus take no more than half the battery.
proof fn trip_fits(line: Line, dead: [Text], runs: [Run], trip: Int, first: Int, last: Int) {
  require line.ends is :turn_back and are_short(line, dead, runs) and 0 <= trip <= 2
  require trip * line.legs.size <= first < last <= (trip + 1) * line.legs.size
  require are_dead(drive(line.legs, line.ends), dead, first, last)
  claim last - first < line.legs.size
  claim times_driven(line, first - trip * line.legs.size, last - trip * line.legs.size)
      * meters_of(drive(line.legs, line.ends)[first..last])
    <= line.battery

  (legs, size, driven) = (line.legs, line.legs.size, drive(line.legs, line.ends))
  if trip == 1 {
    (start, end) = (2 * size - last, 2 * size - first)
    prove driven[first..last] == (legs + legs)[start..end].reversed()
    dead_legs_fit(line, dead, runs, start, end)
  } else {
    skipped = if trip == 0 { 0 } else { 2 * size }
    dead_legs_fit(line, dead, runs, first - skipped, last - skipped)
  }
}
