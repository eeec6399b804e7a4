// Joins neighboring dead sections into stretches, to draw them and to explain a refusal. Whatever
// this concludes, the proved checks in battery.stet have the last word on what's saved.
import ./battery { Line }

pub data Stretch {
  positions: List<Int>,  // of its legs in the line, in the order that a bus meets them
  section_ids: List<Text>,
  meters: Int,                    // how far a bus has to go on batteries
  is_driven_twice: Bool = false,  // It reaches a terminus where buses turn back.
  is_endless: Bool = false,       // The whole route is dead, and its buses have nowhere to charge.
}

pub fn Stretch.is_too_long(self, line: Line) -> Bool { @is_endless or @meters > line.battery }

pub fn stretches_on(line: Line, dead: [Text]) -> List<Stretch> {
  var runs = dead_runs(line, dead)
  if line.ends is :ring
      and runs.size > 1
      and reaches_start(runs[0])
      and reaches_end(line, runs[runs.size - 1]) {
    first = runs.remove(0)
    runs[runs.size - 1].append(first)
  }

  runs.map(positions => measure(line, positions))
}

// The positions of each unbroken run of dead legs, from one terminus to the other.
fn dead_runs(line: Line, dead: [Text]) -> List<List<Int>> {
  var runs = List<List<Int>>(), was_dead = false
  for position, leg in line.legs {
    is_dead = dead.has(leg.section_id)
    if is_dead and not was_dead { runs.push([]) }
    if is_dead { runs[runs.size - 1].push(position) }
    was_dead = is_dead
  }

  runs
}

fn measure(line: Line, positions: [Int]) -> Stretch {
  legs = positions.map(position => line.legs[position])
  length = legs.sum(leg => leg.meters)
  is_driven_twice =
    line.ends is :turn_back and (reaches_start(positions) or reaches_end(line, positions))
  Stretch {
    positions,
    section_ids: legs.map(leg => leg.section_id),
    meters: if is_driven_twice { 2 * length } else { length },
    is_driven_twice,
    is_endless: line.ends is not :charge and positions.size == line.legs.size,
  }
}

fn reaches_start(positions: [Int]) -> Bool { positions.has(0) }

fn reaches_end(line: Line, positions: [Int]) -> Bool { positions.has(line.legs.size - 1) }
