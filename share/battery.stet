// The battery rule. The spec functions say what it means, and the checks are proved to agree with
// them exactly, so they neither pass a stretch that's too long nor refuse one that isn't.
import ./network { BatteryDistance, Ends, Length, Network, Route }
import ./rest { Rests, Suspension }

pub data Leg { section_id: Text, meters: Length }

// A route with its sections' lengths looked up.
pub data Line {
  route: Text,
  battery: BatteryDistance,
  ends: Ends,
  legs: List<Leg>,
  rests: Rests = Rests {},
}

// Sections that are dead from `start` up to, but not including, `end`.
pub data Outage { section_ids: List<Text>, start: Moment, end: Moment }

pub fn line_for(network: Network, suspensions: [Suspension], route: Route) -> Line {
  claim is_line_for(network, suspensions, route, result)

  legs = route.details.section_ids.map(section_id => {
    section = network.section(section_id) else panic("a route's sections are listed")
    Leg { section_id, meters: section.details.meters }
  })

  rests = Rests {
    daily_break: route.daily_break,
    suspensions: suspensions.filter(it => it.route_id == route.id),
  }

  Line {
    route: route.details.name,
    battery: route.details.battery,
    ends: route.details.ends,
    legs,
    rests,
  }
}

pub fn lines_of(network: Network, suspensions: [Suspension]) -> List<Line> {
  claim result.size == network.routes.size
  claim every at, line in result { is_line_for(network, suspensions, network.routes[at], line) }

  network.routes.map(route => line_for(network, suspensions, route))
}

// The line has the route's own number, battery, ends and rests, and each of its sections, in order,
// with the length that the network gives it.
pub spec fn is_line_for(
  network: Network,
  suspensions: [Suspension],
  route: Route,
  line: Line,
) -> Bool {
  details = route.details
  (line.route, line.battery, line.ends) == (details.name, details.battery, details.ends)
    and line.rests.daily_break == route.daily_break
    and line.rests.suspensions == suspensions.filter(it => it.route_id == route.id)
    and line.legs.size == details.section_ids.size
    and every at, leg in line.legs {
      leg.section_id == details.section_ids[at] and any section in network.sections {
        section.id == leg.section_id and section.details.meters == leg.meters
      }
    }
}

// ## What the rule means

// The legs that a bus drives without a charge at a terminus, far enough to meet each stretch whole.
pub spec fn drive(legs: [Leg], ends: Ends) -> [Leg] {
  match ends {
    :charge => legs
    :turn_back => legs + legs.reversed() + legs
    :ring => legs + legs
  }
}

// Wherever the legs from one place to another are all dead, they add up to no more than `battery`.
spec fn stretches_fit(legs: [Leg], battery: Int, dead: [Text]) -> Bool {
  every last in 0..=legs.size {
    every first in 0..=last {
      if every at in first..last { dead.has(legs[at].section_id) } {
        legs[first..last].sum(leg => leg.meters) <= battery
      }
    }
  }
}

pub spec fn gets_through(legs: [Leg], ends: Ends, battery: Int, dead: [Text]) -> Bool {
  charges = ends is :charge or any leg in legs { not dead.has(leg.section_id) }
  charges and stretches_fit(drive(legs, ends), battery, dead)
}

pub spec fn is_passable(line: Line, dead: [Text]) -> Bool {
  gets_through(line.legs, line.ends, line.battery, dead)
}

pub spec fn is_dead(outages: [Outage], section_id: Text, moment: Moment) -> Bool {
  any outage in outages {
    outage.start <= moment < outage.end and outage.section_ids.has(section_id)
  }
}

pub spec fn dead_then(outages: [Outage], moment: Moment) -> [Text] {
  claim every id: Text { result.has(id) == is_dead(outages, id, moment) }

  outages.flat_map(outage => outage.section_ids).filter(id => is_dead(outages, id, moment))
}

// A route that rests has no buses to strand.
pub spec fn is_safe_at(line: Line, outages: [Outage], moment: Moment) -> Bool {
  not line.rests.is_due(moment) or is_passable(line, dead_then(outages, moment))
}

// ## The checks

fn can_cross(legs: [Leg], battery: BatteryDistance, dead: [Text]) -> Bool {
  claim result == stretches_fit(legs, battery, dead)

  var used = 0
  spec var start = 0
  for at, leg in legs {
    // The legs from `start` up to here are the stretch that the bus is in.
    invariant 0 <= start <= at and (start == 0 or not dead.has(legs[start - 1].section_id))
    invariant every k in start..at { dead.has(legs[k].section_id) }
    invariant used == legs[start..at].sum(it => it.meters) and 0 <= used <= battery

    // Every stretch that it has met so far fits.
    invariant stretches_fit(legs[..at], battery, dead)

    if dead.has(leg.section_id) {
      used += leg.meters
      if used > battery { return false }
    } else {
      used = 0
      spec start = at + 1
    }
  }

  true
}

pub fn can_run(line: Line, dead: [Text]) -> Bool {
  claim result == is_passable(line, dead)

  legs = line.legs
  if line.ends is not :charge and legs.all(leg => dead.has(leg.section_id)) { return false }
  match line.ends {
    :charge => can_cross(legs, line.battery, dead)
    :turn_back => can_cross(legs + legs.reversed() + legs, line.battery, dead)
    :ring => can_cross(legs + legs, line.battery, dead)
  }
}

pub fn runs_through(line: Line, section_ids: [Text]) -> Bool {
  line.legs.any(leg => section_ids.has(leg.section_id))
}

// The sections that are dead at a moment when a stretch may have just come into a route's way.
pub data Peak { at: Moment, dead: List<Text> }

// A stretch only grows when an outage starts, so the moments to try are `from` and each later
// start, or the end of the rest that they're in. This goes through the outages once, however many
// of them overlap.
pub fn peaks_of(outages: [Outage], from: Moment, rests: Rests = Rests {}) -> List<Peak> {
  claim every peak in result {
    is_true_to(outages, peak) and from <= peak.at and rests.is_due(peak.at)
  }

  claim every moment: Moment {
    if from <= moment and rests.is_due(moment) {
      any peak in result { only_ends_between(outages, peak.at, moment) }
    }
  }

  in_order = outages.sorted_by(outage => outage.start)
  var peaks = List<Peak>(), at = rests.due_from(from), dead_until = Map<Text, Moment>()
  for done, outage in in_order {
    invariant from <= at and rests.is_due(at)
    invariant every earlier in in_order[..done] { earlier.start <= at }
    invariant every id: Text {
      every moment: Moment {
        if moment >= at {
          is_kept(dead_until, id, moment) == is_dead(in_order[..done], id, moment)
        }
      }
    }

    invariant every peak in peaks {
      is_true_to(outages, peak) and from <= peak.at and rests.is_due(peak.at)
    }

    invariant every moment: Moment {
      if from <= moment < at and rests.is_due(moment) {
        any peak in peaks { only_ends_between(outages, peak.at, moment) }
      }
    }

    if outage.start > at {
      peaks.push(peak_at(dead_until, at))
      at = rests.due_from(outage.start)
    }

    keep_dead(edit dead_until, outage)
  }

  peaks.push(peak_at(dead_until, at))
  peaks
}

// `dead_until` has, for each section, the latest end of the outages that have started.
fn keep_dead(edit dead_until: Map<Text, Moment>, outage: Outage) {
  claim every id: Text {
    every moment: Moment {
      is_kept(dead_until, id, moment)
        == (is_kept(old dead_until, id, moment)
          or (moment < outage.end and outage.section_ids.has(id)))
    }
  }

  for done, id in outage.section_ids {
    invariant every other: Text {
      every moment: Moment {
        is_kept(dead_until, other, moment)
          == (is_kept(old dead_until, other, moment)
            or (moment < outage.end and outage.section_ids[..done].has(other)))
      }
    }

    edit end = dead_until.get_or_insert(id, outage.end)
    end = max(end, outage.end)
  }
}

fn peak_at(dead_until: Map<Text, Moment>, at: Moment) -> Peak {
  claim result.at == at and every id: Text { result.dead.has(id) == is_kept(dead_until, id, at) }

  var dead = List<Text>()
  for id, end in dead_until {
    if at < end { dead.push(id) }
  }

  Peak { at, dead }
}

spec fn is_kept(dead_until: Map<Text, Moment>, section_id: Text, moment: Moment) -> Bool {
  dead_until.get(section_id) is some(end) and moment < end
}

pub spec fn is_true_to(outages: [Outage], peak: Peak) -> Bool {
  every id: Text { peak.dead.has(id) == is_dead(outages, id, peak.at) }
}

// No outage starts after `earlier` and by `later`, so no more wire is dead at the later moment.
pub spec fn only_ends_between(outages: [Outage], earlier: Moment, later: Moment) -> Bool {
  earlier <= later and every outage in outages { not (earlier < outage.start <= later) }
}

fn is_safe_line(line: Line, outages: [Outage], now: Moment) -> Bool {
  claim result == every moment: Moment {
    if moment >= now { is_safe_at(line, outages, moment) }
  }

  own = outages.filter(outage => runs_through(line, outage.section_ids))
  peaks = peaks_of(own, now, rests: line.rests)
  for peak in peaks {
    proof only_own_wire_matters(line, dead_then(outages, peak.at), peak.dead)
    if not can_run(line, peak.dead) { return false }
  }

  prove every moment: Moment {
    if moment >= now and line.rests.is_due(moment) { is_passable(line, dead_then(outages, moment)) }
  } by {
    peak = peaks.first_where(it => only_ends_between(own, it.at, moment)) else never
    only_own_wire_matters(line, peak.dead, dead_then(outages, moment))
  }

  true
}

// Whether every route can run whenever it's due, from `now` on.
pub fn is_safe_plan(lines: [Line], outages: [Outage], now: Moment) -> Bool {
  claim result == every moment: Moment {
    if moment >= now {
      every line in lines { is_safe_at(line, outages, moment) }
    }
  }

  lines.all(line => is_safe_line(line, outages, now))
}

// ## Lemmas

// Switching wire back on never strands a bus, so a release or a cancellation needs no check.
pub proof fn less_dead_wire_is_safe(line: Line, more: [Text], fewer: [Text]) {
  require every id in fewer { more.has(id) }
  claim if is_passable(line, more) { is_passable(line, fewer) }
}

// The same, looking only at the route's own sections.
proof fn only_own_wire_matters(line: Line, more: [Text], fewer: [Text]) {
  require every leg in line.legs { more.has(leg.section_id) or not fewer.has(leg.section_id) }
  claim if is_passable(line, more) { is_passable(line, fewer) }

  prove every leg in drive(line.legs, line.ends) { line.legs.has(leg) }
}

pub proof fn same_wire_is_as_safe(line: Line, dead: [Text], same: [Text]) {
  require (every id in dead { same.has(id) }) and every id in same { dead.has(id) }
  claim is_passable(line, dead) == is_passable(line, same)

  less_dead_wire_is_safe(line, dead, same)
  less_dead_wire_is_safe(line, same, dead)
}
