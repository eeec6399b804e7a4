// A route that's due is held whenever the wire that's off is too long for it. Here `off` is that
// wire, each booking's until it's expected back, so there's only ever less of it as time goes on.
import ./battery { Line, Outage, Peak, can_run, dead_then, is_passable }
import ./blocks { Block, BookedOutage, misfits_at }
import ./booking { forever }

// The stretches that hold the route now, or else those that will when it's next due.
pub fn holding_stretches(line: Line, off: [BookedOutage], now: Moment) -> List<Block> {
  spec outages = off.map(it => it.outage)
  require every booked in off { booked.outage.start <= now }

  // No hold goes untold, or is told as later than it is. So one that's under way is told as such.
  claim every moment: Moment {
    if now <= moment and not line.legs.is_empty() and is_held(line, outages, moment) {
      any block in result { block.at <= moment }
    }
  }

  claim every block in result {
    block.route == line.route and now <= block.at and is_held(line, outages, block.at)
  }

  peak = peak_at(off.map(it => it.outage), line.rests.due_from(now))
  proof battery.same_wire_is_as_safe(line, peak.dead, dead_then(outages, peak.at))
  prove every moment: Moment {
    if peak.at <= moment and is_passable(line, peak.dead) {
      is_passable(line, dead_then(outages, moment))
    }
  } by {
    battery.less_dead_wire_is_safe(line, peak.dead, dead_then(outages, moment))
  }

  misfits_at(line, off, peak)
}

// Finds the first time at which a dispatcher's change from `was` to `line` would hold the route,
// when it otherwise wouldn't be held. `was` is none for a new route.
pub fn new_hold(was: Line?, line: Line, off: [BookedOutage], now: Moment) -> Block? {
  spec wire = off.map(it => it.outage)
  require every booked in off { booked.outage.start <= now }
  claim if result is some(block) {
    block.route == line.route and now <= block.at and is_newly_held(was, line, wire, block.at)
  }

  claim every moment: Moment {
    if now <= moment < forever and is_newly_held(was, line, wire, moment) {
      result is some(block) and block.at <= moment
    }
  }

  if was == line { return none }
  outages = off.map(it => it.outage)

  // Until then it's held whenever it's due. That's new if it used to have room, or used to rest.
  until = clear_from(line, outages, now)
  at = if was is some(earlier) {
    had_room = line.rests.due_from(clear_from(earlier, outages, now))
    min(had_room, line.rests.first_lost(earlier.rests, now, until) else until)
  } else {
    line.rests.due_from(now)
  }

  if at >= until { return none }
  misfits_at(line, off, peak_at(outages, at)).first() else panic("a held route has such a stretch")
}

// When enough wire is expected back for the route's buses to get through.
fn clear_from(line: Line, off: [Outage], now: Moment) -> Moment {
  require every outage in off { outage.start <= now }
  claim now <= result or result == forever
  claim result <= forever
  claim every moment: Moment {
    if now <= moment < forever {
      is_passable(line, dead_then(off, moment)) == (result <= moment)
    }
  }

  ends = [now] + off.map(outage => outage.end)
  var clear = forever
  for done, at in ends {
    invariant clear == forever
      or (now <= clear < forever and is_passable(line, dead_then(off, clear)))
    invariant every end in ends[..done] {
      if now <= end < clear { not is_passable(line, dead_then(off, end)) }
    }

    if not now <= at < clear { continue }
    dead = peak_at(off, at).dead
    proof battery.same_wire_is_as_safe(line, dead, dead_then(off, at))
    if can_run(line, dead) { clear = at }
  }

  // The wire stays as it is from one end to the next.
  prove every moment: Moment {
    if now <= moment < forever {
      is_passable(line, dead_then(off, moment)) == (clear <= moment)
    }
  } by {
    if clear <= moment {
      battery.less_dead_wire_is_safe(line, dead_then(off, clear), dead_then(off, moment))
    } else {
      last_end = ends.filter(end => end <= moment).max() else never
      battery.less_dead_wire_is_safe(line, dead_then(off, moment), dead_then(off, last_end))
    }
  }

  clear
}

fn peak_at(off: [Outage], at: Moment) -> Peak {
  claim result.at == at and battery.is_true_to(off, result)

  dead = off.filter(outage => outage.start <= at < outage.end).flat_map(it => it.section_ids)
  Peak { at, dead }
}

spec fn is_held(line: Line, off: [Outage], moment: Moment) -> Bool {
  line.rests.is_due(moment) and not is_passable(line, dead_then(off, moment))
}

spec fn is_newly_held(was: Line?, line: Line, off: [Outage], moment: Moment) -> Bool {
  is_held(line, off, moment) and not (was is some(earlier) and is_held(earlier, off, moment))
}
