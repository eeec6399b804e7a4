// What the diagram shows at one moment: what really happened if that's past, and otherwise the wire
// that's off now, with what's booked to follow.
import ./battery { Line, can_run, is_passable, runs_through }
import ./booking { Booking, Plan, Status }
import ./past_outage { PastOutage }
import ./stretches { Stretch, is_too_long_and_dead, stretches_on }

// Whether this booking has its wire off at `at`. Until it's released it's off now, whatever its
// hours were. For later hours, a crew that's on time is taken to finish on time.
pub fn is_off_at(booking: Booking, at: Moment, now: Moment) -> Bool {
  claim if at == now { result == (booking.status is :off(_)) }
  claim if booking.status is :off(_) and booking.plan.end <= now <= at { result }
  claim if booking.status is :off(_) and now <= at < booking.plan.end { result }
  claim if now < booking.plan.end <= at { not result }
  claim if booking.status is not :off(_) and now <= at { not result }

  // The past is what happened, so the hours that were booked play no part in it.
  claim if at < now { result == was_off_at(booking.status, at) }

  match booking.status {
    :off(since) if at < now => since <= at
    :off(_) => at < booking.plan.end or booking.plan.end <= now
    :released(since, until) => at < now and since <= at < until
    :booked | :canceled => false
  }
}

spec fn was_off_at(status: Status, at: Moment) -> Bool {
  (status is :off(since) and since <= at)
    or (status is :released(from, until) and from <= at < until)
}

pub fn off_sections(bookings: [Booking], at: Moment, now: Moment) -> List<Text> {
  // A section that several crews share is off until the last of them has released it.
  claim every id: Text {
    if at == now {
      result.has(id) == any booking in bookings {
        booking.status is :off(_) and booking.plan.section_ids.has(id)
      }
    }
  }

  claim every id: Text { result.has(id) == is_any_off(bookings, id, at, now) }

  Set.of(bookings.filter(it => is_off_at(it, at, now)).flat_map(it => it.plan.section_ids)).keys()
}

spec fn is_any_off(bookings: [Booking], section_id: Text, at: Moment, now: Moment) -> Bool {
  any booking in bookings {
    is_off_at(booking, at, now) and booking.plan.section_ids.has(section_id)
  }
}

spec fn was_under_way(past: PastOutage, at: Moment, now: Moment) -> Bool {
  past.outage.start <= at and at < min(past.outage.end, now)
}

spec fn was_any_off(finished: [PastOutage], section_id: Text, at: Moment, now: Moment) -> Bool {
  any past in finished {
    was_under_way(past, at, now) and past.outage.section_ids.has(section_id)
  }
}

spec fn is_any_reserved(bookings: [Booking], section_id: Text, at: Moment, now: Moment) -> Bool {
  now <= at and any booking in bookings {
    booking.status is :booked
      and booking.plan.start <= at < booking.plan.end
      and booking.plan.section_ids.has(section_id)
  }
}

pub type Standing = off | reserved | held_up

pub data Presence { booking: Booking, standing: Standing }

pub data Picture {
  at: Moment,
  off: List<Text>,
  dead: List<Text>,  // the sections that are off or reserved
  present: List<Presence>,
  off_then: List<PastOutage>,  // what was off at that moment, and has since come back
}

// A booking that a late crew leaves no room for won't be let switch off, so it isn't drawn as dead.
pub fn picture_at(
  lines: [Line],
  bookings: [Booking],
  at: Moment,
  now: Moment,
  finished: [PastOutage] = [],
) -> Picture {
  claim result.at == at

  // Reserved wire never makes a stretch too long for a route that's due, or adds to one that is.
  claim every line in lines {
    if line.rests.is_due(at) { is_only_too_long_within(line, result.dead, result.off) }
  }

  // All the wire that's off is drawn as dead, and no other wire is unless it's reserved.
  claim every id: Text {
    result.off.has(id) == (is_any_off(bookings, id, at, now) or was_any_off(finished, id, at, now))
  }

  claim every id in result.off { result.dead.has(id) }
  claim every id in result.dead { result.off.has(id) or is_any_reserved(bookings, id, at, now) }

  // One booking that's held up doesn't hide another: each is drawn unless it has no room itself.
  claim every booking in bookings {
    if is_reserved_at(booking, at, now) {
      is_drawn_or_has_no_room(lines, bookings, result.dead, booking.plan, at, now)
    }
  }

  // The list of who is there has every crew whose wire is off, and calls no other off.
  claim every booking in bookings {
    is_off_at(booking, at, now) == result.present.has(Presence { booking, standing: :off })
  }

  claim every past: PastOutage {
    result.off_then.has(past) == (finished.has(past) and was_under_way(past, at, now))
  }

  off_then = finished.filter(it => at < now and it.outage.start <= at < it.outage.end)
  off = Set.of(off_then.flat_map(it => it.outage.section_ids) + off_sections(bookings, at, now))
    .keys()
  var dead = copy off
  var present = bookings
    .filter(it => is_off_at(it, at, now))
    .map(booking => Presence { booking, standing: :off })
  var outlooks = lines.map(line => {
    due = line.rests.due_from(at)
    Outlook { due, dead: off_sections(bookings, due, now) }
  })

  for done, booking in bookings {
    invariant every id in off { dead.has(id) }
    invariant every id in dead { off.has(id) or is_any_reserved(bookings, id, at, now) }
    invariant outlooks.size == lines.size and every index, outlook in outlooks {
      outlook.is_for(lines[index], at) and (at < now or outlook.is_true_to(bookings, dead, at, now))
    }

    invariant every line in lines {
      if line.rests.is_due(at) { is_only_too_long_within(line, dead, off) }
    }

    invariant every earlier in bookings[..done] {
      if is_reserved_at(earlier, at, now) {
        is_drawn_or_has_no_room(lines, bookings, dead, earlier.plan, at, now)
      }
    }

    if not is_reserved_at(booking, at, now) { continue }
    has_room = has_room_for(lines, outlooks, booking.plan)
    if has_room {
      add_new(edit dead, booking.plan.section_ids)
      take_up(edit outlooks, booking.plan)
    }

    present.push(Presence { booking, standing: if has_room { :reserved } else { :held_up } })
  }

  Picture { at, off, dead, present, off_then }
}

// When a route is next due, and which of the wire that's drawn is still dead then.
data Outlook { due: Moment, dead: List<Text> }

spec fn Outlook.is_for(self, line: Line, at: Moment) -> Bool {
  at <= @due and line.rests.is_due(@due) and (@due == at or not line.rests.is_due(at))
}

spec fn Outlook.is_true_to(
  self,
  bookings: [Booking],
  drawn: [Text],
  at: Moment,
  now: Moment,
) -> Bool {
  (every id in @dead { drawn.has(id) and is_any_wanted(bookings, id, @due, now) })
    and (@due > at or every id in drawn { @dead.has(id) })
}

fn has_room_for(lines: [Line], outlooks: [Outlook], plan: Plan) -> Bool {
  proved require outlooks.size == lines.size
  claim result == every at, line in lines {
    plan.end <= outlooks[at].due
      or not any piece: Stretch { would_join(plan, line, outlooks[at].dead, piece) }
  }

  for at, line in lines {
    if outlooks[at].due < plan.end and joins_too_much(plan, line, outlooks[at].dead) {
      return false
    }
  }

  true
}

// Only a stretch that the plan is part of stands in its way, so a hold elsewhere doesn't.
fn joins_too_much(plan: Plan, line: Line, dead: [Text]) -> Bool {
  claim result == any piece: Stretch { would_join(plan, line, dead, piece) }

  if not runs_through(line, plan.section_ids) { return false }
  with_it = dead + plan.section_ids
  prove every piece: Stretch {
    if would_join(plan, line, dead, piece) { is_too_long_and_dead(line, with_it, piece) }
  }

  stretches_on(line, with_it)
    .any(gap => gap.is_too_long(line) and gap.section_ids.any(id => plan.section_ids.has(id)))
}

spec fn would_join(plan: Plan, line: Line, dead: [Text], piece: Stretch) -> Bool {
  stretches.is_measured(line, piece)
    and piece.is_too_long(line)
    and (any id in piece.section_ids { plan.section_ids.has(id) })
    and every id in piece.section_ids { plan.section_ids.has(id) or dead.has(id) }
}

fn take_up(edit outlooks: List<Outlook>, plan: Plan) {
  claim outlooks.size == (old outlooks).size
  claim every at, outlook in outlooks {
    was = (old outlooks)[at]
    outlook.due == was.due and every id: Text {
      outlook.dead.has(id)
        == (was.dead.has(id) or (was.due < plan.end and plan.section_ids.has(id)))
    }
  }

  for edit outlook in outlooks {
    if outlook.due < plan.end { add_new(edit outlook.dead, plan.section_ids) }
  }
}

fn add_new(edit dead: List<Text>, section_ids: [Text]) {
  claim every id: Text { dead.has(id) == ((old dead).has(id) or section_ids.has(id)) }

  dead.append(section_ids.filter(id => not dead.has(id)))
}

spec fn is_only_too_long_within(line: Line, dead: [Text], off: [Text]) -> Bool {
  every piece: Stretch {
    if is_too_long_and_dead(line, dead, piece) {
      every id in piece.section_ids { off.has(id) }
    }
  }
}

// It has no room if, when some route is next due, it would still be there, and would be part of a
// stretch that's too long. The rest of that stretch is drawn, and would still be dead too.
spec fn is_drawn_or_has_no_room(
  lines: [Line],
  bookings: [Booking],
  dead: [Text],
  plan: Plan,
  at: Moment,
  now: Moment,
) -> Bool {
  (every id in plan.section_ids { dead.has(id) }) or any line in lines {
    any due: Moment {
      at <= due < plan.end and line.rests.is_due(due) and any piece: Stretch {
        stretches.is_measured(line, piece)
          and piece.is_too_long(line)
          and (any id in piece.section_ids { plan.section_ids.has(id) })
          and every id in piece.section_ids {
            plan.section_ids.has(id) or (dead.has(id) and is_any_wanted(bookings, id, due, now))
          }
      }
    }
  }
}

spec fn is_any_wanted(bookings: [Booking], section_id: Text, at: Moment, now: Moment) -> Bool {
  is_any_off(bookings, section_id, at, now) or is_any_reserved(bookings, section_id, at, now)
}

fn is_reserved_at(booking: Booking, at: Moment, now: Moment) -> Bool {
  booking.status is :booked and now <= at and booking.plan.start <= at < booking.plan.end
}

// Returns none for a section that's live and that nobody is waiting for.
pub fn Picture.standing_of(self, section_id: Str) -> Standing? {
  claim (result == Standing.off) == @off.has(section_id)

  if @off.has(section_id) { return :off }
  if @dead.has(section_id) { return :reserved }
  if @present.any(it => it.booking.plan.section_ids.has(section_id)) { :held_up } else { none }
}

pub type Service = running | resting | held

pub fn Picture.service_of(self, line: Line) -> Service {
  claim (result is :resting) == not line.rests.is_due(@at)
  claim (result is :running) == (line.rests.is_due(@at) and is_passable(line, @off))

  if not line.rests.is_due(@at) { :resting } else if can_run(line, @off) { :running } else { :held }
}

// The harm, from a driver's side: if a route is shown as running now, its buses get through any
// wire that has been switched off and not released, whatever its hours were.
pub proof fn running_buses_get_through(
  lines: [Line],
  bookings: [Booking],
  now: Moment,
  line: Line,
  dead: [Text],
) {
  require every id in dead {
    any booking in bookings {
      booking.status is :off(_) and booking.plan.section_ids.has(id)
    }
  }

  claim if picture_at(lines, bookings, now, now) returns drawn
      and drawn.service_of(line) returns :running {
    is_passable(line, dead)
  }
}
