// What the diagram shows at one moment: what really happened if that's past, and otherwise the wire
// that's off now, with what's booked to follow.
import ./battery { Line, all_can_run, is_passable }
import ./booking { Booking, Status }

// Whether this booking has its wire off at `at`. Until it's released it's off now, whatever its
// hours were. For later hours, a crew that's on time is taken to finish on time.
pub fn is_off_at(booking: Booking, at: Moment, now: Moment) -> Bool {
  claim if at == now { result == (booking.status is :off(_)) }
  claim if booking.status is :off(_) and booking.plan.end <= now <= at { result }
  claim if booking.status is :off(_) and now <= at < booking.plan.end { result }
  claim if now < booking.plan.end <= at { not result }
  claim if booking.status is not :off(_) and now <= at { not result }

  // The past is what happened, so the hours that were booked play no part in it.
  claim if at < now { result == was_off_at(booking.status, at) }

  match booking.status {
    :off(since) if at < now => since <= at
    :off(_) => at < booking.plan.end or booking.plan.end <= now
    :released(since, until) => at < now and since <= at < until
    :booked | :canceled => false
  }
}

spec fn was_off_at(status: Status, at: Moment) -> Bool {
  (status is :off(since) and since <= at)
    or (status is :released(from, until) and from <= at < until)
}

pub fn off_sections(bookings: [Booking], at: Moment, now: Moment) -> List<Text> {
  // A section that several crews share is off until the last of them has released it.
  claim every id: Text {
    if at == now {
      result.has(id) == any booking in bookings {
        booking.status is :off(_) and booking.plan.section_ids.has(id)
      }
    }
  }

  claim every id: Text { result.has(id) == is_any_off(bookings, id, at, now) }

  Set.of(bookings.filter(it => is_off_at(it, at, now)).flat_map(it => it.plan.section_ids)).keys()
}

spec fn is_any_off(bookings: [Booking], section_id: Text, at: Moment, now: Moment) -> Bool {
  any booking in bookings {
    is_off_at(booking, at, now) and booking.plan.section_ids.has(section_id)
  }
}

spec fn is_any_reserved(bookings: [Booking], section_id: Text, at: Moment, now: Moment) -> Bool {
  now <= at and any booking in bookings {
    booking.status is :booked
      and booking.plan.start <= at < booking.plan.end
      and booking.plan.section_ids.has(section_id)
  }
}

pub type Standing = off | reserved | held_up

pub data Presence { booking: Booking, standing: Standing }

// `dead` is the sections that are off or reserved.
pub data Picture { off: List<Text>, dead: List<Text>, present: List<Presence> }

// A booking that a late crew leaves no room for won't be let switch off, so it isn't drawn as dead.
pub fn picture_at(lines: [Line], bookings: [Booking], at: Moment, now: Moment) -> Picture {
  // Adding what's reserved never draws a stretch that's too long.
  claim if all_can_run(lines, result.off) { all_can_run(lines, result.dead) }

  // All the wire that's off is drawn as dead, and no other wire is unless it's reserved.
  claim every id: Text { result.off.has(id) == is_any_off(bookings, id, at, now) }
  claim every id in result.off { result.dead.has(id) }
  claim every id in result.dead { result.off.has(id) or is_any_reserved(bookings, id, at, now) }

  // Reserved wire is only left out if there isn't room for all of it.
  claim every id: Text {
    if is_any_reserved(bookings, id, at, now) and has_room_for_all(lines, bookings, at, now) {
      result.dead.has(id)
    }
  }

  // One booking that's held up doesn't hide another: each is drawn unless it has no room itself.
  claim every booking in bookings {
    if is_reserved_at(booking, at, now) { is_drawn_or_has_no_room(lines, result.dead, booking) }
  }

  // The list of who is there has every crew whose wire is off, and calls no other off.
  claim every booking in bookings {
    is_off_at(booking, at, now) == result.present.has(Presence { booking, standing: :off })
  }

  off = off_sections(bookings, at, now)
  var dead = copy off
  var present = bookings
    .filter(it => is_off_at(it, at, now))
    .map(booking => Presence { booking, standing: :off })
  for done, booking in bookings {
    invariant every earlier in bookings[..done] {
      if is_reserved_at(earlier, at, now) { is_drawn_or_has_no_room(lines, dead, earlier) }
    }

    invariant if all_can_run(lines, off) { all_can_run(lines, dead) }
    invariant every id in dead { off.has(id) or is_any_reserved(bookings, id, at, now) }

    if not is_reserved_at(booking, at, now) { continue }
    with_it = dead + booking.plan.section_ids.filter(id => not dead.has(id))
    has_room = all_can_run(lines, with_it)
    prove every line in lines {
      if is_passable(line, all_wanted(bookings, at, now)) { is_passable(line, with_it) }
    } by {
      battery.less_dead_wire_is_safe(line, all_wanted(bookings, at, now), with_it)
    }

    prove every earlier in bookings[..=done] {
      every line in lines {
        if is_passable(line, with_it + earlier.plan.section_ids) {
          is_passable(line, dead + earlier.plan.section_ids)
        }
      }
    }

    prove every line in lines {
      if is_passable(line, dead + booking.plan.section_ids) { is_passable(line, with_it) }
    }

    if has_room { dead = with_it }
    present.push(Presence { booking, standing: if has_room { :reserved } else { :held_up } })
  }

  Picture { off, dead, present }
}

spec fn is_drawn_or_has_no_room(lines: [Line], dead: [Text], booking: Booking) -> Bool {
  (every id in booking.plan.section_ids { dead.has(id) })
    or any line in lines { not is_passable(line, dead + booking.plan.section_ids) }
}

spec fn has_room_for_all(lines: [Line], bookings: [Booking], at: Moment, now: Moment) -> Bool {
  every line in lines { is_passable(line, all_wanted(bookings, at, now)) }
}

spec fn all_wanted(bookings: [Booking], at: Moment, now: Moment) -> [Text] {
  claim every id: Text {
    result.has(id) == (is_any_off(bookings, id, at, now) or is_any_reserved(bookings, id, at, now))
  }

  bookings
    .flat_map(booking => booking.plan.section_ids)
    .filter(id => is_any_off(bookings, id, at, now) or is_any_reserved(bookings, id, at, now))
}

fn is_reserved_at(booking: Booking, at: Moment, now: Moment) -> Bool {
  booking.status is :booked and now <= at and booking.plan.start <= at < booking.plan.end
}

// Returns none for a section that's live and that nobody is waiting for.
pub fn Picture.standing_of(self, section_id: Str) -> Standing? {
  claim (result == Standing.off) == @off.has(section_id)

  if @off.has(section_id) { return :off }
  if @dead.has(section_id) { return :reserved }
  if @present.any(it => it.booking.plan.section_ids.has(section_id)) { :held_up } else { none }
}
