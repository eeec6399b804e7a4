// What the diagram shows at one moment: what really happened if that's past, and otherwise the wire
// that's off now, with what's booked to follow.
import ./battery { Line, all_can_run }
import ./booking { Booking }

// Whether this booking has its wire off at `at`. Until it's released it's off now, whatever its
// hours were. For later hours, a crew that's on time is taken to finish on time.
pub fn is_off_at(booking: Booking, at: Moment, now: Moment) -> Bool {
  claim if at == now { result == (booking.status is :off(_)) }
  claim if booking.status is :off(_) and booking.plan.end <= now <= at { result }
  claim if booking.status is :off(_) and now <= at < booking.plan.end { result }

  match booking.status {
    :off(since) if at < now => since <= at
    :off(_) => at < booking.plan.end or booking.plan.end <= now
    :released(since, until) => at < now and since <= at < until
    :booked | :canceled => false
  }
}

pub fn off_sections(bookings: [Booking], at: Moment, now: Moment) -> List<Text> {
  // A section that several crews share is off until the last of them has released it.
  claim every id: Text {
    if at == now {
      result.has(id) == any booking in bookings {
        booking.status is :off(_) and booking.plan.section_ids.has(id)
      }
    }
  }

  bookings.filter(it => is_off_at(it, at, now)).flat_map(it => it.plan.section_ids)
}

pub type Standing = off | reserved | held_up

pub data Presence { booking: Booking, standing: Standing }

// `dead` is the sections that are off or reserved.
pub data Picture { off: List<Text>, dead: List<Text>, present: List<Presence> }

// A booking that a late crew leaves no room for won't be let switch off, so it isn't drawn as dead.
pub fn picture_at(lines: [Line], bookings: [Booking], at: Moment, now: Moment) -> Picture {
  // Adding what's reserved never draws a stretch that's too long.
  claim if all_can_run(lines, result.off) { all_can_run(lines, result.dead) }

  off = off_sections(bookings, at, now)
  var dead = copy off
  var present = bookings
    .filter(it => is_off_at(it, at, now))
    .map(booking => Presence { booking, standing: :off })
  for booking in bookings {
    if not is_reserved_at(booking, at, now) { continue }
    with_it = dead + booking.plan.section_ids
    has_room = all_can_run(lines, with_it)
    if has_room { dead = with_it }
    present.push(Presence { booking, standing: if has_room { :reserved } else { :held_up } })
  }

  Picture { off, dead, present }
}

fn is_reserved_at(booking: Booking, at: Moment, now: Moment) -> Bool {
  booking.status is :booked and now <= at and booking.plan.start <= at < booking.plan.end
}

// Returns none for a section that's live and that nobody is waiting for.
pub fn Picture.standing_of(self, section_id: Str) -> Standing? {
  claim (result == Standing.off) == @off.has(section_id)

  if @off.has(section_id) { return :off }
  if @dead.has(section_id) { return :reserved }
  if @present.any(it => it.booking.plan.section_ids.has(section_id)) { :held_up } else { none }
}
