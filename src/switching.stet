// Switching a booking's wire off, and handing it back.
import calls { Seen }
import time
import server/backend { Tx }
import ../share/booking { Booking, Plan }
import ../share/network { SectionIds }
import ../share/prague
import ../share/while_off { read_extension, read_hand_back }
import ./bookings { check_listed, check_not_begun, check_room, refuse_if_blocked }
import ./state { State }

// The plan had room for this, but a neighbor may be late, so it's checked against the real wire.
export mutation switch_off(edit db: State, edit tx: Tx, seen: Seen<Booking>) {
  (viewer, number) = (db.changer(tx), seen.value.number)
  saved = db.booking_to_change(viewer, number)
  check_not_begun(saved, tx.now)
  seen.check_unchanged(saved)
  if tx.now < saved.plan.start {
    fail calls.invalid(
      "It's too early. That booking starts {prague.text(saved.plan.start, tx.now)}."
    )
  }

  book = db.book(viewer, tx.now)
  refuse_if_blocked(book, book.switching_blocks(saved))
  db.record(tx, number, :switched_off, saved.plan, :off(tx.now))
}

export mutation extend(
  edit db: State,
  edit tx: Tx,
  seen: Seen<Booking>,
  day: time.Date,
  clock: time.TimeOfDay,
) {
  (viewer, number) = (db.changer(tx), seen.value.number)
  saved = db.booking_to_change(viewer, number)
  _ = off_since(saved)
  seen.check_unchanged(saved)
  end = read_extension(saved.plan, day, clock, tx.now)

  // The hours that it already has aren't in question.
  added = Plan { ..saved.plan, start: saved.plan.end, end }
  check_room(db.book(viewer, tx.now), added, except: number)
  db.record(tx, number, :extended, Plan { ..saved.plan, end }, saved.status)
}

// A section that another crew has off too stays off.
export mutation release(edit db: State, edit tx: Tx, seen: Seen<Booking>) {
  number = seen.value.number
  saved = db.booking_to_change(db.changer(tx), number)
  since = off_since(saved)
  seen.check_unchanged(saved)
  record_release(edit db, tx, number, saved.plan, since)
}

fn record_release(edit db: State, tx: Tx, number: Int, plan: Plan, since: Moment) {
  db.record(tx, number, :released, plan, :released(since, tx.now))
}

// Ticking all that remain is an ordinary release.
export mutation hand_back(edit db: State, edit tx: Tx, seen: Seen<Booking>, ticked: SectionIds) {
  // Exactly the ticked sections leave the booking, and the rest stay off as they were.
  claim before State.record(_, _, number, _, plan, status) {
    last State.booking_to_change returned was
      and number == seen.value.number
      and was == seen.value
      and every id in was.plan.section_ids {
        (plan.section_ids.has(id) and status == was.status) == not ticked.has(id)
      }
  }

  claim before State.record(_, _, _, _, _, _) {
    not ticked.is_empty() and every id in ticked { seen.value.plan.section_ids.has(id) }
  }

  // A step that's refused hands back nothing, and lack of room is never the reason.
  claim if fails { State.record never called } else { State.record called }
  claim never uses refuse_if_blocked

  (viewer, number) = (db.changer(tx), seen.value.number)
  saved = db.booking_to_change(viewer, number)
  since = off_since(saved)
  seen.check_unchanged(saved)
  remaining = Plan { ..saved.plan, section_ids: read_hand_back(saved.plan, ticked) }
  if remaining.section_ids.is_empty() {
    record_release(edit db, tx, number, saved.plan, since)
  } else {
    prove saved.plan.section_ids.has(ticked[0]) and not remaining.section_ids.has(ticked[0])

    // This never refuses, since an open booking's sections stay listed. But that rule is proved for
    // any saved rows at all, so each step that saves other sections has to look.
    check_listed(db.network(viewer), remaining)
    db.record(tx, number, :handed_back, remaining, saved.status)
  }
}

fn off_since(saved: Booking) -> Moment {
  match saved.status {
    :off(since) => since
    :released(..) => fail calls.invalid("That booking has already been released.")
    else => fail calls.invalid("That booking's wire hasn't been switched off.")
  }
}
