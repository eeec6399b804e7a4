// Reserving wire, and changing or canceling a reservation. Changes take effect one at a time, so
// of two crews that ask at once, the second is checked against the first.
import calls { Edit, Seen }
import server/backend { Tx }
import ../share/blocks { Block }
import ../share/book { Book }
import ../share/booking { Booking, Plan }
import ../share/day_limit { booking_limit }
import ../share/network { Network }
import ../share/request { Request }
import ./state { State }

// Returns the booking's number.
export mutation reserve(edit db: State, edit tx: Tx, crew_id: Text, request: Request) -> Int {
  viewer = db.changer(tx)
  db.check_acts_for(viewer, crew_id)
  plan = request.read(tx.now)
  booking_limit(plan.start).check(plan.end, tx.now)
  check_room(db.book(viewer, tx.now), plan)
  db.add_booking(tx, crew_id, plan)
}

export mutation change(edit db: State, edit tx: Tx, number: Int, typed: Edit<Request>) -> Request {
  // A change is checked for room exactly when it takes a new section or a new moment.
  claim before check_room(_, wanted, _) {
    last State.booking_to_change returned was and takes_more(wanted, was.plan)
  }

  claim before State.record(_, _, _, _, wanted, _) {
    last State.booking_to_change returned was
      and (not takes_more(wanted, was.plan) or check_room(plan: wanted) returned _)
  }

  viewer = db.changer(tx)
  saved = db.booking_to_change(viewer, number)
  check_not_begun(saved, tx.now)
  plan = typed.over(Request(saved.plan)).read(tx.now, kept_start: saved.plan.start)
  if plan != saved.plan {
    book = db.book(viewer, tx.now)

    // A booking may ask for less even if it's held up or too long. Switching off checks again.
    if saved.plan.covers(plan.outage()) {
      check_listed(book.network, plan)
    } else {
      booking_limit(plan.start).check(plan.end, tx.now)
      check_room(book, plan, except: number)
    }

    db.record(tx, number, :changed, plan, :booked)
  }

  Request(plan)
}

spec fn takes_more(wanted: Plan, was: Plan) -> Bool {
  (any id in wanted.section_ids { not was.section_ids.has(id) }) or any at: Moment {
    wanted.start <= at < wanted.end and not (was.start <= at < was.end)
  }
}

export mutation cancel(edit db: State, edit tx: Tx, seen: Seen<Booking>) {
  number = seen.value.number
  saved = db.booking_to_change(db.changer(tx), number)
  check_not_begun(saved, tx.now)
  seen.check_unchanged(saved)
  db.record(tx, number, :canceled, saved.plan, :canceled)
}

pub fn check_not_begun(saved: Booking, now: Moment) {
  reason = match saved.phase(now) {
    :upcoming | :due => return
    :off | :overdue =>
      "That booking's wire is already off. It can only be extended, handed back or released."
    :released => "That booking has already been released."
    :lapsed => "That booking's hours are over. Make a new one."
    :canceled => "That booking has been canceled."
  }

  fail calls.invalid(reason)
}

pub fn check_room(book: Book, plan: Plan, except: Int? = none) {
  check_listed(book.network, plan)
  refuse_if_blocked(book, book.blocks(plan.outage_from(book.now), except))
}

pub fn check_listed(network: Network, plan: Plan) {
  if plan.section_ids.any(id => network.section(id) is none) {
    fail calls.invalid("One of those sections has been removed from the network.")
  }
}

pub fn refuse_if_blocked(book: Book, blocks: [Block]) {
  if blocks.is_empty() { return }
  fail calls.invalid(blocks.map(block => book.explain(block)).join(" ")).with_code("blocked")
}
