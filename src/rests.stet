// The dispatcher's breaks and suspensions, during which a route isn't checked.
import calls { Seen }
import time
import server/backend { Staff, Tx }
import ../share/hours { Hours }
import ../share/network { Route }
import ../share/rest { DailyBreak, Reason, Suspension }
import ../share/rest_hours { read_break, read_suspension, read_suspension_end }
import ./network_change { change_if_all_fit }
import ./state { State }

export mutation set_break(
  staff: Staff,
  edit db: State,
  edit tx: Tx,
  seen: Seen<Route>,
  start: time.TimeOfDay,
  end: time.TimeOfDay,
) {
  save_break(staff, edit db, tx, seen, read_break(start, end))
}

export mutation remove_break(staff: Staff, edit db: State, edit tx: Tx, seen: Seen<Route>) {
  save_break(staff, edit db, tx, seen, none)
}

fn save_break(staff: Staff, edit db: State, tx: Tx, seen: Seen<Route>, daily_break: DailyBreak?) {
  seen.check_unchanged(db.route_to_change(staff, seen.value.id))
  change_if_all_fit(edit db, tx, draft => draft.put_break(staff, seen.value.id, daily_break))
}

// This only adds rest, so it isn't checked for room.
export mutation suspend(
  staff: Staff,
  edit db: State,
  edit tx: Tx,
  route_id: Text,
  hours: Hours,
  reason: Reason,
) {
  route = db.route_to_change(staff, route_id)
  (start, end) = read_suspension(hours, tx.now)
  db.add_suspension(staff, tx, route, reason, start, end)
}

export mutation change_end(
  staff: Staff,
  edit db: State,
  edit tx: Tx,
  seen: Seen<Suspension>,
  day: time.Date,
  clock: time.TimeOfDay,
) {
  saved = open_suspension(staff, db, tx.now, seen)
  end = read_suspension_end(saved.start, day, clock, tx.now)
  if end == saved.end { return }
  (number, moved) = (seen.value.number, Suspension { ..saved, end })
  change_if_all_fit(edit db, tx, draft => {
    draft.record_suspension(staff, tx, number, :end_changed, moved)
  })
}

export mutation call_off(staff: Staff, edit db: State, edit tx: Tx, seen: Seen<Suspension>) {
  called_off = Suspension { ..open_suspension(staff, db, tx.now, seen), called_off_at: tx.now }
  change_if_all_fit(edit db, tx, draft => {
    draft.record_suspension(staff, tx, seen.value.number, :called_off, called_off)
  })
}

fn open_suspension(staff: Staff, db: State, now: Moment, seen: Seen<Suspension>) -> Suspension {
  saved = db.suspension_to_change(staff, seen.value.number)
  if saved.called_off_at is not none { fail calls.invalid("That suspension has been called off.") }
  if saved.end <= now {
    fail calls.invalid("That suspension is over. Make a new one.")
  }

  seen.check_unchanged(saved)
  saved
}
