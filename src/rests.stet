// The dispatcher's breaks and suspensions, during which a route isn't checked.
import calls { Seen }
import time
import server/backend { Staff, Tx }
import ../share/network { Route }
import ../share/request { read_break }
import ../share/rest { DailyBreak }
import ./bookings { check_all_still_fit, current_book }
import ./state { State }

export mutation set_break(
  staff: Staff,
  edit db: State,
  edit tx: Tx,
  seen: Seen<Route>,
  start: time.TimeOfDay,
  end: time.TimeOfDay,
) {
  save_break(staff, edit db, tx, seen, read_break(start, end))
}

export mutation remove_break(staff: Staff, edit db: State, edit tx: Tx, seen: Seen<Route>) {
  save_break(staff, edit db, tx, seen, none)
}

fn save_break(staff: Staff, edit db: State, tx: Tx, seen: Seen<Route>, daily_break: DailyBreak?) {
  seen.check_unchanged(db.route_to_change(staff, seen.value.id))
  before = current_book(db, tx)
  db.put_break(staff, seen.value.id, daily_break)
  check_all_still_fit(before, db, tx)
}
