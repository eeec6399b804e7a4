// The dispatcher's list of trolleybus routes.
import calls { Edit, Seen }
import server/backend { Staff, Tx }
import ../share/network { Route, RouteDetails }
import ./network_change { change_if_all_fit }
import ./state { State }

export mutation add(staff: Staff, edit db: State, edit tx: Tx, details: RouteDetails) -> Text {
  id = tx.new_id()
  save(staff, edit db, tx, id, details)
  id
}

export mutation change(
  staff: Staff,
  edit db: State,
  edit tx: Tx,
  id: Text,
  typed: Edit<RouteDetails>,
) -> RouteDetails {
  details = typed.over(db.route_to_change(staff, id).details)
  save(staff, edit db, tx, id, details)
  details
}

export mutation remove(staff: Staff, edit db: State, seen: Seen<Route>) {
  id = seen.value.id
  seen.check_unchanged(db.route_to_change(staff, id))
  db.remove_route(staff, id)
}

fn save(staff: Staff, edit db: State, tx: Tx, id: Str, details: RouteDetails) {
  if details.section_ids.is_empty() { fail calls.invalid("A route needs at least one section.") }
  if details.section_ids.any(section_id => not db.has_section(staff, section_id)) {
    fail calls.invalid("One of those sections has been removed. Take it off the route.")
  }

  change_if_all_fit(edit db, tx, draft => draft.put_route(staff, id, details))
}
