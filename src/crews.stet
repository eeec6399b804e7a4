// The crews, and who is in each. Putting someone in a crew is what lets them in.
import calls { Edit }
import extra/text_order
import server/backend { Staff, Tx, User }
import ../share/crew { Crew, CrewDetails }
import ./state { State }

export query list(user: User, db: State) -> List<Crew> {
  var found = db.all_crews(db.viewer(user))
  text_order.sort_by(edit found, crew => crew.details.name)
  found
}

export mutation add(staff: Staff, edit db: State, edit tx: Tx, details: CrewDetails) -> Text {
  id = tx.new_id()
  db.put_crew(staff, id, details)
  id
}

export mutation change(
  staff: Staff,
  edit db: State,
  id: Text,
  typed: Edit<CrewDetails>,
) -> CrewDetails {
  details = typed.over(db.crew_to_change(staff, id))
  db.put_crew(staff, id, details)
  details
}

// With no crew, a member is locked out again. Their crew's bookings stay.
export mutation assign(staff: Staff, edit db: State, edit tx: Tx, person_id: Text, crew_id: Text?) {
  if tx.members.get(person_id) is none { fail calls.not_found("That account is gone.") }
  db.set_crew_of(staff, person_id, crew_id)
}
