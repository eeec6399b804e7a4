// The dispatcher's list of the sections of wire.
import calls { Edit, Seen }
import server/backend { Staff, Tx }
import ../share/network { Section, SectionDetails }
import ../share/words
import ./state { SavedSection, State }

export mutation add(staff: Staff, edit db: State, edit tx: Tx, details: SectionDetails) -> Text {
  id = tx.new_id()
  db.put_section(staff, id, SavedSection { details })
  id
}

export mutation change(
  staff: Staff,
  edit db: State,
  id: Text,
  typed: Edit<SectionDetails>,
) -> SectionDetails {
  details = typed.over(db.section_to_change(staff, id))
  db.put_section(staff, id, SavedSection { details })
  details
}

export mutation remove(staff: Staff, edit db: State, seen: Seen<Section>) {
  id = seen.value.id
  details = db.section_to_change(staff, id)
  seen.check_unchanged(Section { id, details })

  routes = db.network_to_change(staff).routes_through(id).map(route => route.details.name)
  if not routes.is_empty() {
    fail calls.invalid("Take this section off {words.named("route", routes)} first.")
  }

  db.put_section(staff, id, SavedSection { details, is_removed: true })
}
