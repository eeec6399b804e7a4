// The dispatcher's list of the sections of wire.
import calls { Edit, Seen }
import server/backend { Staff, Tx }
import ../share/book { Book }
import ../share/network { Section, SectionDetails }
import ../share/words
import ./network_change { change_if_all_fit }
import ./state { SavedSection, State }

export mutation add(staff: Staff, edit db: State, edit tx: Tx, details: SectionDetails) -> Text {
  id = tx.new_id()
  db.put_section(staff, id, SavedSection { details })
  id
}

export mutation change(
  staff: Staff,
  edit db: State,
  edit tx: Tx,
  id: Text,
  typed: Edit<SectionDetails>,
) -> SectionDetails {
  details = typed.over(db.section_to_change(staff, id))
  change_if_all_fit(edit db, tx, draft => draft.put_section(staff, id, SavedSection { details }))
  details
}

export mutation remove(staff: Staff, edit db: State, edit tx: Tx, seen: Seen<Section>) {
  id = seen.value.id
  details = db.section_to_change(staff, id)
  seen.check_unchanged(Section { id, details })
  check_unused(db.book(db.changer(tx), tx.now), id)
  db.put_section(staff, id, SavedSection { details, is_removed: true })
}

fn check_unused(book: Book, id: Str) {
  routes = book.network.routes_through(id).map(route => route.details.name)
  if not routes.is_empty() {
    fail calls.invalid("Take this section off {words.named("route", routes)} first.")
  }

  numbers = book.open.filter(it => it.booking.plan.section_ids.has(id)).map(it => it.booking.number)
  if not numbers.is_empty() {
    fail calls.invalid("This section is still in {book.mention_all(numbers)}.")
  }
}
