// The rules about rows that name other rows. Reading a booking would panic if what it names were
// gone, and a route that lacks a section couldn't be measured.
part of state

// These are invariants, so a release also tests them on the rows that it starts with.
fn reference_invariants(before: State, after: State, edit checks: saved_state.Checks) {
  State { crews, crew_ids, sections, bookings, .. } = after

  are_kept = crews.all_changes(before.crews, (id, _, _) => crews.has(id))
    and sections.all_changes(before.sections, (id, _, _) => sections.has(id))
  kept_rows = checks.keeps_rule("a crew or a section keeps its row", are_kept)
  proved require kept_rows

  are_in_crews = crew_ids.all_new_values(before.crew_ids, id => copy id, id => crews.has(id))
  kept_members = checks.keeps_rule("a person's crew exists", are_in_crews)
  proved require kept_members

  // A proof starts from any rows at all, so it can't ask a change to mend one that was wrong.
  are_readable = bookings.all_changes(before.bookings, (number, old_row, new_row) => {
    new_row is not some(saved)
      or after.can_read(number, saved)
      or (old_row is some(was) and not before.can_read(number, was))
  })

  kept_readable = checks.keeps_rule("a booking's number, crew and sections are real", are_readable)
  proved require kept_readable
}

fn State.can_read(self, number: Int, saved: SavedBooking) -> Bool {
  claim result == @is_readable(number, saved)

  saved.booking.number == number
    and @crews.has(saved.booking.crew_id)
    and saved.booking.plan.section_ids.all(id => @sections.has(id))
    and saved.history.all(event => event.plan.section_ids.all(id => @sections.has(id)))
}

spec fn State.is_readable(self, number: Int, saved: SavedBooking) -> Bool {
  saved.booking.number == number
    and @crews.row(saved.booking.crew_id) is not none
    and every id in saved.booking.plan.section_ids { @sections.row(id) is not none }
    and every event in saved.history {
      every id in event.plan.section_ids { @sections.row(id) is not none }
    }
}

spec fn State.has_readable_book(self) -> Bool {
  every number: Int {
    if @bookings.row(number) is some(saved) { @is_readable(number, saved) }
  }
}

pub proof fn new_book_is_readable() { claim State {}.has_readable_book() }

// Wire that's booked or off has to stay on the diagram, which leaves out removed sections.
fn listed_section_rules(before: State, after: State, edit tx: saved_state.Tx) {
  books_listed = after.bookings.all_new_values(
    before.bookings,
    saved => copy saved.booking.plan.section_ids,
    ids => ids.all(id => after.is_listed(id)),
  )

  removes_unused = after.sections.all_changes(before.sections, (id, _, _) => {
    after.is_listed(id) or not after.is_taken(id, tx.now)
  })

  kept_listed =
    tx.keeps_rule("an open booking's sections are listed", books_listed and removes_unused)
  proved require kept_listed
}

fn State.is_listed(self, section_id: Str) -> Bool { @sections.get(section_id)?.is_removed == false }

fn State.is_taken(self, section_id: Str, now: Moment) -> Bool {
  @open_bookings(now).any(booking => booking.plan.section_ids.has(section_id))
}

fn State.has_whole_routes(self) -> Bool {
  @routes.all().values().all(route => route.details.section_ids.all(id => @is_listed(id)))
}
