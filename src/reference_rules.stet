// What the rules ask of rows that name other rows. Reading a booking would panic if what it names
// were gone, and a route that lacks a section couldn't be measured.
part of state

fn State.can_read(self, number: Int, saved: SavedBooking) -> Bool {
  claim result == @is_readable(number, saved)

  saved.booking.number == number
    and @crews.has(saved.booking.crew_id)
    and saved.booking.plan.section_ids.all(id => @sections.has(id))
    and saved.history.all(event => event.plan.section_ids.all(id => @sections.has(id)))
}

spec fn State.is_readable(self, number: Int, saved: SavedBooking) -> Bool {
  saved.booking.number == number
    and @crews.row(saved.booking.crew_id) is not none
    and every id in saved.booking.plan.section_ids { @sections.row(id) is not none }
    and every event in saved.history {
      every id in event.plan.section_ids { @sections.row(id) is not none }
    }
}

spec fn State.has_readable_book(self) -> Bool {
  every number: Int {
    if @bookings.row(number) is some(saved) { @is_readable(number, saved) }
  }
}

// Wire that's booked or off has to stay on the diagram, which leaves out removed sections.
fn listed_section_rules(before: State, after: State, edit tx: saved_state.Tx) {
  books_listed = after.bookings.all_new_values(
    before.bookings,
    saved => copy saved.booking.plan.section_ids,
    ids => ids.all(id => after.is_listed(id)),
  )

  removes_unused = after.sections.all_changes(before.sections, (id, _, _) => {
    after.is_listed(id) or not after.is_taken(id, tx.now)
  })

  kept_listed =
    tx.keeps_rule("an open booking's sections are listed", books_listed and removes_unused)
  proved require kept_listed
}

fn State.is_listed(self, section_id: Str) -> Bool { @sections.get(section_id)?.is_removed == false }

fn State.is_taken(self, section_id: Str, now: Moment) -> Bool {
  @open_bookings(now).any(booking => booking.plan.section_ids.has(section_id))
}

spec fn State.has_listed_routes(self) -> Bool {
  every route_id: Text {
    if @routes.row(route_id)?.details is some(route) {
      every id in route.section_ids { @sections.row(id)?.is_removed == false }
    }
  }
}

fn State.has_whole_routes(self) -> Bool {
  claim result == @has_listed_routes()

  @routes.all().values().all(route => route.details.section_ids.all(id => @is_listed(id)))
}

// This isn't an invariant, since a stop is renamed one section at a time.
fn joined_route_rule(before: State, after: State, edit tx: saved_state.Tx) {
  are_joined = after.routes.all_new_values(
    before.routes,
    saved => (saved.details.section_ids, saved.details.ends),
    ((ids, ends)) => after.break_along(ids, ends) is none,
  )

  kept_joined = tx.keeps_rule("a route only gets sections and ends that join up", are_joined)
  proved require kept_joined
}

fn State.break_along(self, section_ids: [Text], ends: Ends) -> Text? {
  claim (result is none) == joins_up(@saved_sections(section_ids), ends)

  stops.break_in(stops.passes(@saved_sections(section_ids)), ends)
}

// This lets a proof see that a mutation and the rule get the same answer.
spec fn joins_up(sections: [Section], ends: Ends) -> Bool {
  opaque

  stops.break_in(stops.passes(sections), ends) is none
}
