// These run after every change, whichever mutation made it. If one is broken, nothing is saved. A
// rule that has a `proved require` line is also proved for every mutation.
part of state

pub State is saved_state.Stored {
  keeps_members = true
  keeps_jobs = true
  staff_role = Role.dispatcher.rank()  // The lowest rank for an export that takes `Staff`.

  fn rules(before: State, after: State, edit tx: saved_state.Tx) {
    // A new table won't compile until it's listed here.
    State { names, crews, crew_ids, sections: _, routes: _, bookings: _, suspensions: _ } = after
    is_dispatcher = tx.role >= Role.dispatcher.rank()

    only_own_name = names.all_changes(before.names, (member_id, _, _) => member_id == tx.user_id)
    tx.guard_rule("only a dispatcher can set someone else's name", only_own_name or is_dispatcher)

    same_crews = crews.all_changes(before.crews, (_, _, _) => false)
      and crew_ids.all_changes(before.crew_ids, (_, _, _) => false)
    kept_crews = tx.keeps_rule("only a dispatcher changes the crews", same_crews or is_dispatcher)
    proved require kept_crews

    same_network = has_same_network(before, after)
    kept_network =
      tx.keeps_rule("only a dispatcher changes the network", same_network or is_dispatcher)
    proved require kept_network

    // A route that lacks a section can't be measured.
    is_measurable = same_network or after.has_whole_routes()
    tx.guard_rule("a route's sections are listed", is_measurable)
    if is_measurable { battery_rule(before, after, edit tx) }

    booking_rules(before, after, edit tx)
    suspension_rules(before, after, edit tx)
    listed_section_rules(before, after, edit tx)
    if is_measurable { joined_route_rule(before, after, edit tx) }

    // The invariants look at the rows that changed, and this is about the whole book.
    if not tx.skips_proof {
      proved require if before.has_readable_book() { after.has_readable_book() }
    }
  }

  // A release also tests these on the rows that it starts with.
  fn invariants(before: State, after: State, edit checks: saved_state.Checks) {
    State { crews, crew_ids, sections, bookings, .. } = after

    are_kept = crews.all_changes(before.crews, (id, _, _) => crews.has(id))
      and sections.all_changes(before.sections, (id, _, _) => sections.has(id))
    kept_rows = checks.keeps_rule("a crew or a section keeps its row", are_kept)
    proved require kept_rows

    are_in_crews = crew_ids.all_new_values(before.crew_ids, id => copy id, id => crews.has(id))
    kept_members = checks.keeps_rule("a person's crew exists", are_in_crews)
    proved require kept_members

    // A proof starts from any rows at all, so it can't ask a change to mend one that was wrong.
    are_readable = bookings.all_changes(before.bookings, (number, old_row, new_row) => {
      new_row is not some(saved)
        or after.can_read(number, saved)
        or (old_row is some(was) and not before.can_read(number, was))
    })

    kept_readable =
      checks.keeps_rule("a booking's number, crew and sections are real", are_readable)
    proved require kept_readable

    are_listed = has_same_network(before, after) or after.has_whole_routes()
    checks.guard_rule("a route's sections are listed", are_listed)
  }
}

fn has_same_network(before: State, after: State) -> Bool {
  after.sections.all_changes(before.sections, (_, _, _) => false)
    and after.routes.all_changes(before.routes, (_, _, _) => false)
    and after.suspensions.all_changes(before.suspensions, (_, _, _) => false)
}

pub proof fn new_state_is_valid() {
  claim State {}.has_readable_book()
  claim every now: Moment {
    State {}.is_plan_safe_from(now) and every id: Text { not State {}.is_held(id, now) }
  }
}
