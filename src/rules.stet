// These run after every change, whichever mutation made it. If one is broken, nothing is saved. A
// rule that has a `proved require` line is also proved for every mutation.
part of state

pub State is saved_state.Stored {
  keeps_members = true
  keeps_jobs = true
  staff_role = Role.dispatcher.rank()  // The lowest rank for an export that takes `Staff`.

  fn rules(before: State, after: State, edit tx: saved_state.Tx) {
    // A new table won't compile until it's listed here.
    State { names, crews, crew_ids, sections, routes } = after
    is_dispatcher = tx.role >= Role.dispatcher.rank()

    only_own_name = names.all_changes(before.names, (member_id, _, _) => member_id == tx.user_id)
    tx.guard_rule("only a dispatcher can set someone else's name", only_own_name or is_dispatcher)

    same_crews = crews.all_changes(before.crews, (_, _, _) => false)
      and crew_ids.all_changes(before.crew_ids, (_, _, _) => false)
    kept_crews = tx.keeps_rule("only a dispatcher changes the crews", same_crews or is_dispatcher)
    proved require kept_crews

    same_network = sections.all_changes(before.sections, (_, _, _) => false)
      and routes.all_changes(before.routes, (_, _, _) => false)
    kept_network =
      tx.keeps_rule("only a dispatcher changes the network", same_network or is_dispatcher)
    proved require kept_network
  }

  // A release also tests these on the rows that it starts with.
  fn invariants(before: State, after: State, edit checks: saved_state.Checks) {
    State { sections, routes, .. } = after

    are_listed = routes.all_new_values(
      before.routes,
      route => route.details.section_ids,
      ids => ids.all(id => after.has_section(id)),
    )
    checks.guard_rule("a route's sections are listed", are_listed)

    are_unused = sections.all_changes(
      before.sections,
      (id, _, _) => after.has_section(id) or not after.uses_section(id),
    )
    checks.guard_rule("a section that's in use isn't removed", are_unused)
  }
}

fn State.has_section(self, id: Str) -> Bool { @sections.get(id)?.is_removed == false }

fn State.uses_section(self, id: Str) -> Bool {
  @routes.all().values().any(route => route.details.section_ids.has(id))
}
