// The rules about bookings, which rules.stet runs after every change.
part of state

fn battery_rule(before: State, after: State, edit tx: saved_state.Tx) {
  bookings = after.bookings

  // Ending a booking only brings wire back, which battery.less_dead_wire_is_safe proves is safe.
  only_ends_bookings = has_same_network(before, after)
    and bookings.all_changes(
      before.bookings,
      (_, _, new) => new?.booking.status is some(:released(..) | :canceled),
    )
  tx.guard_rule(
    "no stretch in the plan is too long",
    only_ends_bookings or after.has_safe_plan(tx.now),
  )
}

fn booking_rules(before: State, after: State, edit tx: saved_state.Tx) {
  bookings = after.bookings

  own_crew = before.crew_ids.get(tx.user_id)
  only_own = bookings.all_changes(before.bookings, (_, old_row, new_row) => {
    new_row?.booking.crew_id == own_crew
      and (old_row is none or old_row?.booking.crew_id == own_crew)
  })

  kept_own = tx.keeps_rule(
    "only its crew or a dispatcher changes a booking",
    only_own or tx.role >= Role.dispatcher.rank(),
  )
  proved require kept_own

  is_recorded = bookings.all_changes(before.bookings, (_, old_row, new_row) => {
    new_row is some(saved) and adds_event(old_row?.history else [], saved.history, tx)
  })

  kept_recorded = tx.keeps_rule("every step is recorded, and nothing is erased", is_recorded)
  proved require kept_recorded
}

// This reads every row that could matter for itself, so a slip in `Booking.phase` can't fool it.
fn State.has_safe_plan(self, now: Moment) -> Bool {
  outages = @bookings
    .all_by(it => it.over_at)
    .after(now)
    .map(row => row.value().booking)
    .filter(booking => booking.status is :booked | :off(_))
    .map(booking => Outage {
      section_ids: booking.plan.section_ids,
      start: booking.plan.start,
      end: booking.plan.end,
    })

  battery.is_safe_plan(battery.lines_of(@current_network()), outages, now)
}

fn adds_event(earlier: [Event], history: [Event], tx: saved_state.Tx) -> Bool {
  history.last() is some(event)
    and event.user_id == tx.user_id
    and event.at == tx.now
    and history[..history.size - 1] == earlier
}
