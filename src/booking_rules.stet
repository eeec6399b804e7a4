// The rules about bookings, which rules.stet runs after every change.
part of state

fn booking_rules(before: State, after: State, edit tx: saved_state.Tx) {
  bookings = after.bookings

  own_crew = before.crew_ids.get(tx.user_id)
  only_own = bookings.all_changes(before.bookings, (_, old_row, new_row) => {
    new_row?.booking.crew_id == own_crew
      and (old_row is none or old_row?.booking.crew_id == own_crew)
  })

  kept_own = tx.keeps_rule(
    "only its crew or a dispatcher changes a booking",
    only_own or tx.role >= Role.dispatcher.rank(),
  )
  proved require kept_own

  is_recorded = bookings.all_changes(before.bookings, (_, old_row, new_row) => {
    new_row is some(saved) and adds_event(old_row?.history else [], saved.history, tx)
  })

  kept_recorded = tx.keeps_rule("every step is recorded, and nothing is erased", is_recorded)
  proved require kept_recorded

  stays_off = bookings.all_changes(before.bookings, (_, old_row, new_row) => {
    old_row is not some(was)
      or was.booking.status is not :off(_)
      or (new_row is some(saved) and is_still_off_or_released(was.booking, saved.booking, tx.now))
      or (new_row is some(saved)
        and saved.history.last()?.step == Step.handed_back
        and keeps_only_some_off(was.booking, saved.booking))
  })

  kept_off =
    tx.keeps_rule("wire that's off stays off until it's released or handed back", stays_off)
  proved require kept_off

  is_in_hours = bookings.all_changes(before.bookings, (_, old_row, new_row) => {
    new_row?.booking.status is not some(:off(_))
      or old_row?.booking.status is some(:off(_))
      or (old_row is some(was)
        and new_row is some(saved)
        and goes_off_as_booked(was.booking, saved.booking, tx.now))
  })

  kept_hours = tx.keeps_rule("wire is only switched off as it was booked", is_in_hours)
  proved require kept_hours

  // This isn't an invariant, since longer bookings were saved before there was a limit.
  is_in_limit = bookings.all_changes(before.bookings, (_, old_row, new_row) => {
    new_row is not some(saved)
      or (old_row is some(was) and takes_nothing_new(was.booking.plan, saved.booking.plan))
      or ends_within_31_days(saved.booking, tx.now)
  })

  kept_limit = tx.keeps_rule("a booking only takes more if it ends within 31 days", is_in_limit)
  proved require kept_limit

  was_off = bookings.all_changes(before.bookings, (_, old_row, new_row) => {
    new_row?.booking.status is not some(:released(..)) or old_row?.booking.status is some(:off(_))
  })

  kept_release = tx.keeps_rule("only wire that's off is released", was_off)
  proved require kept_release

  stays_closed = bookings.all_old_rows(before.bookings, was => is_unfinished(was.booking, tx.now))
  kept_closed = tx.keeps_rule("a released, canceled or lapsed booking never changes", stays_closed)
  proved require kept_closed

  is_truthful = bookings.all_changes(before.bookings, (_, old_row, new_row) => {
    new_row is some(saved)
      and saved.history.last() is some(event)
      and event.plan == saved.booking.plan
      and describes(event.step, old_row?.booking, saved.booking)
  })

  kept_truthful = tx.keeps_rule("the history says what was done", is_truthful)
  proved require kept_truthful
}

fn is_still_off_or_released(was: Booking, booking: Booking, now: Moment) -> Bool {
  booking.crew_id == was.crew_id
    and booking.plan.section_ids == was.plan.section_ids
    and booking.plan.start == was.plan.start
    and match booking.status {
      :off(_) => booking.status == was.status and booking.plan.end >= was.plan.end
      :released(since, until) =>
        was.status == :off(since) and until == now and booking.plan.end == was.plan.end
      :booked | :canceled => false
    }
}

// It has lost a section but not all of them, and nothing else about it has changed.
fn keeps_only_some_off(was: Booking, booking: Booking) -> Bool {
  (had, has) = (was.plan.section_ids, booking.plan.section_ids)
  was.status is :off(_)
    and booking == Booking { ..was, plan: Plan { ..was.plan, section_ids: has } }
    and not has.is_empty()
    and has.all(id => had.has(id))
    and had.any(id => not has.has(id))
}

fn goes_off_as_booked(was: Booking, booking: Booking, now: Moment) -> Bool {
  was.status is :booked
    and was.plan.start <= now < was.plan.end
    and booking == Booking { ..was, status: :off(now) }
}

fn takes_nothing_new(was: Plan, plan: Plan) -> Bool {
  was.start <= plan.start
    and plan.end <= was.end
    and plan.section_ids.all(id => was.section_ids.has(id))
}

// Wire that's off can only be extended, and that counts from today.
fn ends_within_31_days(booking: Booking, now: Moment) -> Bool {
  first = if booking.status is :off(_) { now } else { booking.plan.start }
  time.days_between(prague.day_of(first), prague.day_of(booking.plan.end)) <= 31
}

// This doesn't use `Booking.phase`, so a slip there can't fool both a mutation and a rule.
fn is_unfinished(booking: Booking, now: Moment) -> Bool {
  booking.status is :off(_) or (booking.status is :booked and now < booking.plan.end)
}

// Whether `step` is the word for turning `earlier` into `booking`.
fn describes(step: Step, earlier: Booking?, booking: Booking) -> Bool {
  was = earlier else return step is :reserved and booking.status is :booked

  // A line of the history doesn't name the crew, so no step could say that it had changed.
  if booking.crew_id != was.crew_id { return false }
  match step {
    :reserved => false
    :changed => was.status is :booked and booking.status is :booked
    :switched_off => was.status is :booked and booking.status is :off(_)
    :extended => booking.status is :off(_) and booking.plan.end > was.plan.end
    :handed_back => keeps_only_some_off(was, booking)
    :released => booking.status is :released(..)
    :canceled => booking.status is :canceled and booking.plan == was.plan
  }
}

fn adds_event(earlier: [Event], history: [Event], tx: saved_state.Tx) -> Bool {
  history.last() is some(event)
    and event.user_id == tx.user_id
    and event.at == tx.now
    and history[..history.size - 1] == earlier
}
