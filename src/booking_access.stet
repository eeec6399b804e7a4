// Every viewer may read every booking, since any of them may block theirs. A booking is changed
// only by its own crew or by a dispatcher.
part of state

fn Viewer.acts_for(self, crew_id: Str) -> Bool { @is_dispatcher or @crew_id == crew_id }

pub fn State.book(self, viewer: Viewer, now: Moment) -> Book {
  // Whoever is looking, the book has the whole network, and every booking and suspension that
  // isn't over.
  claim @is_shown_by(result.network) and @has_suspensions_after(now, result.suspensions)
  claim every number: Int {
    if now < forever
        and @bookings.row(number) is some(saved)
        and is_unfinished(saved.booking, now) {
      any shutdown in result.open { shutdown.booking == saved.booking }
    }
  }

  claim every shutdown in result.open {
    is_unfinished(shutdown.booking, now) and @is_saved(shutdown.booking)
  }

  open = @open_bookings(now).map(booking => @shutdown_for(viewer, booking))
  Book { network: @current_network(), suspensions: @suspensions_after(now), open, now }
}

spec fn State.is_saved(self, booking: Booking) -> Bool {
  any number: Int { @bookings.row(number)?.booking == booking }
}

pub fn State.released_during(self, _viewer: Viewer, span: DaySpan) -> List<PastOutage> {
  // It finds every released booking whose wire was off at some time in the span, and no other.
  claim every number: Int {
    if @bookings.row(number) is some(saved) and was_released_after_work_in(saved.booking, span) {
      any past in result { is_release_of(saved.booking, past) }
    }
  }

  claim every past in result {
    any booking: Booking {
      @is_saved(booking)
        and was_released_after_work_in(booking, span)
        and is_release_of(booking, past)
    }
  }

  recent = @bookings.all_by(it => it.over_at).after(span.start).values().map(saved => saved.booking)
  prove every number: Int {
    if @bookings.row(number) is some(saved) and was_released_after_work_in(saved.booking, span) {
      recent.has(saved.booking)
    }
  }

  prove every booking in recent { @is_saved(booking) }

  finished = recent.filter(
    booking => booking.status is :released(since, until) and span.start < until and since < span.end
  )
  finished.map(booking => @release_of(booking))
}

fn State.release_of(self, booking: Booking) -> PastOutage {
  claim is_release_of(booking, result)

  :released(since, until) = booking.status else panic("only released bookings are passed")
  PastOutage {
    booking_number: booking.number,
    crew_name: @crew_of(booking).name,
    outage: Outage { section_ids: booking.plan.section_ids, start: since, end: until },
    ending: :released,
  }
}

spec fn is_release_of(booking: Booking, past: PastOutage) -> Bool {
  past.ending is :released
    and past.booking_number == booking.number
    and past.outage.section_ids == booking.plan.section_ids
    and booking.status == :released(past.outage.start, past.outage.end)
}

spec fn was_released_after_work_in(booking: Booking, span: DaySpan) -> Bool {
  booking.status is :released(since, until) and since < span.end and span.start < until
}

// The wire that was off at some time in the span, and that has since been handed back.
pub fn State.handed_back_during(self, _viewer: Viewer, span: DaySpan) -> List<PastOutage> {
  // It finds every such hand-back, and nothing else.
  claim every number: Int {
    if @bookings.row(number) is some(saved) {
      every index in 0..saved.history.size {
        if saved.hands_back_after_work_in(index, span) {
          any part in result { saved.is_shown_as(index, part) }
        }
      }
    }
  }

  claim every part in result {
    any number: Int {
      @bookings.row(number) is some(saved) and any index in 0..saved.history.size {
        saved.hands_back_after_work_in(index, span) and saved.is_shown_as(index, part)
      }
    }
  }

  recent = @bookings.all_by(it => it.last_hand_back).after(span.start).values()
  prove every number: Int {
    if @bookings.row(number) is some(saved) {
      every index in 0..saved.history.size {
        if saved.hands_back_after_work_in(index, span) { recent.has(saved) }
      }
    }
  }

  parts = recent.flat_map(saved => saved.parts_handed_back(span, @crew_of(saved.booking).name))
  prove every saved in recent {
    every index in 0..saved.history.size {
      if saved.hands_back_after_work_in(index, span) {
        any part in parts { saved.is_shown_as(index, part) }
      }
    }
  }

  parts
}

fn SavedBooking.parts_handed_back(self, span: DaySpan, crew_name: Str) -> List<PastOutage> {
  claim every index in 0..@history.size {
    if @hands_back_after_work_in(index, span) {
      any part in result { @is_shown_as(index, part) }
    }
  }

  claim every part in result {
    any index in 0..@history.size {
      @hands_back_after_work_in(index, span) and @is_shown_as(index, part)
    }
  }

  (:off(since) | :released(since, _)) = @booking.status else return []
  var parts = List<PastOutage>()
  for index, event in @history {
    if event.step is :handed_back and since < span.end and span.start < event.at {
      outage = Outage { section_ids: handed_back_by(@history, index), start: since, end: event.at }
      parts.push(PastOutage {
        booking_number: @booking.number,
        crew_name,
        outage,
        ending: :handed_back,
      })
    }
  }

  parts
}

spec fn SavedBooking.hands_back_after_work_in(self, index: Int, span: DaySpan) -> Bool {
  0 <= index < @history.size
    and @history[index].step is :handed_back
    and @booking.status is :off(since) | :released(since, _)
    and since < span.end
    and span.start < @history[index].at
}

// The part has the sections that the booking lost at that step, as off from the start until then.
spec fn SavedBooking.is_shown_as(self, index: Int, part: PastOutage) -> Bool {
  0 <= index < @history.size
    and part.ending is :handed_back
    and part.booking_number == @booking.number
    and @booking.status is :off(since) | :released(since, _)
    and (part.outage.start, part.outage.end) == (since, @history[index].at)
    and every id: Text {
      part.outage.section_ids.has(id) == is_lost_at(@history, index, id)
    }
}

spec fn is_lost_at(history: [Event], index: Int, section_id: Text) -> Bool {
  0 < index < history.size
    and history[index - 1].plan.section_ids.has(section_id)
    and not history[index].plan.section_ids.has(section_id)
}

// The sections that the step at `index` handed back. Any other kind of step has none.
pub fn handed_back_by(history: [Event], index: Int) -> SectionIds {
  if index == 0 or history[index].step is not :handed_back { return [] }
  kept = Set.of(history[index].plan.section_ids)
  history[index - 1].plan.section_ids.filter(id => not kept.has(id))
}

pub fn State.starting_between(
  self,
  viewer: Viewer,
  start: Moment,
  end: Moment,
) -> List<(Shutdown, List<Event>)> {
  @bookings.all_by(it => it.start).from(start).before(end).map(row => {
    saved = row.value()
    (@shutdown_for(viewer, saved.booking), saved.history)
  })
}

pub fn State.with_history(self, viewer: Viewer, number: Int) -> (Shutdown, List<Event>) {
  saved = @bookings.get(number) else fail calls.not_found("There's no booking #{number}.")
  (@shutdown_for(viewer, saved.booking), saved.history)
}

fn State.shutdown_for(self, viewer: Viewer, booking: Booking) -> Shutdown {
  Shutdown { booking, crew: @crew_of(booking), may_act: viewer.acts_for(booking.crew_id) }
}

fn State.crew_of(self, booking: Booking) -> CrewDetails {
  @crews.get(booking.crew_id)?.details else panic("a booking's crew exists")
}

// These are in the order of their numbers.
fn State.open_bookings(self, now: Moment) -> List<Booking> {
  // It finds every booking that's off, or whose hours aren't over, and no other.
  claim every number: Int {
    if now < forever
        and @bookings.row(number) is some(saved)
        and is_unfinished(saved.booking, now) {
      result.has(saved.booking)
    }
  }

  claim every booking in result { is_unfinished(booking, now) and @is_saved(booking) }

  recent = @bookings.all_by(it => it.over_at).after(now).values().map(saved => saved.booking)
  prove every number: Int {
    if now < forever
        and @bookings.row(number) is some(saved)
        and is_unfinished(saved.booking, now) {
      recent.has(saved.booking)
    }
  }

  prove every booking in recent { @is_saved(booking) }

  recent.filter(booking => booking.is_open(now)).sorted_by(booking => booking.number)
}

pub fn State.check_acts_for(self, viewer: Viewer, crew_id: Str) {
  if not viewer.acts_for(crew_id) {
    fail calls.forbidden("Only that crew or a dispatcher can do that.")
  }

  if not @crews.has(crew_id) { fail calls.invalid("Choose a crew.") }
}

pub fn State.booking_to_change(self, viewer: Viewer, number: Int) -> Booking {
  saved = @bookings.get(number) else fail calls.not_found("There's no booking #{number}.")
  @check_acts_for(viewer, saved.booking.crew_id)
  saved.booking
}

// No booking is ever removed, so they're numbered in order.
pub fn State.add_booking(edit self, tx: saved_state.Tx, crew_id: Str, take plan: Plan) -> Int {
  number = @bookings.size() + 1
  event = Event { step: :reserved, at: tx.now, user_id: tx.user_id, plan }
  booking = Booking { number, crew_id, plan, status: :booked }
  @bookings.insert(number, SavedBooking { booking, history: [event] })
  number
}

pub fn State.record(
  edit self,
  tx: saved_state.Tx,
  number: Int,
  step: Step,
  take plan: Plan,
  status: Status,
) {
  var saved = @bookings.get(number) else panic("it has just been read")
  saved.history.push(Event { step, at: tx.now, user_id: tx.user_id, plan })
  saved.booking.plan = plan
  saved.booking.status = status
  @bookings.put(number, saved)
}
