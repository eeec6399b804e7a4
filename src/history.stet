// The whole book, a month at a time, and each booking's and suspension's own history.
import fields
import time
import server/backend { Now, User }
import ../share/book { Book, Shutdown }
import ../share/booking { Phase, Plan, Step }
import ../share/prague
import ../share/rest { Suspension, SuspensionStep }
import ./account
import ./state { Event, State, Viewer, handed_back_by }
import ./wires { book_for, pulse }

pub data Entry {
  number: Int,
  start: Moment,
  period: Text,
  sections: Text,
  work: Text,
  crew: Text,
  phase: Phase,
}

pub Entry is fields.Fields

pub data Month { month: time.YearMonth, entries: List<Entry>, pulse: Moment }

// A booking is listed in the month that it starts in.
export query month(user: User, db: State, now: Now, wanted: time.YearMonth?) -> Month {
  viewer = db.viewer(user)
  chosen = wanted else prague.day_of(now).year_month()
  (start, end) = (prague.span_of(chosen.first_day()).start, prague.span_of(chosen.last_day()).end)
  entries = db.starting_between(viewer, start, end).map(((shutdown, events)) => {
    plan = shutdown.booking.plan
    Entry {
      number: shutdown.booking.number,
      start: plan.start,
      period: prague.period_text(plan.start, plan.end, now),
      sections: all_codes(db, viewer, plan, events),
      work: plan.work,
      crew: shutdown.crew.name,
      phase: shutdown.booking.phase(now),
    }
  })

  Month { month: chosen, entries, pulse: pulse(now) }
}

// `plan` is as it was after the step.
pub data Happening {
  step: Step,
  at: Moment,
  by: Text,
  sections: Text,
  handed_back: Text,
  plan: Plan,
}

pub data Story { book: Book, shutdown: Shutdown, happenings: List<Happening>, pulse: Moment }

export query story(user: User, db: State, now: Now, number: Int) -> Story {
  viewer = db.viewer(user)
  (shutdown, events) = db.with_history(viewer, number)
  happenings = List.filled_by(events.size, index => {
    event = events[index]
    Happening {
      step: event.step,
      at: event.at,
      by: account.name_of(db, event.user_id),
      sections: codes(db, viewer, event.plan.section_ids),
      handed_back: codes(db, viewer, handed_back_by(events, index)),
      plan: event.plan,
    }
  })

  book = book_for(db, viewer, now, shutdown.booking.plan.section_ids)
  Story { book, shutdown, happenings, pulse: pulse(now) }
}

// `end` is the suspension's as it was after the step.
pub data SuspensionHappening { step: SuspensionStep, at: Moment, by: Text, end: Moment }

pub data SuspensionRecord { suspension: Suspension, route: Text, steps: List<SuspensionHappening> }

pub data SuspensionRecords { records: List<SuspensionRecord>, has_earlier: Bool, now: Moment }

export query suspensions(user: User, db: State, now: Now, past_count: u32) -> SuspensionRecords {
  (viewer, minute) = (db.viewer(user), now.round_down(1m))
  network = db.network(viewer)
  (found, has_earlier) = db.recorded_suspensions(viewer, minute, past_count)
  records = found.map(saved => SuspensionRecord {
    suspension: saved.suspension,
    route: if network.route(saved.suspension.route_id) is some(route) {
      route.details.name
    } else {
      "{saved.route_name} (removed)"
    },
    steps: saved.history.map(event => SuspensionHappening {
      step: event.step,
      at: event.at,
      by: account.name_of(db, event.user_id),
      end: event.end,
    }),
  })

  SuspensionRecords { records, has_earlier, now: minute }
}

// A search of the book for a section still finds a booking that handed it back.
fn all_codes(db: State, viewer: Viewer, plan: Plan, events: [Event]) -> Text {
  var handed_back = List<Text>()
  for index in 0..events.size { handed_back.append(handed_back_by(events, index)) }
  kept = codes(db, viewer, plan.section_ids)
  if handed_back.is_empty() {
    kept
  } else {
    "{kept} ({codes(db, viewer, handed_back)} handed back)"
  }
}

fn codes(db: State, viewer: Viewer, section_ids: [Text]) -> Text {
  db.sections_ever(viewer, section_ids).map(section => section.details.code).join(", ")
}
