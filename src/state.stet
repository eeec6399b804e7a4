// What the server saves. The tables are private to this module, so the rest of the server reaches
// them only through the parts whose names end in access. rules.stet says what every change has to
// keep true.
part access
part battery_rules
part booking_access
part booking_rules
part reference_rules
part rules
part suspension_access
part suspension_rules

import calls
import time
import unicode
import server/backend { Staff, User }
import server/members
import server/saved_state
import server/store
import ../share/battery { Leg, Line, Outage }
import ../share/book { Book, Shutdown }
import ../share/booking { Booking, Plan, Status, Step, forever }
import ../share/crew { Crew, CrewDetails }
import ../share/network {
  Code, Ends, Network, Route, RouteDetails, Section, SectionDetails, SectionIds,
}
import ../share/past_outage { PastOutage }
import ../share/prague { DaySpan }
import ../share/rest { DailyBreak, Reason, Suspension, SuspensionStep }
import ../share/stops
import ./roles { Role }

// A form shows the message that follows each `where`.
pub type UserName = Text
  where not it.is_blank() and it.char_count() <= 100, "Enter a name of up to 100 characters."

// A section that's removed keeps its row, so that old bookings can still name it.
pub data SavedSection { details: SectionDetails, is_removed: Bool = false }

data SectionIndexes { code: store.Index<Text> }

SectionIndexes is store.Indexes<Text, SavedSection> {
  fn add_keys(edit self, _id: Text, section: SavedSection) {
    if not section.is_removed { @code.add_unique(unicode.name_key(section.details.code)) }
  }
}

data SavedRoute { details: RouteDetails, daily_break: DailyBreak? = none }

data RouteIndexes { name: store.Index<Text> }

RouteIndexes is store.Indexes<Text, SavedRoute> {
  fn add_keys(edit self, _id: Text, route: SavedRoute) {
    @name.add_unique(unicode.name_key(route.details.name))
  }
}

data SavedCrew { details: CrewDetails }

data CrewIndexes { name: store.Index<Text> }

CrewIndexes is store.Indexes<Text, SavedCrew> {
  fn add_keys(edit self, _id: Text, crew: SavedCrew) {
    @name.add_unique(unicode.name_key(crew.details.name))
  }
}

// `plan` is as it was after the step.
pub data Event { step: Step, at: Moment, user_id: Text, plan: Plan }

pub data SavedBooking { booking: Booking, history: List<Event> }

// `over_at` is when a booking ceases to matter, so that a check needn't read the whole book.
data BookingIndexes {
  start: store.Index<Moment>,
  over_at: store.Index<Moment>,
  last_hand_back: store.Index<Moment>,
}

BookingIndexes is store.Indexes<Int, SavedBooking> {
  fn add_keys(edit self, _number: Int, saved: SavedBooking) {
    @start.add(saved.booking.plan.start)
    match saved.booking.status {
      :booked => @over_at.add(saved.booking.plan.end)
      :off(_) => @over_at.add(forever)
      :released(_, until) => @over_at.add(until)
      :canceled => {}
    }

    times = saved.history.filter(event => event.step is :handed_back).map(event => event.at)
    if times.max() is some(latest) { @last_hand_back.add(latest) }
  }
}

// `end` is the suspension's as it was after the step.
pub data SuspensionEvent { step: SuspensionStep, at: Moment, user_id: Text, end: Moment }

// `route_name` is for the record, once the route has been removed.
pub data SavedSuspension {
  suspension: Suspension,
  route_name: Code,
  history: List<SuspensionEvent>,
}

data SuspensionIndexes { until: store.Index<Moment> }

SuspensionIndexes is store.Indexes<Int, SavedSuspension> {
  fn add_keys(edit self, _number: Int, saved: SavedSuspension) {
    @until.add(saved.suspension.until())
  }
}

pub type State {
  // By user id. Show these to others, and not email addresses.
  pub names: store.Table<Text, UserName> = store.Table(),
  crews: store.Table<Text, SavedCrew, store.InMemory, CrewIndexes> = store.Table(),
  crew_ids: store.Table<Text, Text> = store.Table(),  // each person's crew, by user id
  sections: store.Table<Text, SavedSection, store.InMemory, SectionIndexes> = store.Table(),
  routes: store.Table<Text, SavedRoute, store.InMemory, RouteIndexes> = store.Table(),
  bookings: store.Table<Int, SavedBooking, store.InMemory, BookingIndexes> = store.Table(),
  suspensions: store.Table<Int, SavedSuspension, store.InMemory, SuspensionIndexes> = store.Table(),
}

pub State is store.Tables

pub const database = saved_state.Database<State>.new()

// Users sign in with an email address that they've shown is theirs. Their session is in a cookie.
pub const store_options: saved_state.Options = saved_state.Options {
  members: members.Options {
    token_transport: :cookie,
    names: :confirmed_emails,
    top_role: Role.admin.rank(),  // so that an admin who leaves can be removed by another
  },
}
