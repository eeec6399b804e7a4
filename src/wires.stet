// What everyone who has been let in can read about the wire.
import time
import extra/text_order
import server/backend { Now, User }
import ../share/book { Book }
import ../share/network { Network }
import ../share/past_outage { PastOutage }
import ../share/prague
import ./state { State, Viewer }

export query whole_network(user: User, db: State) -> Network { sorted(db.network(db.viewer(user))) }

// Each answer that shows wire has this as its `pulse`, so that a screen can tell a quiet network
// from a dead line. It isn't in the Book, or the page would work everything out again each time.
pub fn pulse(now: Moment) -> Moment { now.round_down(10s) }

pub data BookView { book: Book, pulse: Moment }

export query open_book_view(user: User, db: State, now: Now) -> BookView {
  BookView { book: book_for(db, db.viewer(user), now, []), pulse: pulse(now) }
}

// `finished` is the wire that was off at some time that day, and has been released or handed back.
// The book's suspensions go back to that day too.
pub data DayView { day: time.Date, book: Book, finished: List<PastOutage>, pulse: Moment }

export query day_view(user: User, db: State, now: Now, wanted: time.Date?) -> DayView {
  viewer = db.viewer(user)
  day = wanted else prague.day_of(now)
  span = prague.span_of(day)
  finished = db.released_during(viewer, span) + db.handed_back_during(viewer, span)
  var book = book_for(db, viewer, now, finished.flat_map(it => it.outage.section_ids))
  book.suspensions = db.suspensions_from(viewer, min(span.start, book.now))
  DayView { day, book, finished, pulse: pulse(now) }
}

// The time goes by whole minutes, so that a page isn't redrawn each time that it asks.
// `also_named` is the sections of any old wire that's sent with it, which may have been removed.
pub fn book_for(db: State, viewer: Viewer, now: Moment, also_named: [Text]) -> Book {
  var found = db.book(viewer, now.round_down(1m))
  removed = Set.of(also_named).keys().filter(id => found.network.section(id) is none)
  found.network.sections.append(db.sections_ever(viewer, removed))
  found.network = sorted(found.network)
  found
}

fn sorted(take unsorted: Network) -> Network {
  var found = unsorted
  text_order.sort_by(edit found.sections, section => section.details.code)
  text_order.sort_by(edit found.routes, route => route.details.name)
  found
}
