// What everyone who has been let in can read about the wire.
import extra/text_order
import server/backend { Now, User }
import ../share/book { Book }
import ../share/network { Network }
import ./state { State }

export query whole_network(user: User, db: State) -> Network { sorted(db.network(db.viewer(user))) }

// The time goes by whole minutes, so that a page isn't redrawn each time that it asks.
export query open_book(user: User, db: State, now: Now) -> Book {
  var found = db.book(db.viewer(user), now.round_down(1m))
  found.network = sorted(found.network)
  found
}

fn sorted(take unsorted: Network) -> Network {
  var found = unsorted
  text_order.sort_by(edit found.sections, section => section.details.code)
  text_order.sort_by(edit found.routes, route => route.details.name)
  found
}
