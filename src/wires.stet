// What everyone who has been let in can read about the wire.
import extra/text_order
import server/backend { User }
import ../share/network { Network }
import ./state { State }

export query whole_network(user: User, db: State) -> Network {
  var found = db.network(db.viewer(user))
  text_order.sort_by(edit found.sections, section => section.details.code)
  text_order.sort_by(edit found.routes, route => route.details.name)
  found
}
