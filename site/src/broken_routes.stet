// A route that doesn't join up may run under wire that it doesn't list, and the app can't tell
// which.
import ../../share/network { Network }
import ../../share/stops { Course }

data BrokenRoute { key name: Text, warning: Text }

fn broken_routes(network: Network) -> List<BrokenRoute> {
  network.routes.filter_map(route => {
    course = Course(network, route.details.section_ids, route.details.ends)
    BrokenRoute { name: route.details.name, warning: try course.warning() }
  })
}

pub fn all_join_up(network: Network) -> Bool { broken_routes(network).is_empty() }

pub view BrokenRouteNotices(network: Network) {
  for route in broken_routes(network) {
    <p class="alert warning full-width broken-route" role="alert">
      <span>
        <b>"Route {route.name} doesn't join up, so its dead stretches may be longer than shown."</b>
        " {route.warning}"
      </span>
    </p>
  }
}
