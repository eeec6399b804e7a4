// The server starts on rows that it would now refuse. The files in old_data/ were saved in a scene
// by the last release that took them, so they can't be made again. They have the sample network,
// Ann's and Bo's crews, route 9 as 11, 13, 14 with 1,000 m, and Ann's booking #1 of section 25 from
// 2 March 2027 08:00 to 2 March 2028 08:00.
import test_tabs { css }
import server/scenarios
import ./account { signed_in }
import ./depot { Depot, listed_ids }
import ./main { play }

with scenarios

const old_files = embed "old_data/"

fn play_on_old_data(scene: fn(Depot)) {
  paths = old_files.map(((name, _)) => Text("data/{name}"))
  files: List<(Str, [u8])> =
    List.filled_by(paths.size, index => (paths[index][..], old_files[index].1))
  play(files: files, () => {
    office = signed_in("admin")
    scene(Depot {
      office,
      ann: signed_in("ann"),
      bo: signed_in("bo"),
      section_ids: listed_ids(office),
    })
  })
}

test "a broken route that was saved before keeps its warning and its protection" with test_tabs {
  play_on_old_data(depot => {
    expect depot.office.open_tab("/network").texts(css(".route-card .alert"))
      == ["Section 13 doesn't start at Poliklinika. Is one missing, or out of order?"]
    expect depot.reserve(depot.bo, "13 14", 12, 14) fails e
      and e.message.starts_with("Route 9 would have 1,090 m")
    depot.change_route(depot.route("9", 1_100, "11 13 14"))
    expect depot.reserve(depot.bo, "13 14", 12, 14) == 2
  })
}
