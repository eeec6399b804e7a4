// Who may see and do what. Queries and mutations get their rows from these functions, and don't
// test the caller themselves.
part of state

// A caller who may read the book. Only this module can make one, so a query can't skip the check.
pub check Viewer { pub readonly is_dispatcher: Bool, pub readonly crew_id: Text? }

pub fn State.viewer(self, user: User) -> Viewer { @let_in(user.id, user.role) }

// The same inside a change, where a proof knows that this is who the rules are about.
pub fn State.changer(self, tx: saved_state.Tx) -> Viewer { @let_in(tx.user_id, tx.role) }

fn State.let_in(self, user_id: Str, rank: Int) -> Viewer {
  claim succeeds == (rank >= Role.dispatcher.rank() or @crew_ids.row(user_id) is not none)

  is_dispatcher = rank >= Role.dispatcher.rank()
  crew_id = @crew_ids.get(user_id)
  if not is_dispatcher and crew_id is none {
    fail calls.forbidden("Ask a dispatcher to put you in a crew.").with_code("no_crew")
  }

  Viewer { is_dispatcher, crew_id }
}

// This is for privacy.stet. It doesn't call `let_in`, or a slip there would change the proof's rule
// too.
pub fn State.is_stranger(self, user_id: Str, rank: Int) -> Bool {
  rank < Role.dispatcher.rank() and not @crew_ids.has(user_id)
}

// ## Crews
// Every viewer may read them, so that one crew can ring another. Only a dispatcher changes them.

pub fn State.all_crews(self, _viewer: Viewer) -> List<Crew> {
  @crews.all().map(row => Crew { id: row.key(), details: row.value().details })
}

pub fn State.own_crew(self, user: User) -> Crew? {
  id = try @crew_ids.get(user.id)
  Crew { id, details: try @crews.get(id)?.details }
}

pub fn State.crew_id_of(self, _dispatcher: Staff, person_id: Str) -> Text? {
  @crew_ids.get(person_id)
}

pub fn State.crew_to_change(self, _dispatcher: Staff, id: Str) -> CrewDetails {
  @crews.get(id)?.details else fail calls.not_found("There's no such crew.")
}

pub fn State.put_crew(edit self, _dispatcher: Staff, id: Str, take crew: CrewDetails) {
  if @crews.find(it => it.name, unicode.name_key(crew.name)) is some((other, _)) and other != id {
    fail calls.invalid("There's already a crew with that name.", field: "name")
  }

  @crews.put(id, SavedCrew { details: crew })
}

pub fn State.set_crew_of(edit self, _dispatcher: Staff, person_id: Str, crew_id: Text?) {
  if crew_id is some(id) {
    if not @crews.has(id) { fail calls.not_found("There's no such crew.") }
    @crew_ids.put(person_id, id)
  } else {
    @crew_ids.remove(person_id)
  }
}

// ## The network
// Every viewer may read it, and only a dispatcher may change it.

pub fn State.network(self, _viewer: Viewer) -> Network { @current_network() }

pub fn State.network_to_change(self, _dispatcher: Staff) -> Network { @current_network() }

fn State.current_network(self) -> Network {
  claim @is_shown_by(result)

  var sections = List<Section>()
  for row in @sections.all() {
    saved = row.value()
    if not saved.is_removed {
      sections.push(Section { id: row.key(), details: saved.details })
    }
  }

  Network { sections, routes: @routes.all().map(row => row.value().shown(row.key())) }
}

fn SavedRoute.shown(self, id: Str) -> Route {
  Route { id, details: @details, daily_break: @daily_break }
}

// It has every section that hasn't been removed and every route, as they were saved, and no other.
spec fn State.is_shown_by(self, network: Network) -> Bool {
  (every section in network.sections {
    @sections.row(section.id) == SavedSection { details: section.details }
  })
    and (every id: Text {
      if @sections.row(id) is some(saved) and not saved.is_removed {
        network.sections.has(Section { id, details: saved.details })
      }
    })
    and (every route in network.routes {
      @routes.row(route.id) == SavedRoute { details: route.details, daily_break: route.daily_break }
    })
    and every id: Text {
      if @routes.row(id) is some(saved) {
        network.routes.has(Route { id, details: saved.details, daily_break: saved.daily_break })
      }
    }
}

// This also finds sections that have been removed.
pub fn State.sections_ever(self, _viewer: Viewer, ids: [Text]) -> List<Section> {
  @saved_sections(ids)
}

fn State.saved_sections(self, ids: [Text]) -> List<Section> {
  ids.map(id => Section {
    id,
    details: @sections.get(id)?.details else panic("a section keeps its row"),
  })
}

pub fn State.has_section(self, _dispatcher: Staff, id: Str) -> Bool {
  @sections.get(id) is some(saved) and not saved.is_removed
}

pub fn State.section_to_change(self, _dispatcher: Staff, id: Str) -> SectionDetails {
  if @sections.get(id) is some(saved) and not saved.is_removed { return saved.details }
  fail calls.not_found("That section has been removed.")
}

pub fn State.put_section(edit self, _dispatcher: Staff, id: Str, take section: SavedSection) {
  code = section.details.code
  if @sections.find(it => it.code, unicode.name_key(code)) is some((other, _)) and other != id {
    fail calls.invalid("There's already a section {code}.", field: "code")
  }

  @sections.put(id, section)
}

pub fn State.route_to_change(self, _dispatcher: Staff, id: Str) -> Route {
  @routes.get(id)?.shown(id) else fail calls.not_found("That route has been removed.")
}

pub fn State.put_route(edit self, _dispatcher: Staff, id: Str, take route: RouteDetails) {
  if @routes.find(it => it.name, unicode.name_key(route.name)) is some((other, _)) and other != id {
    fail calls.invalid("There's already a route {route.name}.", field: "name")
  }

  // A renamed stop can break a route, whose number and battery distance may still need changing.
  is_same_way = @routes.get(id)?.details is some(was)
    and was.section_ids == route.section_ids
    and was.ends == route.ends
  if not is_same_way and @break_along(route.section_ids, route.ends) is some(warning) {
    fail calls.invalid(warning)
  }

  @routes.put(id, SavedRoute { details: route, daily_break: @routes.get(id)?.daily_break })
}

pub fn State.put_break(edit self, _dispatcher: Staff, id: Str, daily_break: DailyBreak?) {
  saved = @routes.get(id) else panic("it has just been read")
  @routes.put(id, SavedRoute { ..saved, daily_break })
}

pub fn State.remove_route(edit self, _dispatcher: Staff, id: Str) { @routes.remove(id) }
