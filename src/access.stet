// Who may see and do what. Queries and mutations get their rows from these functions, and don't
// test the caller themselves.
part of state

// A caller who may read the book. Only this module can make one, so a query can't skip the check.
pub check Viewer { pub readonly is_dispatcher: Bool }

pub fn State.viewer(self, user: User) -> Viewer {
  is_dispatcher = user.role >= Role.dispatcher.rank()
  if not is_dispatcher { fail calls.forbidden("A dispatcher hasn't let you in yet.") }
  Viewer { is_dispatcher }
}

// ## The network
// Every viewer may read it, and only a dispatcher may change it.

pub fn State.network(self, _viewer: Viewer) -> Network {
  var sections = List<Section>()
  for row in @sections.all() {
    saved = row.value()
    if not saved.is_removed {
      sections.push(Section { id: row.key(), details: saved.details })
    }
  }

  Network { sections }
}

pub fn State.section_to_change(self, _dispatcher: Staff, id: Str) -> SectionDetails {
  if @sections.get(id) is some(saved) and not saved.is_removed { return saved.details }
  fail calls.not_found("That section has been removed.")
}

pub fn State.put_section(edit self, _dispatcher: Staff, id: Str, take section: SavedSection) {
  code = section.details.code
  if @sections.find(it => it.code, unicode.name_key(code)) is some((other, _)) and other != id {
    fail calls.invalid("There's already a section {code}.", field: "code")
  }

  @sections.put(id, section)
}
