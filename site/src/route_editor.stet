// The dispatcher's screens to add a route and to change one.
import calls
import drafts
import editing { Draft }
import icons { Icon }
import router
import text_search
import extra/sortable { Sortable }
import widgets/combobox
import widgets/dialog
import ../../share/network { Ends, Network, Route, RouteDetails, Section, SectionIds }
import ../../share/stops { Course, Pass }
import ../../share/words
import ../../src/bus_routes
import ../../src/wires
import ./layout { Field, RemovedSections, Shell }

view NewRoute() at "/network/new-route" in Shell {
  live network = await Server.wires.whole_network()
  var draft = Draft<RouteDetails>.blank()

  <title>"Add a route"</title>
  <h1>"Add a route"</h1>
  <form
    class="full-width"
    edits={edit @draft}
    key={1}
    on.submit={
      _ = await Server.bus_routes.add(form)
      router.push("/network")
    }
  >
    <RouteFields network={@network} route={edit @draft}/>
    <drafts.Autosave name="new route"/>
    <footer>
      <button
        type="button"
        on.click={
          form.reset()
          router.push("/network")
        }
      >
        "Cancel"
      </button>
      <button class="primary">"Save"</button>
    </footer>
  </form>
}

view ChangeRoute(id: Text) at "/network/routes/{id}" in Shell {
  live network = await Server.wires.whole_network()

  <title>"Change a route"</title>
  if @network.route(id) is some(route) {
    <RouteEditor key={route.id} network={@network} route={route}/>
  } else {
    <h1>"That route has been removed."</h1>
  }
}

view RouteEditor(network: Network, route: Route) {
  var draft = Draft.of(route.details)
  live decision = calls.deciding_on(route)

  fn remove() {
    question = "Remove route {route.details.name}?"
    detail = "Shutdowns will no longer be checked against its buses."
    if await dialog.confirm(question, detail: detail, accept: "Remove it", is_destructive: true) {
      await Server.bus_routes.remove(@decision.seen)
      router.push("/network")
    }
  }

  <h1>"Route {route.details.name}"</h1>
  <form
    class="full-width"
    edits={edit @draft}
    key={route.id}
    on.submit={
      await Server.bus_routes.change(route.id, form)
      router.push("/network")
    }
  >
    <RouteFields network={network} route={edit @draft}/>
    <drafts.Autosave name="route"/>
    <footer>
      <button type="button" class="ghost danger apart" on.click={await remove()}>"Remove"</button>
      <button
        type="button"
        on.click={
          form.reset()
          router.push("/network")
        }
      >
        "Cancel"
      </button>
      <button class="primary">"Save"</button>
    </footer>
  </form>
}

view RouteFields(network: Network, edit route: Draft<RouteDetails>) {
  <div class="columns">
    <div class="stack">
      <div class="field-pair">
        <Field label="Route number" value={edit @route.name} required/>
        <Field
          label="Meters on batteries"
          value={edit @route.battery}
          inputmode="numeric"
          required
        />
      </div>
      <fieldset class="choices">
        <legend>"After its last section, a bus"</legend>
        for ends in Ends.all {
          <label>
            <input
              type="radio"
              name="ends"
              value={ends.name}
              aria-label={ends.label}
              checked={edit @route.ends}
              required
            />
            <span class="two-lines">{ends.label}<small>{ends.effect}</small></span>
          </label>
        }
      </fieldset>
    </div>
    <SectionOrder
      network={network}
      ids={@route.section_ids.value() else []}
      ends={@route.ends.value() else :charge}
      on.change={@route.section_ids.set(value)}
    />
  </div>
}

// A route may have a section twice, so a row's name also says which time this is.
data Step { name: Text, position: Int, pass: Pass }

fn steps_for(walked: [Pass]) -> List<Step> {
  List.filled_by(walked.size, position => {
    id = walked[position].section.id
    times_before = walked[..position].count(pass => pass.section.id == id)
    Step { name: "{id} {times_before}", position, pass: walked[position] }
  })
}

// Those that go on from the route's last stop come first.
fn suggestions(network: Network, walked: [Pass], typed: Str) -> List<Section> {
  found =
    network.sections.filter(it => text_search.contains("{it.details.code} {it.span()}", typed))
  found.sorted_by(section => {
    goes_on =
      walked.last() is some(last) and stops.touches(section, last.to) and last.section != section
    (not text_search.equals_no_case(section.details.code, typed), not goes_on)
  })
}

view SectionOrder(network: Network, ids: List<Text>, ends: Ends, on.change: SectionIds) {
  var typed = ""
  live course = Course(network, ids, ends)
  live steps = steps_for(@course.passes)

  fn set(new_ids: List<Text>) {
    on.change(SectionIds.of(new_ids) else fail calls.invalid("That's too many sections."))
  }

  fn change(make: fn(edit List<Step>)) {
    var changed = copy @steps
    make(edit changed)
    set(changed.map(step => step.pass.section.id))
  }

  <div class="stack">
    <h2>"Its sections, in order"</h2>
    if @steps.is_empty() {
      <p class="empty">"Start at one terminus, and add the sections one by one."</p>
    }
    <Sortable
      items={@steps}
      id={step => step.name}
      name={step => "Section {step.pass.section.details.code}"}
      label="Sections in order"
      on.move={change((edit steps) => value.apply(edit steps, step => step.name))}
    >
      view row(step) {
        <StepRow
          pass={step.pass}
          on.remove={change((edit steps) => steps.retain(it => it.name != step.name))}
        />
      }
    </Sortable>
    if @course.warning() is some(warning) { <p class="alert warning">{warning}</p> }
    <RemovedSections network={network} ids={ids} on.change={set(value)}/>
    <combobox.Combobox
      aria-label="Add the next section"
      placeholder="Add the next section, by its number or a stop"
      mode={:auto_highlight}
      text={@typed}
      options={suggestions(network, @course.passes, @typed)}
      on.input={@typed = value}
      on.pick={
        set(@steps.map(step => step.pass.section.id) + [value.id])
        @typed = ""
      }
    >
      view row(section) { <b>{section.details.code}</b> " {section.span()}" }
    </combobox.Combobox>
  </div>
}

view StepRow(pass: Pass, on.remove) {
  <div class="step">
    <b>{pass.section.details.code}</b>
    <span>"{pass.from} → {pass.to}"</span>
    <small class="muted number">{words.distance(pass.section.details.meters)}</small>
    <button
      type="button"
      class="ghost icon small"
      aria-label="Take off section {pass.section.details.code}"
      on.click={on.remove()}
    >
      <Icon name={icons.x}/>
    </button>
  </div>
}
