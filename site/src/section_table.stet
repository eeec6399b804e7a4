// The sections of wire, with the dispatcher's forms to add, change and remove one.
import calls
import editing { Draft }
import fields
import icons { Icon }
import extra/data_table
import widgets/dialog
import widgets/toasts
import ../../share/network { Network, Section, SectionDetails }
import ../../share/words
import ../../src/sections
import ./layout { Field }

data Row { id: Text, code: Text, from: Text, to: Text, meters: Int, routes: Text }

Row is fields.Fields

fn row_for(network: Network, section: Section) -> Row {
  SectionDetails { code, from, to, meters } = section.details
  routes = network.routes_through(section.id).map(route => route.details.name).join(", ")
  Row { id: section.id, code, from, to, meters, routes }
}

pub view SectionTable(network: Network, may_change: Bool) {
  var is_adding = false
  var editing_id: Text? = none

  live columns = [
    data_table.column("code", "Section"),
    data_table.column("from", "From"),
    data_table.column("to", "To"),
    data_table.column("meters", "Length"),
    data_table.column("routes", "Routes"),
    data_table.Column { ..data_table.actions_column("Change"), hidden: not may_change },
  ]
  live rows = network.sections.map(section => row_for(network, section))
  live table = data_table.table(@rows, row => row.id, @columns)
  live total = network.sections.sum(section => section.details.meters)

  <section>
    <header>
      <hgroup>
        <h2>"Sections"</h2>
        <p>
          "{network.sections.size.with_noun("section", "sections")}, {words.distance(@total)} of wire"
        </p>
      </hgroup>
      <div class="search"><data_table.Search table={@table}/></div>
      if may_change {
        <button on.click={@is_adding = true}><Icon name={icons.plus}/>"Add sections"</button>
      }
    </header>
    <data_table.Table table={@table} label="Sections" empty="No sections have been listed yet.">
      view cell(row, field) {
        match field {
          "code" => <b>{row.code}</b>
          "meters" => "{words.distance(row.meters)}"
          "actions" => {
            <button
              class="ghost icon small"
              aria-label="Change section {row.code}"
              on.click={@editing_id = row.id}
            >
              <Icon name={icons.pencil}/>
            </button>
          }
          else => "{@table.cell_text(row, field)}"
        }
      }
    </data_table.Table>
    <data_table.Footer table={@table}/>
  </section>
  if @is_adding { <NewSections on.close={@is_adding = false}/> }
  if network.sections.first_where(it => it.id == @editing_id) is some(section) {
    <SectionEditor key={section.id} section={section} on.close={@editing_id = none}/>
  }
}

// A network is typed in along its streets, so this stays open, and each section begins where the
// last one ended.
view NewSections(on.close) {
  var last_stop = ""

  fn add(details: SectionDetails) {
    _ = await Server.sections.add(details)
    toasts.show("Section {details.code} has been added.", kind: :success)
    @last_stop = details.to
  }

  <dialog.Dialog aria-label="Add sections" on.close={on.close()}>
    // allow(unchecked-edit): this only adds, and "From" is a suggestion.
    <form
      on.submit={
        await add(form)
        form.reset()
        Window.focus("new-code")
      }
    >
      <h2>"Add sections"</h2>
      <div class="field-pair">
        <Field label="Section number" id="new-code" name="code" required autofocus/>
        <Field label="Length in meters" name="meters" inputmode="numeric" required/>
        <Field label="From" name="from" value={@last_stop} required/>
        <Field label="To" name="to" required/>
      </div>
      <footer>
        <button type="button" on.click={on.close()}>"Done"</button>
        <button class="primary">"Add section"</button>
      </footer>
    </form>
  </dialog.Dialog>
}

view SectionEditor(section: Section, on.close) {
  var draft = Draft.of(section.details)
  live decision = calls.deciding_on(section)

  fn remove() {
    question = "Remove section {section.details.code}?"
    if await dialog.confirm(question, accept: "Remove it", is_destructive: true) {
      await Server.sections.remove(@decision.seen)
    }
  }

  <dialog.Dialog aria-label="Change a section" on.close={on.close()}>
    <form
      edits={edit @draft}
      key={section.id}
      on.submit={
        await Server.sections.change(section.id, form)
        await on.close()
      }
    >
      <h2>"Section {section.details.code}"</h2>
      <div class="field-pair">
        <Field label="Section number" value={edit @draft.code} required/>
        <Field label="Length in meters" value={edit @draft.meters} inputmode="numeric" required/>
        <Field label="From" value={edit @draft.from} required/>
        <Field label="To" value={edit @draft.to} required/>
      </div>
      <footer>
        <button type="button" class="ghost danger apart" on.click={await remove()}>"Remove"</button>
        <button type="button" on.click={on.close()}>"Cancel"</button>
        <button class="primary">"Save"</button>
      </footer>
    </form>
  </dialog.Dialog>
}
