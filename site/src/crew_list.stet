// The crews, with the dispatcher's form to add one or change one.
import editing { Draft }
import icons { Icon }
import widgets/dialog
import ../../share/crew { Crew, CrewDetails, Trade }
import ../../src/crews
import ./layout { Field }

pub view TradeIcon(trade: Trade) {
  match trade {
    :maintenance => <Icon name={icons.wrench}/>
    :trimming => <Icon name={icons.trees}/>
    :other => <Icon name={icons.hard_hat}/>
  }
}

pub view CrewList(all: List<Crew>) {
  var is_adding = false
  var editing_id: Text? = none

  <section>
    <header>
      <h2>"Crews"</h2>
      <button on.click={@is_adding = true}><Icon name={icons.plus}/>"Add a crew"</button>
    </header>
    if all.is_empty() {
      <p class="empty">"Add a crew first, and then put people in it."</p>
    }
    <ul class="list">
      for crew in all {
        <li>
          <TradeIcon trade={crew.details.trade}/>
          <div>
            <b>{crew.details.name}</b>
            <small>
              {crew.details.trade.label}
              if not crew.details.phone.is_blank() { " · {crew.details.phone}" }
            </small>
          </div>
          <button
            class="ghost icon small"
            aria-label="Change {crew.details.name}"
            on.click={@editing_id = crew.id}
          >
            <Icon name={icons.pencil}/>
          </button>
        </li>
      }
    </ul>
  </section>
  if @is_adding { <NewCrew on.close={@is_adding = false}/> }
  if all.first_where(it => it.id == @editing_id) is some(crew) {
    <CrewEditor key={crew.id} crew={crew} on.close={@editing_id = none}/>
  }
}

view NewCrew(on.close) {
  var draft = Draft<CrewDetails>.blank().preset((edit new) => new.trade.set(:maintenance))

  <dialog.Dialog aria-label="Add a crew" on.close={on.close()}>
    <form
      edits={edit @draft}
      key={1}
      on.submit={
        _ = await Server.crews.add(form)
        await on.close()
      }
    >
      <h2>"Add a crew"</h2>
      <CrewFields crew={edit @draft} on.cancel={on.close()}/>
    </form>
  </dialog.Dialog>
}

view CrewEditor(crew: Crew, on.close) {
  var draft = Draft.of(crew.details)

  <dialog.Dialog aria-label="Change a crew" on.close={on.close()}>
    <form
      edits={edit @draft}
      key={crew.id}
      on.submit={
        await Server.crews.change(crew.id, form)
        await on.close()
      }
    >
      <h2>{crew.details.name}</h2>
      <CrewFields crew={edit @draft} on.cancel={on.close()}/>
    </form>
  </dialog.Dialog>
}

view CrewFields(edit crew: Draft<CrewDetails>, on.cancel) {
  <Field label="Crew's name" value={edit @crew.name} required autofocus/>
  <label>
    "Trade"
    <select value={edit @crew.trade}>
      for trade in Trade.all { <option value={trade.name}>{trade.label}</option> }
    </select>
  </label>
  <Field label="Phone on site" type="tel" value={edit @crew.phone}/>
  <footer>
    <button type="button" on.click={on.cancel()}>"Cancel"</button>
    <button class="primary">"Save"</button>
  </footer>
}
