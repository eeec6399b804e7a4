// The form on which a crew ticks the sections that it has finished.
import widgets/dialog
import ../../share/network { Section }

pub view HandBackForm(sections: List<Section>, on.hand_back: List<Text>, on.close) {
  var chosen = Set<Text>()

  // Someone else may hand back a chosen section meanwhile.
  live ticked = sections.map(it => it.id).filter(id => @chosen.has(id))

  <dialog.Dialog aria-label="Hand back some sections" on.close={on.close()}>
    // A tick mustn't come back by itself, since people may have gone back onto that section.
    <form data-never-store="" on.submit={await on.hand_back(@ticked)}>
      <h2>"Hand back some sections"</h2>
      <fieldset class="choices">
        <legend>"Tick at least one that's finished."</legend>
        for section in sections {
          <label>
            <input
              type="checkbox"
              aria-label="Section {section.details.code}"
              checked={@chosen.has(section.id)}
              on.change={
                if checked {
                  _ = @chosen.add(section.id)
                } else {
                  _ = @chosen.swap_remove(section.id)
                }
              }
            />
            <span><span class="code">{section.details.code}</span> " {section.span()}"</span>
          </label>
        }
      </fieldset>
      <footer>
        <button type="button" on.click={on.close()}>"Back"</button>
        <button class="primary" disabled={@ticked.is_empty()}>"Hand back"</button>
      </footer>
    </form>
  </dialog.Dialog>
}
