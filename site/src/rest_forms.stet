// The dispatcher's forms for a route's break and its suspensions.
import calls
import time
import widgets/dialog
import ../../share/network { Route }
import ../../share/request { read_break }
import ../../src/rests
import ./layout { Field }

pub view BreakForm(route: Route, on.close) {
  var start: time.TimeOfDay? = route.daily_break?.start
  var end: time.TimeOfDay? = route.daily_break?.end
  live decision = calls.deciding_on(route)

  <dialog.Dialog aria-label="Daily break" on.close={on.close()}>
    // allow(unchecked-edit): the route that was seen goes with the new break.
    <form
      on.submit={
        await Server.rests.set_break(@decision.seen, form)
        await on.close()
      }
    >
      <h2>"Route {route.details.name}'s daily break"</h2>
      <p class="muted">
        "No trolleybus of this route is out between these times, by Prague's clock."
      </p>
      <div class="field-pair">
        <Field label="Start" name="start" type="time" step="900" value={edit @start} required/>
        <Field label="End" name="end" type="time" step="900" value={edit @end} required/>
      </div>
      <p role="status">{break_note(@start, @end)}</p>
      <footer>
        if route.daily_break is not none {
          <button
            type="button"
            class="ghost danger apart"
            on.click={
              await Server.rests.remove_break(@decision.seen)
              await on.close()
            }
          >
            "Remove"
          </button>
        }
        <button type="button" on.click={on.close()}>"Cancel"</button>
        <button class="primary">"Save"</button>
      </footer>
    </form>
  </dialog.Dialog>
}

// The fields write times in the device's way, so this repeats them.
fn break_note(start: time.TimeOfDay?, end: time.TimeOfDay?) -> Text {
  (some(from), some(until)) = (start, end) else return "Fill in the start and the end."
  daily = read_break(from, until) catch refusal { return refusal.message }
  "Every day, {daily.text()}"
}
