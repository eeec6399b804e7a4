// The dispatcher's forms for a route's break and its suspensions.
import calls
import editing { Draft }
import time
import widgets/dialog
import ../../share/hours { Hours }
import ../../share/network { Route }
import ../../share/prague { quarter_hour }
import ../../share/rest { Reason, Suspension }
import ../../share/rest_hours { read_break, read_suspension }
import ../../src/rests
import ./layout { Field }
import ./period_fields { EndFields, HoursFields, PeriodNote, TypedPeriod }

pub view BreakForm(route: Route, on.close) {
  var start: time.TimeOfDay? = route.daily_break?.start
  var end: time.TimeOfDay? = route.daily_break?.end
  live decision = calls.deciding_on(route)

  <dialog.Dialog aria-label="Daily break" on.close={on.close()}>
    // allow(unchecked-edit): the route that was seen goes with the new break.
    <form
      on.submit={
        await Server.rests.set_break(@decision.seen, form)
        await on.close()
      }
    >
      <h2>"Route {route.details.name}'s daily break"</h2>
      <p class="muted">
        "No trolleybus of this route is out between these times, by Prague's clock."
      </p>
      <div class="field-pair">
        <Field label="Start" name="start" type="time" step="900" value={edit @start} required/>
        <Field label="End" name="end" type="time" step="900" value={edit @end} required/>
      </div>
      <p role="status">{break_note(@start, @end)}</p>
      <footer>
        if route.daily_break is not none {
          <button
            type="button"
            class="ghost danger apart"
            on.click={
              await Server.rests.remove_break(@decision.seen)
              await on.close()
            }
          >
            "Remove"
          </button>
        }
        <button type="button" on.click={on.close()}>"Cancel"</button>
        <button class="primary">"Save"</button>
      </footer>
    </form>
  </dialog.Dialog>
}

// The fields write times in the device's way, so this repeats them.
fn break_note(start: time.TimeOfDay?, end: time.TimeOfDay?) -> Text {
  (some(from), some(until)) = (start, end) else return "Fill in the start and the end."
  daily = read_break(from, until) catch refusal { return refusal.message }
  "Every day, {daily.text()}"
}

data NewSuspension { hours: Hours, reason: Reason }

pub view SuspendForm(route: Route, now: Moment, on.close) {
  live start = now.round_down(quarter_hour)
  var draft =
    Draft<NewSuspension>.blank().preset((edit new) => new.hours.set(Hours(@start, @start + 2h)))

  fn suspend(typed: NewSuspension) {
    await Server.rests.suspend(route.id, typed.hours, typed.reason)
    await on.close()
  }

  <dialog.Dialog aria-label="Suspend a route" on.close={on.close()}>
    <form edits={edit @draft} key={route.id} on.submit={await suspend(form)}>
      <h2>"Suspend route {route.details.name}"</h2>
      <p class="muted">"No trolleybus of this route is out in these hours."</p>
      <HoursFields hours={edit @draft.hours}/>
      <PeriodNote typed={typed_hours(@draft.hours.value(), now)} now={now}/>
      <Field label="Why?" value={edit @draft.reason} required/>
      <footer>
        <button type="button" on.click={on.close()}>"Cancel"</button>
        <button class="primary">"Suspend it"</button>
      </footer>
    </form>
  </dialog.Dialog>
}

pub view EndForm(suspension: Suspension, route: Str, now: Moment, on.close) {
  live decision = calls.deciding_on(suspension)

  <dialog.Dialog aria-label="Change a suspension's end" on.close={on.close()}>
    // allow(unchecked-edit): the suspension that was seen goes with the new end.
    <form
      on.submit={
        await Server.rests.change_end(@decision.seen, form)
        await on.close()
      }
    >
      <h2>"Suspend route {route} until"</h2>
      <EndFields subject={:suspension(suspension)} suggested={suspension.end} now={now}/>
      <footer>
        <button type="button" on.click={on.close()}>"Cancel"</button>
        <button class="primary">"Save"</button>
      </footer>
    </form>
  </dialog.Dialog>
}

fn typed_hours(hours: Hours?, now: Moment) -> TypedPeriod {
  typed = hours else return :invalid("Fill in the start and the end.")
  (start, end) = read_suspension(typed, now) catch refusal { return :invalid(refusal.message) }
  :period(start, end)
}
