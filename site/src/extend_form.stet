// The form that gives wire that's off a later end.
import calls
import widgets/dialog
import ../../share/booking { Booking, Plan }
import ../../share/day_limit { extension_limit, latest_end }
import ../../share/prague { quarter_hour }
import ../../src/switching
import ./period_fields { EndFields }

pub view ExtendForm(plan: Plan, now: Moment, decision: calls.deciding_on<Booking>, on.close) {
  <dialog.Dialog aria-label="Extend a booking" on.close={on.close()}>
    // allow(unchecked-edit): the booking that was seen goes with the new end.
    <form
      on.submit={
        await Server.switching.extend(decision.seen, form)
        await on.close()
      }
    >
      <h2>"Keep the wire off until"</h2>
      <EndFields
        subject={:booking(copy plan)}
        suggested={min(max(plan.end, now.round_up(quarter_hour)) + 1h, latest_end(now))}
        now={now}
        limit={extension_limit(now).text(now)}
      />
      <footer>
        <button type="button" on.click={on.close()}>"Back"</button>
        <button class="primary">"Extend it"</button>
      </footer>
    </form>
  </dialog.Dialog>
}
