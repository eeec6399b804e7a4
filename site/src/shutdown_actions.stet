// A booking's buttons. Each sends the booking as it was shown, so nobody acts on one that has
// changed.
import calls
import icons { Icon }
import time
import widgets/dialog
import widgets/toasts
import ../../share/book { Book, Shutdown }
import ../../share/booking { Booking, Plan }
import ../../share/prague { quarter_hour }
import ../../share/request { extension_limit, latest_end, read_extension }
import ../../share/words
import ../../src/bookings
import ../../src/switching
import ./layout { Field, PeriodLine }

pub view Actions(book: Book, shutdown: Shutdown, is_held_up: Bool) {
  live booking = shutdown.booking
  live number = @booking.number
  live decision = calls.deciding_on(@booking)
  var is_extending = false

  fn switch_off() {
    question = "Switch off {words.named("section", book.network.codes(@booking.plan.section_ids))}?"
    detail = "It will be in the book as off until {shutdown.crew.name} has released it. The book doesn't cut the power, so test and earth the wire as always."
    if await dialog.confirm(question, detail: detail, accept: "Switch it off") {
      await Server.switching.switch_off(@decision.seen)
      toasts.show("Booking #{@number} is now off.", kind: :success)
    }
  }

  fn release() {
    question = "Is everyone in {shutdown.crew.name} clear of the wire?"
    detail = release_warning(book, @booking)
    if await dialog.confirm(question, detail: detail, accept: "All clear, release it") {
      await Server.switching.release(@decision.seen)
      toasts.show("Booking #{@number} has been released.", kind: :success)
    }
  }

  fn cancel() {
    if await dialog.confirm(
      "Cancel booking #{@number}?",
      accept: "Cancel it",
      decline: "Keep it",
      is_destructive: true,
    ) {
      await Server.bookings.cancel(@decision.seen)
    }
  }

  fn extend(day: time.Date, clock: time.TimeOfDay) {
    await Server.switching.extend(@decision.seen, day, clock)
    @is_extending = false
  }

  <div class="row actions">
    if @booking.status is :off(_) {
      <button class="primary" aria-label="Release #{@number}" on.click={await release()}>
        <Icon name={icons.zap}/>"Release"
      </button>
      <button aria-label="Extend #{@number}" on.click={@is_extending = true}>"Extend"</button>
    } else {
      if @booking.phase(book.now) is :due {
        <button
          class="primary"
          aria-label="Switch off #{@number}"
          disabled={is_held_up}
          on.click={await switch_off()}
        >
          <Icon name={icons.zap_off}/>"Switch off"
        </button>
      }
      <a class="button" href="/book/{@number}/change" aria-label="Change #{@number}">"Change"</a>
      <button class="ghost" aria-label="Cancel #{@number}" on.click={await cancel()}>
        "Cancel"
      </button>
    }
  </div>
  if @is_extending and @booking.status is :off(_) {
    <dialog.Dialog aria-label="Extend a booking" on.close={@is_extending = false}>
      // allow(unchecked-edit): the booking that was seen goes with the new end.
      <form on.submit={await extend(form)}>
        <h2>"Keep the wire off until"</h2>
        <ExtensionFields plan={@booking.plan} now={book.now}/>
        <footer>
          <button type="button" on.click={@is_extending = false}>"Back"</button>
          <button class="primary">"Extend it"</button>
        </footer>
      </form>
    </dialog.Dialog>
  }
}

view ExtensionFields(plan: Plan, now: Moment) {
  live suggested = min(max(plan.end, now.round_up(quarter_hour)) + 1h, latest_end(now))
  var day: time.Date? = prague.day_of(@suggested)
  var clock: time.TimeOfDay? = prague.time_of(@suggested)
  live typed = read_typed(plan, @day, @clock, now)
  live limit = extension_limit(now)

  <div class="field-pair">
    <Field label="Last day" name="day" type="date" value={edit @day} required/>
    <Field label="New end" name="clock" type="time" step="900" value={edit @clock} required/>
  </div>
  <div class="stack" role="status">
    match @typed {
      :ends(end) => <PeriodLine start={plan.start} end={end} now={now}/>
      :invalid(reason) => <p class="alert">{reason}</p>
    }
    if not (@typed is :invalid(said) and said.contains(@limit)) {
      <small class="muted">{@limit}</small>
    }
  </div>
}

type Extension = ends(Moment) | invalid(reason: Text)

fn read_typed(plan: Plan, day: time.Date?, clock: time.TimeOfDay?, now: Moment) -> Extension {
  (some(last_day), some(end)) = (day, clock) else return :invalid("Fill in the new end.")
  :ends(read_extension(plan, last_day, end, now) catch refusal { return :invalid(refusal.message) })
}

// Another crew may release a moment later, so a shared section is no safer than the rest.
fn release_warning(book: Book, booking: Booking) -> Text {
  warning = "From then on, the power may come back at any moment."
  shared = booking.plan.section_ids.filter(
    id => not book.others_holding_off(id, booking.number).is_empty()
  )
  if shared.is_empty() { return warning }
  "{warning} Another crew still has {words.named("section", book.network.codes(shared))} off, but don't rely on that."
}
