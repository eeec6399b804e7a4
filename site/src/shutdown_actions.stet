// A booking's buttons. Each sends the booking as it was shown, so nobody acts on one that has
// changed.
import calls
import icons { Icon }
import time
import widgets/dialog
import widgets/toasts
import ../../share/book { Book, Shutdown }
import ../../share/booking { Booking }
import ../../share/day_limit { extension_limit, latest_end }
import ../../share/network { Section }
import ../../share/prague { quarter_hour }
import ../../share/while_off { read_extension, read_hand_back }
import ../../share/words
import ../../src/bookings
import ../../src/switching
import ./period_fields { EndFields }

pub view Actions(book: Book, shutdown: Shutdown, is_held_up: Bool) {
  live booking = shutdown.booking
  live number = @booking.number
  live decision = calls.deciding_on(@booking)
  var is_extending = false
  var is_handing_back = false

  fn switch_off() {
    question = "Switch off {words.named("section", book.network.codes(@booking.plan.section_ids))}?"
    detail = "It will be in the book as off until {shutdown.crew.name} has released it. The book doesn't cut the power, so test and earth the wire as always."
    if await dialog.confirm(question, detail: detail, accept: "Switch it off") {
      await Server.switching.switch_off(@decision.seen)
      toasts.show("Booking #{@number} is now off.", kind: :success)
    }
  }

  fn release() {
    question = "Is everyone in {shutdown.crew.name} clear of the wire?"
    detail = release_warning(book, @number, @booking.plan.section_ids)
    if await dialog.confirm(question, detail: detail, accept: "All clear, release it") {
      await Server.switching.release(@decision.seen)
      toasts.show("Booking #{@number} has been released.", kind: :success)
    }
  }

  fn hand_back(take ticked: List<Text>) {
    remaining = read_hand_back(@booking.plan, ticked)
    named = words.named("section", book.network.codes(ticked))
    question = "Is everyone in {shutdown.crew.name} clear of {named}?"
    (effect, outcome) = if remaining.is_empty() {
      ("That's all that it has off, so the booking will be released.", "has been released")
    } else {
      kept = words.named("section", book.network.codes(remaining))
      ("The booking keeps {kept} off.", "has handed back {named}")
    }

    detail = "{release_warning(book, @number, ticked)} {effect}"
    if await dialog.confirm(
      question,
      detail: detail,
      accept: "All clear, hand back",
      decline: "Go back",
    ) {
      await Server.switching.hand_back(@decision.seen, ticked)
      @is_handing_back = false
      toasts.show("Booking #{@number} {outcome}.", kind: :success)
    }
  }

  fn cancel() {
    if await dialog.confirm(
      "Cancel booking #{@number}?",
      accept: "Cancel it",
      decline: "Keep it",
      is_destructive: true,
    ) {
      await Server.bookings.cancel(@decision.seen)
    }
  }

  fn extend(day: time.Date, clock: time.TimeOfDay) {
    await Server.switching.extend(@decision.seen, day, clock)
    @is_extending = false
  }

  <div class="row actions">
    if @booking.status is :off(_) {
      <button class="primary" aria-label="Release #{@number}" on.click={await release()}>
        <Icon name={icons.zap}/>"Release"
      </button>
      if @booking.plan.section_ids.size >= 2 {
        <button aria-label="Hand back some of #{@number}" on.click={@is_handing_back = true}>
          "Hand back some"
        </button>
      }
      <button aria-label="Extend #{@number}" on.click={@is_extending = true}>"Extend"</button>
    } else {
      if @booking.phase(book.now) is :due {
        <button
          class="primary"
          aria-label="Switch off #{@number}"
          disabled={is_held_up}
          on.click={await switch_off()}
        >
          <Icon name={icons.zap_off}/>"Switch off"
        </button>
      }
      <a class="button" href="/book/{@number}/change" aria-label="Change #{@number}">"Change"</a>
      <button class="ghost" aria-label="Cancel #{@number}" on.click={await cancel()}>
        "Cancel"
      </button>
    }
  </div>
  if @is_extending and @booking.status is :off(_) {
    <dialog.Dialog aria-label="Extend a booking" on.close={@is_extending = false}>
      // allow(unchecked-edit): the booking that was seen goes with the new end.
      <form on.submit={await extend(form)}>
        <h2>"Keep the wire off until"</h2>
        <EndFields
          start={@booking.plan.start}
          suggested={min(
            max(@booking.plan.end, book.now.round_up(quarter_hour)) + 1h,
            latest_end(book.now),
          )}
          now={book.now}
          read_end={(day, clock) => read_extension(@booking.plan, day, clock, book.now)}
          limit={extension_limit(book.now).text(book.now)}
        />
        <footer>
          <button type="button" on.click={@is_extending = false}>"Back"</button>
          <button class="primary">"Extend it"</button>
        </footer>
      </form>
    </dialog.Dialog>
  }
  if @is_handing_back and @booking.status is :off(_) {
    <HandBackForm
      sections={book.network.sections.filter(it => @booking.plan.section_ids.has(it.id))}
      on.hand_back={await hand_back(value)}
      on.close={@is_handing_back = false}
    />
  }
}

view HandBackForm(sections: List<Section>, on.hand_back: List<Text>, on.close) {
  var chosen = Set<Text>()

  // Someone else may hand back a chosen section meanwhile.
  live ticked = sections.map(it => it.id).filter(id => @chosen.has(id))

  <dialog.Dialog aria-label="Hand back some sections" on.close={on.close()}>
    // A tick mustn't come back by itself, since people may have gone back onto that section.
    <form data-never-store="" on.submit={await on.hand_back(@ticked)}>
      <h2>"Hand back some sections"</h2>
      <fieldset class="choices">
        <legend>"Tick at least one that's finished."</legend>
        for section in sections {
          <label>
            <input
              type="checkbox"
              aria-label="Section {section.details.code}"
              checked={@chosen.has(section.id)}
              on.change={
                if checked {
                  _ = @chosen.add(section.id)
                } else {
                  _ = @chosen.swap_remove(section.id)
                }
              }
            />
            <span><span class="code">{section.details.code}</span> " {section.span()}"</span>
          </label>
        }
      </fieldset>
      <footer>
        <button type="button" on.click={on.close()}>"Back"</button>
        <button class="primary" disabled={@ticked.is_empty()}>"Hand back"</button>
      </footer>
    </form>
  </dialog.Dialog>
}

// Another crew may release a moment later, so a shared section is no safer than the rest.
fn release_warning(book: Book, number: Int, section_ids: [Text]) -> Text {
  warning = "From then on, the power may come back at any moment."
  shared = section_ids.filter(id => not book.others_keeping_off(id, number).is_empty())
  if shared.is_empty() { return warning }
  "{warning} Another crew still has {words.named("section", book.network.codes(shared))} off, but don't rely on that."
}
