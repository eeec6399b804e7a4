// A booking's buttons. Each sends the booking as it was shown, so nobody acts on one that has
// changed.
import calls
import icons { Icon }
import ../../share/book { Book, Shutdown }
import ./booking_steps { cancel, hand_back, release, switch_off }
import ./extend_form { ExtendForm }
import ./hand_back_form { HandBackForm }

pub view Actions(book: Book, shutdown: Shutdown, is_held_up: Bool) {
  live booking = shutdown.booking
  live number = @booking.number
  var is_extending = false
  var is_handing_back = false

  // Every step shares this, since one in a dialog would miss a change from before that opened.
  live decision = calls.deciding_on(@booking)

  <div class="row actions">
    if @booking.status is :off(_) {
      <button
        class="primary"
        aria-label="Release #{@number}"
        on.click={await release(book, shutdown, @decision)}
      >
        <Icon name={icons.zap}/>"Release"
      </button>
      if @booking.plan.section_ids.size >= 2 {
        <button aria-label="Hand back some of #{@number}" on.click={@is_handing_back = true}>
          "Hand back some"
        </button>
      }
      <button aria-label="Extend #{@number}" on.click={@is_extending = true}>"Extend"</button>
    } else {
      if @booking.phase(book.now) is :due {
        <button
          class="primary"
          aria-label="Switch off #{@number}"
          disabled={is_held_up}
          on.click={await switch_off(book, shutdown, @decision)}
        >
          <Icon name={icons.zap_off}/>"Switch off"
        </button>
      }
      <a class="button" href="/book/{@number}/change" aria-label="Change #{@number}">"Change"</a>
      <button
        class="ghost"
        aria-label="Cancel #{@number}"
        on.click={await cancel(@number, @decision)}
      >
        "Cancel"
      </button>
    }
  </div>
  if @is_extending and @booking.status is :off(_) {
    <ExtendForm
      plan={@booking.plan}
      now={book.now}
      decision={@decision}
      on.close={@is_extending = false}
    />
  }
  if @is_handing_back and @booking.status is :off(_) {
    <HandBackForm
      sections={book.network.sections.filter(it => @booking.plan.section_ids.has(it.id))}
      on.hand_back={
        if await hand_back(book, shutdown, value, @decision) { @is_handing_back = false }
      }
      on.close={@is_handing_back = false}
    />
  }
}
