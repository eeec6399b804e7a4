// The open bookings that someone can act on: their crew's, or for a dispatcher everyone's.
import icons { Icon }
import ../../share/book { Book, Shutdown }
import ../../share/booking { Phase }
import ../../src/account
import ../../src/wires
import ./broken_routes { BrokenRouteNotices }
import ./hold_notices { HoldNotices }
import ./layout { Shell }
import ./shutdown_card { ShutdownCard }
import ./staleness { OutOfDateNotice }

const cards_at_a_time = 24

view WorkScreen() at "/work" in Shell {
  live shown = await Server.wires.open_book_view()
  live book = @shown.book
  live me = await Server.account.me()
  var card_count = cards_at_a_time

  // One list keeps each card's state as its booking goes from one phase to the next.
  live mine = @book.open
    .filter(it => it.may_act)
    .sorted_by(it => (Int(it.booking.phase(@book.now)), it.booking.plan.start))

  <title>"Work"</title>
  <OutOfDateNotice pulse={@shown.pulse}/>
  <HoldNotices book={@book}/>
  <BrokenRouteNotices network={@book.network}/>
  <header>
    <hgroup>
      <h1>
        if @me.is_dispatcher { "All crews' work" } else { "{@me.crew?.details.name else ""}" }
      </h1>
      <p>"Switch off before you start, and release when everyone is clear."</p>
    </hgroup>
    <a class="button primary" href="/reserve"><Icon name={icons.plus}/>"Reserve wire"</a>
  </header>
  <dl class="stats">
    for phase in [Phase.overdue, :off, :due, :upcoming] key phase {
      count = @mine.count(it => counts_as(it.booking.phase(@book.now), phase))
      <div>
        <dt>{phase.label}</dt><dd class.danger={phase is :overdue and count > 0}>"{count}"</dd>
      </div>
    }
  </dl>
  if @mine.is_empty() { <p class="empty">"No wire is off or reserved."</p> }
  <div class="cards shutdowns">
    for shutdown in @mine[..min(@card_count, @mine.size)] key shutdown.booking.number {
      <ShutdownCard book={@book} shutdown={shutdown}/>
    }
  </div>
  if @mine.size > @card_count {
    <p><button on.click={@card_count += cards_at_a_time}>"Show later bookings"</button></p>
  }
}

// An overdue booking's wire is still off.
fn counts_as(phase: Phase, heading: Phase) -> Bool {
  phase == heading or (phase is :overdue and heading is :off)
}
