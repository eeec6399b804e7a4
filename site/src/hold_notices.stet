// The app can't stop a held route's buses, so it tells everyone who could.
import ../../share/blocks { Block }
import ../../share/book { Book }
import ../../share/prague
import ../../share/words
import ./shutdown_card { CrewLine }

pub view HoldNotices(book: Book) {
  live holding = book.holding_stretches()

  for block in @holding key (block.route, block.stretch.positions[0]) {
    <HoldNotice book={book} block={block}/>
  }
}

view HoldNotice(book: Book, block: Block) {
  live is_held = block.at <= book.now

  <div
    class="alert hold full-width"
    class.danger={@is_held}
    class.warning={not @is_held}
    role="alert"
  >
    <p>
      <b>
        if @is_held {
          "Route {block.route} is held. Its buses must not run."
        } else {
          "Route {block.route} will be held from {prague.text(block.at, book.now)}, unless enough wire is released."
        }
      </b>
    </p>
    <p>
      if block.stretch.is_endless {
        "It has no live wire to charge on."
      } else {
        "It has {book.stretch_text(block.stretch)}, but its buses can go only {words.distance(block.battery)} on batteries."
      }
    </p>
    for number in block.numbers {
      shutdown = book.shutdown(number) else panic("a block names only open bookings")
      <div class="row">
        <span>
          <a href="/book/{number}">"Booking #{number}"</a> ", {book.until_text(shutdown.booking)}"
        </span>
        <CrewLine crew={shutdown.crew}/>
      </div>
    }
  </div>
}
