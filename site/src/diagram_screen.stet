// The first screen: every route's gaps, now or at any quarter hour.
import icons { Icon }
import time
import ../../share/battery { lines_of }
import ../../share/book { Book, Shutdown }
import ../../share/picture { Picture, picture_at }
import ../../share/prague { quarter_hour }
import ../../share/words
import ../../src/wires
import ./layout { Shell }
import ./strip { Legend, RouteStrip }
import ./timeline { Timeline }

// `quarter` counts quarter hours from midnight. With neither it nor a day, this follows the clock.
view DiagramScreen(edit day: time.Date? = none, edit quarter: Int? = none) at "/" in Shell {
  live shown = await Server.wires.day_view(@day)
  live book = @shown.book
  live at = timeline.chosen_moment(@shown.day, @quarter, @book.now)
  live shutdowns = @shown.finished + @book.open
  live picture =
    picture_at(lines_of(@book.network), @shutdowns.map(it => it.booking), @at, @book.now)

  <title>"Diagram"</title>
  <header>
    <hgroup>
      <h1>
        if @at == @book.now {
          "The wires now, {prague.clock_text(@at)}"
        } else {
          "The wires at {prague.clock_text(@at)}"
        }
      </h1>
      <p>"{prague.long_day_text(@at)} · {summary(@book, @picture)}"</p>
    </hgroup>
    if not @book.network.routes.is_empty() {
      <a
        class="button primary"
        href="/reserve?day={@shown.day}&quarter={prague.quarter_of_day(@at)}"
      >
        <Icon name={icons.plus}/>"Reserve wire"
      </a>
    }
  </header>
  if @book.network.routes.is_empty() {
    <div class="empty">
      <Icon name={icons.route}/>
      <p>"There's nothing to draw until a dispatcher has listed the sections and the routes."</p>
      <a class="button" href="/network">"Go to the network"</a>
    </div>
    return
  }

  <Timeline
    day={@shown.day}
    at={@at}
    now={@book.now}
    shutdowns={@shutdowns}
    on.choose={(@day, @quarter) = value}
  />
  <div class="card strips">
    for route in @book.network.routes {
      <RouteStrip network={@book.network} route={route} picture={@picture}/>
    }
  </div>
  <Legend><li class="held-up"><i></i>"Held up by a late crew"</li></Legend>
}

fn summary(book: Book, picture: Picture) -> Text {
  off = book.network.sections.filter(it => picture.off.has(it.id))
  reserved = book.network.sections.count(it => picture.dead.has(it.id)) - off.size
  off_text = "{off.size.with_noun("section", "sections")} off ({words.distance(off.sum(it => it.details.meters))})"
  match (off.size, reserved) {
    (0, 0) => "All wire live"
    (_, 0) => off_text
    (0, _) => "{reserved.with_noun("section", "sections")} reserved"
    else => "{off_text}, {reserved} more reserved"
  }
}
