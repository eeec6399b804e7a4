// The first screen: every route's gaps, now or at any quarter hour.
import icons { Icon }
import time
import ../../share/book { Book, Shutdown }
import ../../share/picture { Picture, Standing, picture_at }
import ../../share/prague
import ../../share/words
import ../../src/wires
import ./broken_routes { BrokenRouteNotices }
import ./diagram_time { JoinTheClock, time_in_address }
import ./hold_notices { HoldNotices }
import ./layout { Shell }
import ./staleness { OutOfDateNotice, is_out_of_date }
import ./strip { Legend, RouteStrip, standing_text }
import ./timeline { Timeline }

view DiagramScreen(edit day: time.Date? = none, edit quarter: Int? = none) at "/" in Shell {
  live shown = await Server.wires.day_view(@day)
  live book = @shown.book

  // While another day is loading, this is still on the one that's shown.
  live chosen = time_in_address(@shown.day, @quarter, @book.now)
  live at = @chosen.moment(@book.now)
  live finished = @shown.finished
  live picture =
    picture_at(@book.lines(), @book.open.map(it => it.booking), @at, @book.now, finished: @finished)
  live is_current = not is_out_of_date(@shown.pulse)

  <title>"Diagram"</title>
  <JoinTheClock day={edit @day} quarter={edit @quarter} now={@book.now}/>
  <OutOfDateNotice pulse={@shown.pulse}/>
  <HoldNotices book={@book}/>
  <BrokenRouteNotices network={@book.network}/>
  <header>
    <hgroup>
      <h1>
        if @chosen is :present and @is_current {
          "The wires now, {prague.clock_text(@at)}"
        } else {
          "The wires at {prague.clock_text(@at)}"
        }
      </h1>
      <p>"{prague.long_day_text(@at)} · {summary(@book, @picture)}"</p>
    </hgroup>
    if not @book.network.routes.is_empty() {
      <a
        class="button primary"
        href="/reserve?day={@shown.day}&quarter={prague.quarter_of_day(@at)}"
      >
        <Icon name={icons.plus}/>"Reserve wire"
      </a>
    }
  </header>
  for late in @book.open.filter(it => it.booking.phase(@book.now) is :overdue)
      key late.booking.number {
    <LateNotice book={@book} late={late}/>
  }
  <Timeline
    day={@shown.day}
    chosen={@chosen}
    book={@book}
    finished={@finished}
    on.choose={(@day, @quarter) = value}
  />
  if @book.network.routes.is_empty() {
    <div class="empty">
      <Icon name={icons.route}/>
      <p>"There's nothing to draw until a dispatcher has listed the sections and the routes."</p>
      <a class="button" href="/network">"Go to the network"</a>
    </div>
  } else {
    <div class="card strips">
      for route in @book.network.routes {
        <RouteStrip book={@book} route={route} picture={@picture}/>
      }
    </div>
    <Legend/>
  }
  <WhoIsThere book={@book} picture={@picture}/>
}

view LateNotice(book: Book, late: Shutdown) {
  live booking = late.booking

  <p class="alert danger full-width">
    <span>
      <a href="/book/{@booking.number}">"Booking #{@booking.number}"</a>
      " was due back {prague.text(@booking.plan.end, book.now)}. {late.crew.name} still has {words.named("section", book.network.codes(@booking.plan.section_ids))} off."
    </span>
  </p>
}

// This also has any section that's on no route, and so on no diagram.
view WhoIsThere(book: Book, picture: Picture) {
  live taken = book.network.sections.filter(it => picture.standing_of(it.id) is not none)

  if @taken.is_empty() { return }
  <section>
    <h2>"Who has which section"</h2>
    <ul class="list who-is-there">
      for section in @taken {
        <li>
          <span class="code">{section.details.code}</span>
          <div>{section.span()}<small>{words.distance(section.details.meters)}</small></div>
          <span class="row">
            for past in picture.off_then.filter(it => it.outage.section_ids.has(section.id))
                key past.booking_number {
              <CrewBadge number={past.booking_number} crew={past.crew_name} standing={:off}/>
            }
            for presence in picture.present.filter(
              it => it.booking.plan.section_ids.has(section.id)
            )
                key presence.booking.number {
              number = presence.booking.number
              shutdown = book.shutdown(number) else continue
              <CrewBadge number={number} crew={shutdown.crew.name} standing={presence.standing}/>
            }
          </span>
        </li>
      }
    </ul>
  </section>
}

view CrewBadge(number: Int, crew: Str, standing: Standing) {
  <a
    class="badge"
    class.warning={standing is :off}
    class.danger={standing is :held_up}
    href="/book/{number}"
  >
    "#{number} {crew}: {standing_text(standing)}"
  </a>
}

fn summary(book: Book, picture: Picture) -> Text {
  off = book.network.sections.filter(it => picture.off.has(it.id))
  reserved = book.network.sections.count(it => picture.dead.has(it.id)) - off.size
  off_text = "{off.size.with_noun("section", "sections")} off ({words.distance(off.sum(it => it.details.meters))})"
  match (off.size, reserved) {
    (0, 0) => "All wire live"
    (_, 0) => off_text
    (0, _) => "{reserved.with_noun("section", "sections")} reserved"
    else => "{off_text}, {reserved} more reserved"
  }
}
