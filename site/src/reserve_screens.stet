// The screens to reserve wire and to change a reservation.
import drafts
import editing { Draft }
import router
import time
import widgets/toasts
import ../../share/book { Book }
import ../../share/booking { Booking }
import ../../share/hours { Hours }
import ../../share/prague { quarter_hour }
import ../../share/request { Request }
import ../../src/account
import ../../src/bookings
import ../../src/crews
import ../../src/wires
import ./broken_routes { BrokenRouteNotices }
import ./diagram_time { time_in_address }
import ./layout { Shell }
import ./request_form { RequestFields }
import ./staleness { OutOfDateNotice }

// The diagram passes on the hour that it was showing.
view ReserveScreen(day: time.Date? = none, quarter: Int? = none) at "/reserve" in Shell {
  live shown = await Server.wires.open_book_view()
  live book = @shown.book
  live me = await Server.account.me()
  live all_crews = await Server.crews.list()
  live start = match time_in_address(day, quarter, @book.now) {
    :later(at) => at
    :past(_) | :present => @book.now.round_down(quarter_hour)
  }

  var draft = Draft<Request>.blank().preset((edit new) => new.hours.set(Hours(@start, @start + 2h)))

  <title>"Reserve wire"</title>
  <OutOfDateNotice pulse={@shown.pulse}/>
  <BrokenRouteNotices network={@book.network}/>
  <h1>"Reserve wire"</h1>
  <form
    class="full-width"
    edits={edit @draft}
    key={1}
    on.submit={
      number = await Server.bookings.reserve(form)
      toasts.show("Booking #{number} is in the book.", kind: :success)
      router.push("/book/{number}")
    }
  >
    <drafts.Autosave name="request"/>
    <RequestFields book={@book} request={edit @draft}>
      if @me.is_dispatcher {
        <div>
          <label>
            "For which crew?"
            <select name="crew_id" required>
              <option value="">"Choose a crew"</option>
              for crew in @all_crews { <option value={crew.id}>{crew.details.name}</option> }
            </select>
          </label>
        </div>
      } else {
        <input type="hidden" name="crew_id" value={@me.crew?.id else ""}/>
      }
      <button class="primary">"Reserve"</button>
    </RequestFields>
  </form>
}

view ChangeScreen(number: Int) at "/book/{number}/change" in Shell {
  live shown = await Server.wires.open_book_view()
  live book = @shown.book

  <title>"Change booking #{number}"</title>
  <OutOfDateNotice pulse={@shown.pulse}/>
  <BrokenRouteNotices network={@book.network}/>
  <h1>"Change booking #{number}"</h1>
  if @book.shutdown(number) is some(shutdown)
      and shutdown.may_act
      and shutdown.booking.status is :booked {
    <ChangeForm key={number} book={@book} booking={shutdown.booking}/>
  } else {
    <p class="empty">
      "A booking can only be changed by its crew, and only until it's switched off or over."
    </p>
  }
}

view ChangeForm(book: Book, booking: Booking) {
  var draft = Draft.of(Request(booking.plan))

  <form
    class="full-width"
    edits={edit @draft}
    key={booking.number}
    on.submit={
      await Server.bookings.change(booking.number, form)
      router.push("/book/{booking.number}")
    }
  >
    <drafts.Autosave name="change"/>
    <RequestFields book={book} request={edit @draft} changing={copy booking}>
      <div class="row">
        <button class="primary">"Save"</button>
        <button
          type="button"
          on.click={
            form.reset()
            router.push("/book/{booking.number}")
          }
        >
          "Leave it as it was"
        </button>
      </div>
    </RequestFields>
  </form>
}
