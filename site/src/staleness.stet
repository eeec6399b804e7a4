// A screen that has stopped getting updates mustn't pass for the wire as it is.
import notices
import ../../share/booking { forever }
import ../../share/prague
import ../../src/wires

// Data from before this is out of date. It outlasts a screen, since Back shows an old one at once.
var fresh_from = Moment.epoch()

// `as_of` is the server's time in a screen's data, which goes by whole minutes.
pub fn is_out_of_date(as_of: Moment) -> Bool { as_of < @fresh_from }

// Stet's own notice says when an update has failed, or when a save is unanswered, which holds up
// every update. It may go because it was dismissed, so the server is then asked what time an
// up-to-date screen would have.
pub view WatchUpdates() {
  live has_notice = notices.all.any(notice => notice.kind is :out_of_date | :saved_but_out_of_date | :waiting)

  task watch {
    restart on @has_notice

    if @has_notice {
      @fresh_from = forever
      return
    }

    while @fresh_from == forever {
      book = await Server.wires.open_book() catch _ {
        await sleep(2s)
        continue
      }

      @fresh_from = book.now

      // A screen from this very minute may still be failing. If it isn't, it soon has the next.
      await sleep(75s)
      @fresh_from = book.now + 1m
    }
  }
}

// This goes at the top of each screen that shows whether wire is off.
pub view OutOfDateNotice(as_of: Moment) {
  if not is_out_of_date(as_of) { return }
  <p class="alert danger full-width out-of-date" role="alert">
    <span>
      <b>
        "This screen has been out of date since {prague.clock_text(as_of)} on {prague.day_text(as_of)}."
      </b>
      " Wire that it shows as off may be live. A route that it shows as running may be held."
    </span>
  </p>
}
