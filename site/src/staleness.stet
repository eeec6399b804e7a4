// A screen that has stopped getting updates mustn't pass for the wire as it is. Its data has a
// pulse, from `wires.pulse`, and only a later pulse shows that an update has arrived.
import notices
import tab
import ../../share/prague

// This is several pulses, so that a slow line doesn't count as a dead one.
const longest_silence = 40s

// These outlast a screen, since Back shows an old one at once.
var last_pulse = Moment.epoch()
var heard_at = Moment.epoch()  // by the device's clock, which may be wrong
var has_stopped = false
var needs_reload = false

// Stet's own notices only tell of some causes, and can be dismissed, but they come sooner. An
// unanswered save holds up every update.
live is_told_to_reload = notices.all.any(notice => notice.is_page_out_of_date)

live is_told_of_trouble = @is_told_to_reload
  or notices.all.any(notice => notice.kind is :out_of_date | :saved_but_out_of_date | :waiting)

task heed_notices {
  restart on @is_told_of_trouble, @is_told_to_reload

  if @is_told_of_trouble { @has_stopped = true }
  if @is_told_to_reload { @needs_reload = true }
}

task notice_silence {
  // A locked phone may stop its timers.
  restart on @heard_at, tab.visible

  await sleep(longest_silence - max(Clock.now() - @heard_at, 0s))
  @has_stopped = true
}

pub fn is_out_of_date(pulse: Moment) -> Bool { @has_stopped and pulse <= @last_pulse }

// This goes at the top of each screen that shows whether wire is off.
pub view OutOfDateNotice(pulse: Moment) {
  task listen {
    restart on pulse

    if pulse <= @last_pulse { return }
    (@last_pulse, @heard_at) = (pulse, Clock.now())
    (@has_stopped, @needs_reload) = (false, @is_told_to_reload)
  }

  if not is_out_of_date(pulse) { return }
  <p class="alert danger full-width out-of-date" role="alert">
    <span>
      <b>
        "This screen has been out of date since {prague.clock_text(pulse)} on {prague.day_text(pulse)}."
      </b>
      " Wire that it shows as off may be live. A route that it shows as running may be held."
      if @needs_reload { <b>" The app has changed, so reload this page."</b> }
    </span>
  </p>
}
