// A screen that has stopped getting updates mustn't pass for the wire as it is. The tasks here only
// report what happens, and contact.stet says what that means.
import notices
import tab
import ../../share/prague
import ./contact { Contact, Trouble }

// This is several pulses, so that a slow line doesn't count as a dead one.
const longest_silence = 40s

// This outlasts a screen, since Back shows an old one at once.
var contact = Contact()

// Stet's own notices only tell of some causes, and can be dismissed, but they come sooner. An
// unanswered save delays every update.
live reported: Trouble? = if notices.all.any(it => it.is_page_out_of_date) {
  :refusal
} else if notices.all.any(it => it.kind is :out_of_date | :saved_but_out_of_date | :waiting) {
  :delay
} else {
  none
}

task heed_notices {
  restart on @reported

  if @reported is some(trouble) { @contact.lose(trouble) }
}

task notice_silence {
  // A locked phone may stop its timers.
  restart on @contact.heard_at, tab.visible

  await sleep(longest_silence - max(Clock.now() - @contact.heard_at, 0s))
  @contact.lose(:delay)
}

pub fn is_out_of_date(pulse: Moment) -> Bool { @contact.is_out_of_date(pulse) }

// This goes at the top of each screen that shows whether wire is off.
pub view OutOfDateNotice(pulse: Moment) {
  task listen {
    restart on pulse

    @contact.hear(pulse, Clock.now(), @reported)
  }

  if not is_out_of_date(pulse) { return }
  <p class="alert danger full-width out-of-date" role="alert">
    <span>
      <b>
        "This screen has been out of date since {prague.clock_text(pulse)} on {prague.day_text(pulse)}."
      </b>
      " Wire that it shows as off may be live. A route that it shows as running may be held."
      if @contact.freshness is :stopped_and_refused {
        <b>" The app has changed, so reload this page."</b>
      }
    </span>
  </p>
}
