// Which moment the diagram shows while time passes.
import test_tabs { BrowserTab, css }
import server/scenarios { checkpoint, move_clock, wait }
import ../share/hours { Hours }
import ../share/prague
import ../share/request { Request }
import ../share/times { at, hour }
import ./depot { Depot, crew_of, wait_until }
import ./main { play }
import ./page_helpers { legs }
import ./set_ups { with_day_work }
import ./bookings

with scenarios

test "a diagram that's reached from a booking goes on saying now, over a reload and midnight"
    with test_tabs {
  play(() => {
    depot = Depot.with_sample()
    _ = depot.reserve(depot.ann, "14 15", 10, 14)
    wait_until(at("2027-03-01 10:02"))
    depot.switch_off(depot.ann, 1)
    tab = depot.ann.open_tab("/book/1")
    tab.click("See it on the diagram")
    expect tab.is_visible("The wires now, 10:02")

    wait_until(at("2027-03-01 10:16"))
    expect tab.is_visible("The wires now, 10:16")
    expect tab.is_visible("Monday 1 March 2027 · 2 sections off (970 m)")

    wait_until(at("2027-03-01 10:31"))
    tab.reload()
    expect tab.is_visible("The wires now, 10:31")

    wait_until(at("2027-03-02 00:05"))
    expect tab.is_visible("The wires now, 00:05") and legs(tab, "1", "off") == "1415"
    expect tab.is_visible("Tuesday 2 March 2027 · 2 sections off (970 m)")
  })
}

test "a return to the present follows the clock, a past hour stays, and a later one waits for it"
    with test_tabs {
  set_time_limit(2m)
  play(() => {
    depot = with_day_work("14 15")
    wait_until(at("2027-03-01 11:02"))
    [by_days, by_slider, past, later] = List.filled_by(4, _ => depot.bo.open_tab("/")) else never
    by_days.click("Day after")
    by_days.click("Day before")
    by_slider.type("Time of day", "60")
    by_slider.type("Time of day", "44")
    past.type("Time of day", "42")
    later.type("Time of day", "46")
    wait_until(at("2027-03-01 11:05"))
    depot.release(depot.ann, 1)

    wait_until(at("2027-03-01 11:16"))
    for tab in [by_days, by_slider] {
      expect tab.is_visible("The wires now, 11:16")
      expect tab.is_visible("Monday 1 March 2027 · All wire live")
    }

    expect later.is_visible("The wires at 11:30")

    wait_until(at("2027-03-01 11:46"))
    expect later.is_visible("The wires now, 11:46")
    expect past.is_visible("The wires at 10:30") and legs(past, "1", "off") == "1415"
  })
}

test "a later hour that passes while another screen is open is a past hour after Back"
    with test_tabs {
  play(() => {
    depot = Depot.with_sample()
    wait_until(hour(11))
    tab = depot.ann.open_tab("/")
    tab.type("Time of day", "46")
    tab.click("Work")
    wait_until(at("2027-03-01 11:46"))
    tab.back()
    expect tab.is_visible("The wires at 11:30") and tab.is_visible("What really happened")
  })
}

// ## Any way of choosing, and any wait

type Quarters = Int where -2 <= it <= 2
type Minutes = Int where 1 <= it <= 40

type Move =
  | slide(from_present: Quarters)
  | day_before
  | day_after
  | type_today
  | clear_the_day
  | type_an_address(from_present: Quarters)
  | press_now
  | reload
  | switch_off_and_see_it
  | release
  | leave_open(Minutes)
  | lock_the_phone(Minutes)

// `chosen` is the quarter hour that the diagram should show, or none if it should follow the clock.
data Watcher {
  depot: Depot,
  tab: BrowserTab,
  now: Moment,
  chosen: Moment? = none,
  off: Int? = none,
}

fn Watcher.make(edit self, move: Move) {
  shown = @chosen else @now.round_down(15m)
  match move {
    :slide(from_present) => {
      @tab.type("Time of day", "{@quarter(from_present)}")
      @choose(midnight_before(shown) + 15m * @quarter(from_present))
    }
    :type_an_address(from_present) => {
      @tab.visit("/?quarter={@quarter(from_present)}")
      @choose(midnight_before(@now) + 15m * @quarter(from_present))
    }
    :day_before => {
      @tab.click("Day before")
      @choose(shown - 24h)
    }
    :day_after => {
      @tab.click("Day after")
      @choose(shown + 24h)
    }
    :type_today => {
      @tab.type("Day", "{prague.day_of(@now)}")
      @tab.press("enter")
      @choose(midnight_before(@now) + (shown - midnight_before(shown)))
    }
    :clear_the_day => {
      @tab.type("Day", "")
      @tab.press("enter")
    }
    :press_now => {
      if @chosen is not none { @tab.click("Now") }
      @chosen = none
    }
    :reload => @tab.reload()
    :switch_off_and_see_it => {
      @make(:release)
      present = @now.round_down(15m)
      request = Request { ..@depot.request("C", 0, 1), hours: Hours(present, present + 24h) }
      number = @depot.ann.send(Server.bookings.reserve(crew_of(@depot.ann), request))
      @depot.switch_off(@depot.ann, number)
      @tab.visit("/book/{number}")
      @tab.click("See it on the diagram")
      (@off, @chosen) = (number, none)
    }
    :release => {
      if @off.take() is some(number) { @depot.release(@depot.ann, number) }
      @pass(1)
    }
    :leave_open(minutes) => @pass(minutes)
    :lock_the_phone(minutes) => {
      @tab.hide()
      @pass(minutes)
      @tab.show()
    }
  }
}

fn midnight_before(moment: Moment) -> Moment { prague.span_of(prague.day_of(moment)).start }

fn Watcher.quarter(self, from_present: Int) -> Int {
  ((@now - midnight_before(@now)).ms() / 15m.ms() + from_present).clamp(0, 95)
}

fn Watcher.choose(edit self, quarter: Moment) {
  @chosen = if quarter == @now.round_down(15m) { none } else { quarter }
}

// This costs far less than living through each minute.
fn skip_to(minute: Moment) {
  move_clock(Duration.from_ms(minute.ms() - checkpoint().at))
  wait(3s)
}

fn Watcher.pass(edit self, minutes: Int) {
  later = @now + 1m * minutes
  skip_to(later)
  if @chosen is some(quarter) and @now < quarter <= later { @chosen = none }
  @now = later
}

fn Watcher.expect_right_moment(self) {
  shown = @chosen else @now
  word = if @chosen is none { "now," } else { "at" }
  expect @tab.texts(css("h1")) == ["The wires {word} {prague.clock_text(shown)}"]
  expect @tab.texts(css("hgroup p"))[0].starts_with(prague.long_day_text(shown))
  expect @tab.is_disabled("Now") == (@chosen is none)
  if @chosen is none {
    expect legs(@tab, "1", "off") == if @off is none { "" } else { "C" }
  }
}

test "however the diagram came to a time, a past one stays and any other joins the clock" (
  minutes_to_midnight: Minutes,
  moves: List<Move>,
) with test_tabs {
  set_time_limit(5m)
  play(() => {
    depot = Depot()
    now = hour(24) - 1m * minutes_to_midnight
    skip_to(now)
    var watcher = Watcher { tab: depot.bo.open_tab("/"), depot, now }

    // Whatever came before, it then has to last through a quiet spell and a reload.
    for move in moves[..min(moves.size, 12)] + [:leave_open(40), :reload] {
      watcher.make(move)
      watcher.expect_right_moment()
    }
  })
}
