// People take random steps, on the server and in a paper book. The server has to save each step
// that the paper has room for, refuse each other one in words, and name the same routes and
// bookings.
import calls { CallError, Edit, Seen }
import random
import server/scenarios { TestClient, kill, start, wait }
import ../share/booking { Booking }
import ../share/network { Ends, SectionDetails }
import ../share/prague
import ../share/request { Request }
import ../share/times { hour }
import ./depot { Depot, book_of, crew_of }
import ./main { play }
import ./paper_book { Entry, Mark, PaperBook, PaperRoute, Pause, Verdict }
import ./bookings
import ./bus_routes
import ./history
import ./rests
import ./sections
import ./switching
import ./wires

with scenarios

type Small = Int where 0 <= it <= 3
type Wire = Int where 0 <= it <= 11
type Back = u16  // how many bookings before the newest, counting round again if there are fewer
type Who = ann | bo | office

const choices_of_wire: [Str] = ["C", "D", "B", "A", "E", "F", "G", "BC", "AB", "AE", "FG", "CD"]
const layouts: [Str] = ["ABCDE", "CFG", "EGA", "BCFCD"]

data Asking { wire: Wire, delay: Small, more_hours: Small }

// Small changes to a booking. Some ask for less, and some for a little more.
type Tweak =
  | reword
  | start_later
  | start_earlier
  | end_earlier
  | end_later
  | drop_section
  | add_section

// Which of a booking's sections are ticked.
type Ticks = first | last | every_one | nothing | first_and_g

type Deed =
  | reserve(Who, Asking)
  | start_now(Who, Wire)
  | hand_over(Wire, Wire, is_late: Bool)
  | change(Who, Back, Asking)
  | tweak(Who, Back, Tweak)
  | tweak_when_held_up(Tweak)
  | cancel(Who, Back)
  | switch_off(Who, Back)
  | extend(Who, Back, hours: Small)
  | hand_back(Who, Back, Ticks)
  | release(Who, Back)
  | try_a_month(Wire, Small)
  | set_length(Wire, Small)
  | set_route(Small, layout: Small, Ends, battery: Small)
  | remove_route(Small)
  | set_break(Small, delay: Small, hours: Small)
  | suspend(Small, delay: Small, more_hours: Small)
  | change_end(Back, more_hours: Small)
  | call_off(Back)
  | overrun_rest(is_break: Bool, is_shared: Bool, hours_waited: Small)
  | set_stops_alike(Bool)
  | wait_an_hour
  | restart

type Deeds = List<Deed> where it.size <= 25

// `outcomes` has each kind of step with each way that it has ended.
data Day { depot: Depot, paper: PaperBook = PaperBook {}, outcomes: Set<Text> = Set() }

fn Day.client(self, who: Who) -> TestClient {
  match who {
    :ann => @depot.ann
    :bo => @depot.bo
    :office => @depot.office
  }
}

fn Day.take_step(edit self, deed: Deed) {
  match deed {
    :reserve(who, asking) => @reserve(who, @asked(blank, asking))
    :start_now(who, wire) => {
      count = @paper.entries.size
      @reserve(who, @asked(blank, Asking { wire, delay: 0, more_hours: 0 }))
      if @paper.entries.size > count { @step_on(who, 0, :switch_off(who, 0)) }
    }
    :hand_over(first, next, is_late) => {
      // One crew has wire for an hour, and another after it. The first then overruns, or asks to.
      @take_step(:start_now(:ann, first))
      @take_step(:reserve(:bo, Asking { wire: next, delay: 1, more_hours: 1 }))
      if is_late { @take_step(:wait_an_hour) }
      @take_step(if is_late { :switch_off(:bo, 0) } else { :extend(:ann, 1, 1) })
    }
    :tweak_when_held_up(tweak) => {
      @take_step(:start_now(:ann, 1))  // D, which leaves no room for B and C
      @take_step(:reserve(:bo, Asking { wire: 7, delay: 2, more_hours: 1 }))
      @take_step(:wait_an_hour)
      @take_step(:tweak(:bo, 0, tweak))
    }
    :change(who, back, _)
      | :tweak(who, back, _)
      | :cancel(who, back)
      | :switch_off(who, back)
      | :extend(who, back, _)
      | :hand_back(who, back, _)
      | :release(who, back) => @step_on(who, back, deed)
    :try_a_month(wire, more_hours) => @try_a_month(wire, more_hours)
    :set_length(wire, steps) => @set_length(wire % 7, 200 + steps * 300)
    :set_route(number, layout, ends, steps) => @set_route(PaperRoute {
      name: "{number + 1}",
      battery: 900 + steps * 400,
      ends,
      codes: layouts[layout],
    })
    :remove_route(number) => @remove_route("{number + 1}")
    :set_break(number, delay, hours) => @set_break("{number + 1}", @paper.now + delay - 1, hours)
    :suspend(number, delay, more_hours) =>
      @suspend("{number + 1}", @paper.now + delay, 1 + more_hours)
    :change_end(back, more_hours) => @change_suspension(back, @paper.now + 1 + more_hours)
    :call_off(back) => @change_suspension(back, none)
    :overrun_rest(is_break, is_shared, hours_waited) => {
      // Route 1 rests for two or three hours, and C and D go off for the first of them. A
      // suspension is then cut short, if it can be.
      @take_step(if is_break { :set_break(0, 1, 2) } else { :suspend(0, 0, 2) })
      for wire in if is_shared { [0, 1][..] } else { [11][..] } {
        @take_step(:start_now(:ann, wire))
      }

      for _ in 0..hours_waited { @take_step(:wait_an_hour) }
      if not is_break {
        @take_step(if is_shared { :change_end(0, 0) } else { :call_off(0) })
      }
    }
    :set_stops_alike(are_alike) => {
      @depot.set_stops_alike(are_alike)
      @paper.are_stops_alike = are_alike
    }
    :wait_an_hour => {
      wait(1h)
      @paper.now += 1
    }
    :restart => {
      kill()
      start([])
    }
  }

  if @paper.holds().any(it => it.1 == @paper.now) { @outcomes.add("a route is held") }
  @expect_same_book()
  expect @paper.is_safe()
}

// ## Bookings

const blank = Entry { number: 0, owner: "", codes: "", start: 0, end: 0 }

fn Day.asked(self, entry: Entry, asking: Asking) -> Entry {
  from = @paper.now + asking.delay
  Entry {
    ..entry,
    codes: choices_of_wire[asking.wire],
    start: from,
    end: from + 1 + asking.more_hours,
  }
}

fn Day.tweaked(self, was: Entry, tweak: Tweak) -> Entry {
  var entry = copy was
  match tweak {
    :reword => entry.work.add("!")
    :start_later => entry.start = max(was.start + 1, @paper.now)
    :start_earlier => entry.start = max(was.start - 1, @paper.now)
    :end_earlier => entry.end = max(was.end - 1, @paper.now + 1)
    :end_later => entry.end += 1
    :drop_section => entry.codes = was.codes[was.codes.size - 1..]
    :add_section => if not was.codes.has('G') { entry.codes.add("G") }
  }

  if entry.start < entry.end { entry } else { was }
}

fn ticked_of(codes: Str, ticks: Ticks) -> Text {
  match ticks {
    :first => codes[..1]
    :last => codes[codes.size - 1..]
    :every_one => codes
    :nothing => ""
    :first_and_g => "{codes[..1]}G"
  }
}

fn Day.request(self, entry: Entry) -> Request {
  Request { ..@depot.request(entry.codes, entry.start, entry.end), work: entry.work }
}

// The dispatcher reserves for Bo's crew.
fn Day.reserve(edit self, who: Who, wanted: Entry) {
  owner: Who = if who is :ann { :ann } else { :bo }
  entry = Entry { ..wanted, number: @paper.entries.size + 1, owner: owner.name }
  refusal = refusal_of(() => {
    call = Server.bookings.reserve(crew_of(@client(owner)), @request(entry))
    number = @client(who).send(call)
    expect number == entry.number
  })

  if @agree("reserve", @paper.verdict_on(entry, entry.start), refusal) {
    @paper.entries.push(entry)
  }
}

// Asks for wire until an hour near the midnight that's the limit, first outright and then as an
// extension. It gives the wire back, which would otherwise fill the book for the rest of the test.
fn Day.try_a_month(edit self, wire: Wire, more_hours: Small) {
  (count, end) = (@paper.entries.size, (@paper.now / 24 + 32) * 24 - 3 + more_hours)
  @reserve(:ann, Entry { ..blank, codes: choices_of_wire[wire], start: @paper.now, end })
  if @paper.entries.size > count { @take_step(:cancel(:ann, 0)) }

  @take_step(:start_now(:ann, wire))
  @step_on(:ann, 0, :extend(:ann, 0, 0), from_hour: end - 1)
  @take_step(:release(:ann, 0))
}

fn Day.step_on(edit self, who: Who, back: Int, deed: Deed, from_hour: Int? = none) {
  count = @paper.entries.size
  if count == 0 { return }
  was = copy @paper.entries[count - 1 - back % count]
  (client, now) = (@client(who), @paper.now)
  seen = Seen.of(client.send(Server.history.story(was.number)).shutdown.booking)
  is_waiting = was.mark is :booked and now < was.end
  var entry = copy was
  (name, verdict, refusal): (Str, Verdict, CallError?) = match deed {
    :change(..) | :tweak(..) => {
      if deed is :change(_, _, asking) { entry = @asked(was, asking) }
      if deed is :tweak(_, _, tweak) { entry = @tweaked(was, tweak) }
      call = Server.bookings.change(was.number, Edit.of(@request(was), @request(entry)))
      (
        "change",
        in_turn(is_waiting, @paper.verdict_on_change(was, entry)),
        refusal_of(() => { _ = client.send(call) }),
      )
    }
    :cancel(..) => {
      entry.mark = :canceled
      (
        "cancel",
        in_turn(is_waiting, :saved),
        refusal_of(() => client.send(Server.bookings.cancel(seen))),
      )
    }
    :switch_off(..) => {
      entry.mark = :off
      room = in_turn(is_waiting and was.start <= now, @paper.room_to_switch_off(was))
      ("switch off", room, refusal_of(() => client.send(Server.switching.switch_off(seen))))
    }
    :extend(_, _, hours) => {
      entry.end = (from_hour else now) + 1 + hours
      call = Server.switching.extend(
        seen,
        prague.day_of(hour(entry.end)),
        prague.time_of(hour(entry.end)),
      )
      room = @paper.verdict_on(Entry { ..entry, start: was.end }, now)
      (
        "extend",
        in_turn(was.mark is :off and entry.end > was.end, room),
        refusal_of(() => client.send(call)),
      )
    }
    :hand_back(_, _, ticks) => {
      ticked = ticked_of(was.codes, ticks)
      left = was.handing_back(ticked)
      entry = left else was
      call = Server.switching.hand_back(seen, @depot.ids(ticked))
      (
        if entry.mark is :released { "hand back all" } else { "hand back" },
        in_turn(left is not none, :saved),
        refusal_of(() => client.send(call)),
      )
    }
    else => {
      entry.mark = :released
      (
        "release",
        in_turn(was.mark is :off, :saved),
        refusal_of(() => client.send(Server.switching.release(seen))),
      )
    }
  }

  is_allowed = who is :office or who.name == was.owner
  if @agree(name, if is_allowed { verdict } else { :forbidden }, refusal) {
    before = copy @paper
    @paper.entries[was.number - 1] = entry
    expect @paper.holds_nothing_new(before)
  }
}

fn in_turn(is_in_turn: Bool, verdict: Verdict) -> Verdict {
  if is_in_turn { verdict } else { :out_of_turn }
}

// ## The network

fn Day.set_length(edit self, at: Int, meters: Int) {
  office = copy @depot.office
  section = copy office.send(Server.wires.whole_network()).sections[at]
  change = Edit.of(section.details, SectionDetails { ..section.details, meters })
  var changed = copy @paper
  changed.meters[at] = meters
  @change_network("set length", changed, refusal_of(() => {
    _ = office.send(Server.sections.change(section.id, change))
  }))
}

fn Day.set_route(edit self, route: PaperRoute) {
  office = copy @depot.office
  details = @depot.route(route.name, route.battery, route.codes, ends: route.ends)
  listed = office.send(Server.wires.whole_network()).routes
  refusal = refusal_of(() => {
    if listed.first_where(it => it.details.name == route.name) is some(was) {
      _ = office.send(Server.bus_routes.change(was.id, Edit.of(was.details, details)))
    } else {
      _ = office.send(Server.bus_routes.add(details))
    }
  })

  is_same_way = @paper.routes.any(it => PaperRoute { ..it, battery: route.battery } == route)
  if not is_same_way and not @paper.joins_up(route) {
    _ = @agree("set route", :unjoined, refusal)
    return
  }

  routes = @paper.routes.filter(it => it.name != route.name) + [route]
  @change_network(
    "set route",
    PaperBook { ..@paper, routes: routes.sorted_by(it => it.name) },
    refusal,
  )
}

fn Day.remove_route(edit self, name: Str) {
  listed = @depot.office.send(Server.wires.whole_network()).routes
  route = listed.first_where(it => it.details.name == name) else return
  @depot.office.send(Server.bus_routes.remove(Seen.of(route)))
  @paper.routes.retain(it => it.name != name)
  _ = @paper.breaks.swap_remove(name)
  for edit pause in @paper.pauses {
    if pause.route == name { pause.route = "" }
  }
}

fn Day.change_network(edit self, name: Str, changed: PaperBook, refusal: CallError?) {
  has_room = changed.is_safe() and changed.holds_nothing_new(@paper)
  if @agree(name, if has_room { :saved } else { :no_room }, refusal) { @paper = changed }
}

// ## Rests

// A break of no hours is none at all.
fn Day.set_break(edit self, route: Str, from: Int, hours: Int) {
  if not @paper.routes.any(it => it.name == route) { return }
  (first, end) = (from % 24, (from + hours) % 24)
  var changed = copy @paper
  if hours == 0 {
    _ = changed.breaks.swap_remove(route)
  } else {
    changed.breaks[route] = (first, end)
  }

  refusal = refusal_of(() => {
    if hours == 0 { return @depot.remove_break(route) }
    @depot.set_break(route, "{first.zero_pad(2)}:00", "{end.zero_pad(2)}:00")
  })

  @change_network("set break", changed, refusal)
}

// More rest is never refused.
fn Day.suspend(edit self, route: Str, from: Int, hours: Int) {
  if not @paper.routes.any(it => it.name == route) { return }
  @depot.suspend(route, hour(from), hour(from + hours))
  @paper.pauses.push(Pause { route, start: from, end: from + hours })
}

// With no new end, it's called off.
fn Day.change_suspension(edit self, back: Int, new_end: Int?) {
  count = @paper.pauses.size
  if count == 0 { return }
  number = count - back % count
  records = @depot.office.send(Server.history.suspensions(1_000)).records
  seen = Seen.of((records.first_where(it => it.suspension.number == number) else never).suspension)
  refusal = refusal_of(() => {
    end = hour(new_end else return @depot.office.send(Server.rests.call_off(seen)))
    @depot.office.send(Server.rests.change_end(seen, prague.day_of(end), prague.time_of(end)))
  })

  (name, was) =
    (if new_end is none { "call off" } else { "change end" }, copy @paper.pauses[number - 1])
  var changed = copy @paper
  changed.pauses[number - 1] = Pause {
    ..was,
    end: new_end else was.end,
    is_called_off: new_end is none,
  }

  if was.is_called_off or was.end <= @paper.now or (new_end else was.end) <= was.start {
    _ = @agree(name, :out_of_turn, refusal)
  } else {
    @change_network(name, changed, refusal)
  }
}

// ## Comparing

fn refusal_of(call: fn() fails CallError) -> CallError? {
  call() catch refusal { return refusal }
  none
}

// Returns whether the step was saved. One that runs into a rule gets a 500, which fits no verdict.
fn Day.agree(edit self, step: Str, expected: Verdict, refusal: CallError?) -> Bool {
  expect @verdict_in(refusal) == expected
  @outcomes.add(match expected {
    :saved => "{step}: saved"
    :blocked(..) | :no_room => "{step}: blocked"
    :forbidden | :out_of_turn | :unjoined | :too_long => "{step}: refused"
  })

  expected is :saved
}

fn Day.verdict_in(self, refusal: CallError?) -> Verdict {
  error = refusal else return :saved
  if error.kind is :forbidden { return :forbidden }
  expect error.kind is :invalid
  if error.message.contains(" missing") { return :unjoined }
  if error.message.starts_with("That's too long.") { return :too_long }
  if error.code != "blocked" { return :out_of_turn }
  if error.message.starts_with("That leaves no room") { return :no_room }
  :blocked(
    @paper.routes.map(it => it.name).filter(name => error.message.contains("Route {name} would")),
    @paper.entries
      .map(it => it.number)
      .filter(number => error.message.contains("booking #{number} (")),
  )
}

fn mark_of(booking: Booking) -> Mark {
  match booking.status {
    :booked => :booked
    :off(_) => :off
    :released(..) => :released
    :canceled => :canceled
  }
}

fn Day.expect_same_book(self) {
  book = book_of(@depot.ann)
  expect book.network.sections.map(it => Int(it.details.meters)) == @paper.meters
  expect book.network.routes.map(it => it.details)
    == @paper.routes.map(it => @depot.route(it.name, it.battery, it.codes, ends: it.ends))

  open = @paper.entries.filter(entry => @paper.is_open(entry))
  expect book.open.map(
    it => (it.booking.number, mark_of(it.booking), Request(it.booking.plan), it.may_act)
  ) == open.map(it => (it.number, it.mark, @request(it), it.owner == "ann"))

  // The notices are of each route that's held or will be, and from the same hour.
  (holding, holds) = (book.holding_stretches(), @paper.holds())
  for route in @paper.routes {
    expect holding.first_where(it => it.route == route.name)?.at.round_down(1h)
      == holds.first_where(it => it.0 == route.name).map(it => hour(it.1))
  }
}

test "whatever people do, in whatever order, the server agrees with a paper book" (deeds: Deeds) {
  set_time_limit(5m)
  play(() => {
    var day = Day { depot: Depot() }
    for deed in deeds { day.take_step(deed) }
  })
}

test "a held-up booking may ask for less in every way, and for more in none, and still waits" {
  tweak = Tweak.all[each(0..Tweak.all.size)]
  play(() => {
    var day = Day { depot: Depot() }
    day.take_step(:tweak_when_held_up(tweak))
    is_less = tweak is :reword | :start_later | :end_earlier | :drop_section
    expect day.outcomes.has(if is_less { "change: saved" } else { "change: blocked" })

    for _ in day.paper.now..day.paper.entries[1].start { day.take_step(:wait_an_hour) }
    day.take_step(:switch_off(:bo, 0))
    expect day.outcomes.has("switch off: blocked")
  })
}

test "the server and the paper book agree on the hour at which a booking gets too long" {
  more_hours = each<Small>(1, 2)
  play(() => {
    var day = Day { depot: Depot() }
    day.take_step(:try_a_month(0, more_hours))
    for step in ["reserve", "extend"] {
      expect day.outcomes.has("{step}: refused") == (more_hours == 2)
    }
  })
}

test "the server and the paper book agree on a suspension that late crews need, and on the hold" {
  (is_shared, step) = each((true, "change end"), (false, "call off"))
  play(() => {
    var day = Day { depot: Depot() }
    day.take_step(:overrun_rest(false, is_shared, 1))
    expect day.outcomes.has("{step}: blocked") and not day.outcomes.has("a route is held")
    for _ in 0..2 { day.take_step(:wait_an_hour) }
    expect day.outcomes.has("a route is held")
  })
}

test "the server and the paper book agree on each way to hand back wire that holds a route" {
  ticks = Ticks.all[each(0..Ticks.all.size)]
  play(() => {
    var day = Day { depot: Depot() }
    day.take_step(:overrun_rest(false, false, 3))
    expect day.outcomes.has("a route is held")
    day.take_step(:hand_back(:ann, 0, ticks))
    expect day.paper.holds().is_empty() == (ticks is :first | :last | :every_one)
  })
}

// ## Longer days
// Generated lists are short, and seldom get as far as a late crew that holds up a neighbor.

fn likely_deed(paper: PaperBook, edit dice: random.Rng) -> Deed {
  who: Who = if dice.below(3) == 0 { Who.all[dice.below(2)] } else { :office }
  (wire, first, second, third) = (dice.below(12), dice.below(4), dice.below(4), dice.below(4))
  (booked, off) = (likely_target(paper, :booked, edit dice), likely_target(paper, :off, edit dice))
  asking = Asking { wire, delay: first, more_hours: second }
  tweak = Tweak.all[dice.below(Tweak.all.size)]
  ticks = Ticks.all[dice.below(Ticks.all.size)]

  // Each deed comes with its odds, as a share of their total.
  odds: List<(Int, Deed)> = [
    (6, :reserve(who, asking)),
    (1, :start_now(who, wire)),
    (2, :hand_over(1, if second == 0 { wire } else { 0 }, third < 2)),  // usually D and then C
    (3, :change(who, booked, asking)),
    (2, :tweak(who, booked, tweak)),
    (1, :tweak_when_held_up(tweak)),
    (1, :cancel(who, booked)),
    (4, :switch_off(who, booked)),
    (3, :extend(who, off, first)),
    (4, :hand_back(who, off, ticks)),
    (3, :release(who, off)),
    (1, :release(:office, off)),
    (1, :set_length(wire, first)),
    (3, :set_route(third, first, Ends.all[wire % 3], second)),
    (1, :set_stops_alike(first > 0)),
    (2, :set_break(third / 2, first, second)),
    (1, :suspend(third / 2, first, second)),
    (2, :change_end(u16(third / 3), first)),
    (1, :call_off(u16(third / 3))),
    (2, :overrun_rest(third < 2, second < 2, first)),
    (1, if wire < 6 { :restart } else { :remove_route(third) }),
    (5, :wait_an_hour),
  ]
  lots = odds.flat_map(((count, deed)) => List.filled(count, deed))
  lots[dice.below(lots.size)]
}

// This is usually an open booking with that mark, and otherwise any recent one.
fn likely_target(paper: PaperBook, mark: Mark, edit dice: random.Rng) -> Back {
  suited = paper.entries.filter(entry => paper.is_open(entry) and entry.mark == mark)
  if suited.is_empty() or dice.below(6) == 0 { return u16(dice.below(6)) }
  u16(paper.entries.size - suited[dice.below(suited.size)].number)
}

fn long_day(seed: Int, steps: Int) -> Set<Text> {
  var dice = random.new(seed), day = Day { depot: Depot() }
  for _ in 0..steps { day.take_step(likely_deed(day.paper, edit dice)) }
  day.outcomes
}

test "the server agrees with a paper book through a long day" (seed: u32) {
  set_time_limit(5m)
  play(() => { _ = long_day(seed, 60) })
}

// About one seed in four reaches every outcome, so a change to the odds may need another.
test "in several days on end, each kind of step is saved, and each is turned down" {
  set_time_limit(5m)
  play(() => {
    outcomes = long_day(8, 1200)
    expect outcomes.has("a route is held")
    for step in [
      "reserve", "change", "switch off", "extend", "set length", "set route", "set break",
    ] {
      expect outcomes.has("{step}: saved") and outcomes.has("{step}: blocked")
    }

    for step in ["change", "cancel", "switch off", "extend", "hand back", "release", "set route"] {
      expect outcomes.has("{step}: saved") and outcomes.has("{step}: refused")
    }
  })
}
