// The open bookings, and whether there's room among them for another. The server decides with
// this, and the page uses it to say so beforehand.
import ./battery { Line, Outage, line_for, lines_of }
import ./blocks {
  Block, BookedOutage, blocks_for, ends_of_needed_rests, first_misfit, without_repeats,
}
import ./booking { Booking }
import ./crew { CrewDetails }
import ./held_routes { holding_stretches, new_hold }
import ./network { Network, Route }
import ./prague
import ./rest { Suspension }
import ./stretches { Stretch }
import ./words

// A booking as someone is shown it. `may_act` says whether it's theirs to change.
pub data Shutdown { booking: Booking, crew: CrewDetails, may_act: Bool }

// `suspensions` has at least those that aren't over.
pub data Book { network: Network, suspensions: List<Suspension>, open: List<Shutdown>, now: Moment }

pub fn Book.shutdown(self, number: Int) -> read Shutdown? {
  @open.first_where(it => it.booking.number == number)
}

pub fn Book.line(self, route: Route) -> Line { line_for(@network, @suspensions, route) }

pub fn Book.lines(self) -> List<Line> { lines_of(@network, @suspensions) }

// `except` is the booking that's being changed, which mustn't stand in its own way.
pub fn Book.booked_outages(self, except: Int? = none) -> List<BookedOutage> {
  @open
    .filter(it => it.booking.number != except)
    .map(it => BookedOutage { number: it.booking.number, outage: it.booking.expected_outage(@now) })
}

pub fn Book.blocks(self, wanted: Outage, except: Int? = none) -> List<Block> {
  without_repeats(blocks_for(@lines(), @booked_outages(except), wanted))
}

// What would be too long before this booking's end if its wire went off now, beside the wire that
// already is.
pub fn Book.switching_blocks(self, booking: Booking) -> List<Block> {
  others = @switched_off().filter(it => it.number != booking.number)
  without_repeats(blocks_for(@lines(), others, booking.plan.outage_from(@now)))
}

fn Book.switched_off(self) -> List<BookedOutage> {
  @open
    .filter(it => it.booking.status is :off(_))
    .map(it => BookedOutage { number: it.booking.number, outage: it.booking.expected_outage(@now) })
}

// What keeps an accepted booking from being switched off. Only a late crew can.
pub fn Book.obstacles(self, booking: Booking) -> List<Block> {
  if not @open.any(it => it.booking.phase(@now) is :overdue) { return [] }
  match booking.phase(@now) {
    :due => @switching_blocks(booking)
    :upcoming => @blocks(booking.expected_outage(@now), except: booking.number)
    else => []
  }
}

// The stretches that hold a route now, and then those that will when their route is next due.
pub fn Book.holding_stretches(self) -> List<Block> {
  off = @switched_off()
  @lines().flat_map(line => holding_stretches(line, off, @now)).sorted_by(block => block.at)
}

pub fn Book.others_keeping_off(self, section_id: Str, except: Int) -> List<Shutdown> {
  @open.filter(
    it => it.booking.number != except
      and it.booking.status is :off(_)
      and it.booking.plan.section_ids.has(section_id)
  )
}

// Finds the first stretch that a dispatcher's change since `before` leaves no room for. A late crew
// holding up a neighbor isn't the change's doing, so late crews only count against wire that's off.
pub fn Book.misfit(self, before: Book) -> Block? {
  off = @switched_off()
  newly_held = @network.routes.filter_map(route => {
    new_hold(before.network.route(route.id).map(was => before.line(was)), @line(route), off, @now)
  })

  on_time = Book { ..self, open: @open.filter(it => it.booking.phase(@now) is not :overdue) }
  in_plan = first_misfit(@lines(), on_time.booked_outages(), @now)
  (newly_held + if in_plan is some(block) { [block] } else { [] }).min_by(block => block.at)
}

// ## In words

pub fn Book.explain(self, block: Block) -> Text {
  cause = if block.numbers.is_empty() {
    "These sections are too much by themselves."
  } else {
    "It joins up with {@mention_all(block.numbers)}."
  }

  "{@describe(block)} {cause}"
}

// A sentence for each route that `wanted` would be too much for, if it didn't rest.
pub fn Book.rests_needed(self, wanted: Outage, except: Int?) -> List<Text> {
  resting = @network.routes
    .filter(
      route => route.daily_break is not none or @suspensions.any(it => it.route_id == route.id)
    )
    .filter(route => route.details.section_ids.any(id => wanted.section_ids.has(id)))
  if resting.is_empty() { return [] }

  others = @booked_outages(except)
  resting.filter_map(route => {
    ends = ends_of_needed_rests(@line(route), others, wanted).map(end => prague.text(end, @now))
    if ends.is_empty() { return none }
    "This fits only because route {route.details.name} rests. It's due again {words.list(ends)}."
  })
}

pub fn Book.describe(self, block: Block) -> Text {
  when = if block.at <= @now { "now" } else { "from {prague.text(block.at, @now)}" }
  if block.stretch.is_endless {
    return "Route {block.route} would have no live wire to charge on {when}."
  }

  "Route {block.route} would have {@stretch_text(block.stretch)} {when}, but its buses can go only {words.distance(block.battery)} on batteries."
}

pub fn Book.stretch_text(self, stretch: Stretch) -> Text {
  codes = @network.codes(stretch.section_ids)
  twice = if stretch.is_driven_twice { ", there and back" } else { "" }
  "{words.distance(stretch.meters)} of dead wire ({words.named("section", codes)}{twice})"
}

pub fn Book.mention_all(self, numbers: [Int]) -> Text {
  words.list(numbers.map(number => @mention(number)))
}

fn Book.mention(self, number: Int) -> Text {
  other = @shutdown(number) else panic("a block names only open bookings")
  "booking #{number} ({other.crew.name}, {@until_text(other.booking)})"
}

pub fn Book.until_text(self, booking: Booking) -> Text {
  if booking.phase(@now) is :overdue { return "overdue and not released" }
  "until {prague.text(booking.plan.end, @now)}"
}
