// A slow, plain model of the book, written from SPEC.md and NOTES.md. It goes by whole hours and by
// the depot's letters, and uses none of the app's functions. random_day.tests holds the server to
// it.
import ../share/network { Ends }

pub data PaperRoute { name: Text, battery: Int, ends: Ends, codes: Text }

pub type Mark = booked | off | released | canceled

pub data Entry {
  number: Int,
  owner: Text,
  codes: Text,
  start: Int,
  end: Int,
  mark: Mark = :booked,
  work: Text = "Work",
}

// A suspension. Its route's name is rubbed out if the route is removed.
pub data Pause { route: Text, start: Int, end: Int, is_called_off: Bool = false }

pub data PaperBook {
  now: Int = 10,
  meters: List<Int> = [400, 700, 800, 900, 300, 250, 500],  // of the sections from A on
  routes: List<PaperRoute> = [
    PaperRoute { name: "1", battery: 1_500, ends: :charge, codes: "ABCDE" },
    PaperRoute { name: "2", battery: 1_000, ends: :charge, codes: "CFG" },
  ],
  breaks: Map<Text, (Int, Int)> = Map(),  // each route's start and end, by the clock
  pauses: List<Pause> = [],
  entries: List<Entry> = [],
  are_stops_alike: Bool = false,
}

// The two ends of each section from A on, with a letter for each stop.
const street_map: [Str] = ["np", "pd", "dm", "ms", "sz", "lm", "li"]

pub type Verdict =
  | saved
  | forbidden
  | out_of_turn
  | blocked(routes: List<Text>, numbers: List<Int>)
  | no_room
  | unjoined
  | too_long

pub fn PaperBook.is_open(self, entry: Entry) -> Bool {
  entry.mark is :off or (entry.mark is :booked and @now < entry.end)
}

// Sends a bus along the route from either end of its first section.
pub fn PaperBook.joins_up(self, route: PaperRoute) -> Bool {
  @are_stops_alike or street_map[route.codes[0] - 'A'].bytes.any(start => {
    var stop = start
    for code in route.codes.bytes {
      ends = street_map[code - 'A']
      if not ends.has(stop) { return false }
      stop = if stop == ends[0] { ends[1] } else { ends[0] }
    }

    route.ends is not :ring or stop == start
  })
}

// Sends a bus along the route, and gives the dead sections behind it each time that it's stranded.
// Its battery is topped up by any live section. Sixty trips flatten any battery here.
fn PaperBook.strandings(self, route: PaperRoute, dead: Str) -> List<Text> {
  var found = List<Text>(), behind = "", used = 0
  for trip in 0..if route.codes.bytes.all(code => dead.has(code)) { 60 } else { 3 } {
    if route.ends is :charge { (behind, used) = ("", 0) }
    is_coming_back = route.ends is not :ring and trip % 2 == 1
    for at in 0..route.codes.size {
      code = route.codes[if is_coming_back { route.codes.size - 1 - at } else { at }]
      if not dead.has(code) {
        (behind, used) = ("", 0)
        continue
      }

      if not behind.has(code) { behind.push(code) }
      used += @meters[code - 'A']
      if used > route.battery { found.push(copy behind) }
    }
  }

  found
}

fn codes_of(entries: [Entry]) -> Text { entries.map(entry => entry.codes).join("") }

// A late crew counts as off at every hour.
fn PaperBook.off_at(self, hour: Int) -> List<Entry> {
  @entries.filter(entry => entry.mark is :off and (entry.end <= @now or hour < entry.end))
}

fn PaperBook.is_due(self, route: PaperRoute, hour: Int) -> Bool {
  if @breaks.get(route.name) is some((start, end))
      and (by_the_clock(hour) - start).floor_mod(24) < (end - start).floor_mod(24) {
    return false
  }

  not @pauses.any(
    it => it.route == route.name and not it.is_called_off and it.start <= hour < it.end
  )
}

fn PaperBook.is_stopped(self, route: PaperRoute, hour: Int, dead: [Entry]) -> Bool {
  @is_due(route, hour) and not @strandings(route, codes_of(dead)).is_empty()
}

fn PaperBook.planned_at(self, hour: Int) -> List<Entry> {
  @entries.filter(entry => @is_open(entry) and entry.start <= hour < entry.end)
}

// The rule that the app is for, in the plan and on the wire.
pub fn PaperBook.is_safe(self) -> Bool {
  on_time = @off_at(@now).filter(entry => @now < entry.end)
  if @routes.any(route => @is_stopped(route, @now, on_time)) { return false }
  for hour in @now..(@entries.map(entry => entry.end).max() else @now) {
    planned = @planned_at(hour)
    if @routes.any(route => @is_stopped(route, hour, planned)) { return false }
  }

  true
}

// Each route with each hour at which it's held. The days after these would be just like them.
pub fn PaperBook.holds(self) -> List<(Text, Int)> {
  var found = List<(Text, Int)>()
  for route in @routes {
    if @strandings(route, codes_of(@off_at(@now))).is_empty() { continue }
    for hour in @now..@now + 60 {
      if @is_stopped(route, hour, @off_at(hour)) { found.push((copy route.name, hour)) }
    }
  }

  found
}

pub fn PaperBook.holds_nothing_new(self, before: PaperBook) -> Bool {
  were_held = before.holds()
  @holds().all(hold => were_held.has(hold))
}

fn PaperBook.room_for(self, wanted: Entry) -> Verdict {
  late = @off_at(@now).filter(entry => entry.end <= @now)
  @room_among(wanted, hour => @planned_at(hour) + late)
}

// Hour 0 is the midnight before 1 March. The clocks go forward on the 28th, at 02:00.
fn by_the_clock(hour: Int) -> Int {
  if hour < 27 * 24 + 2 { hour } else { hour + 1 }
}

fn day_of(hour: Int) -> Int { by_the_clock(hour) / 24 }

// A new booking's days count from its start, and an extension's from now.
pub fn PaperBook.verdict_on(self, wanted: Entry, counted_from: Int) -> Verdict {
  if day_of(wanted.end) - day_of(counted_from) > 31 { :too_long } else { @room_for(wanted) }
}

pub fn PaperBook.verdict_on_change(self, was: Entry, wanted: Entry) -> Verdict {
  has_new_section = wanted.codes.bytes.any(code => not was.codes.has(code))
  has_new_hour = wanted.start < was.start or wanted.end > was.end
  if has_new_section or has_new_hour { @verdict_on(wanted, wanted.start) } else { :saved }
}

// The entry once those sections are handed back, or none if that's refused. Room plays no part.
pub fn Entry.handing_back(self, ticked: Str) -> Entry? {
  if @mark is not :off or ticked.is_empty() { return none }
  var entry = copy self
  for code in ticked.chars {
    if not @codes.contains("{code}") { return none }
    entry.codes = entry.codes.replace("{code}", "")
  }

  if entry.codes.is_empty() { Entry { ..self, mark: :released } } else { entry }
}

pub fn PaperBook.room_to_switch_off(self, wanted: Entry) -> Verdict {
  @room_among(wanted, hour => @off_at(hour))
}

// `company` gives the bookings whose wire is dead at an hour.
fn PaperBook.room_among(self, wanted: Entry, company: fn(Int) -> List<Entry>) -> Verdict {
  var routes = Set<Text>(), numbers = Set<Int>()
  for route in @routes {
    is_too_much = not @strandings(route, wanted.codes).is_empty()
    for hour in max(wanted.start, @now)..wanted.end {
      if not @is_due(route, hour) { continue }
      if is_too_much {
        routes.add(route.name)
        break
      }

      others = company(hour).filter(entry => entry.number != wanted.number)
      for behind in @strandings(route, codes_of(others) + wanted.codes) {
        if not behind.bytes.any(code => wanted.codes.has(code)) { continue }
        routes.add(route.name)
        added = behind.bytes.filter(code => not wanted.codes.has(code))
        for other in others {
          if added.any(code => other.codes.has(code)) { numbers.add(other.number) }
        }
      }
    }
  }

  if routes.is_empty() { :saved } else { :blocked(routes.keys().sorted(), numbers.keys().sorted()) }
}
