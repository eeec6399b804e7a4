// What the reservation form says about a request before it's sent. The server decides again.
import ../../share/battery { Line, Outage, peaks_of }
import ../../share/blocks { Block, next_free_start }
import ../../share/book { Book }
import ../../share/booking { Booking }
import ../../share/day_limit { booking_limit }
import ../../share/hours { Hours }
import ../../share/picture { Picture, picture_at }
import ../../share/stretches { stretches_on }

// A free slot that's further off than this is no help to anyone.
const search_limit = 24h * 14

pub type Verdict =
  | incomplete(reason: Text)
  | fits(length: Duration, rests_needed: List<Text>)
  | blocked(blocks: List<Block>, free: Outage?)
  | held_up(blocks: List<Block>, free: Outage?)  // It has no room, but asks for nothing new.

// `picture` is the other bookings at the moment `at`, when the request has the least room.
pub data Preview { verdict: Verdict, at: Moment, picture: Picture }

// `changing` is the booking that the request would replace.
pub fn preview_of(book: Book, section_ids: [Text], hours: Hours?, changing: Booking?) -> Preview {
  except = changing?.number
  typed = hours
    else return preview_at(book, except, book.now, :incomplete("Fill in the start and the end."))
  asked = read_request(section_ids, typed, book.now, changing) catch refusal {
    return preview_at(book, except, book.now, :incomplete(refusal.message))
  }

  wanted = Outage { ..asked, start: max(asked.start, book.now) }
  if section_ids.is_empty() {
    return preview_at(book, except, wanted.start, :incomplete("Choose the sections that you need."))
  }

  found = book.blocks(wanted, except)
  length = asked.end - asked.start
  first = found.first() else {
    at = tightest_moment(book, except, wanted)
    return preview_at(book, except, at, :fits(length, book.rests_needed(wanted, except)))
  }

  free = free_slot(book, except, asked)
  verdict: Verdict = if is_nothing_new(asked, changing) {
    :held_up(found, free)
  } else {
    :blocked(found, free)
  }

  preview_at(book, except, first.at, verdict)
}

// Returns none until the hours are valid.
pub fn typed_period(
  section_ids: [Text],
  hours: Hours?,
  now: Moment,
  changing: Booking?,
) -> Outage? {
  read_request(section_ids, try hours, now, changing) catch _ { return none }
}

fn read_request(section_ids: [Text], hours: Hours, now: Moment, changing: Booking?) -> Outage {
  (start, end) = hours.read(now, changing?.plan.start)
  asked = Outage { section_ids, start, end }
  if not is_nothing_new(asked, changing) { booking_limit(start).check(end, now) }
  asked
}

fn is_nothing_new(asked: Outage, changing: Booking?) -> Bool {
  changing is some(was) and was.plan.covers(asked)
}

fn preview_at(book: Book, except: Int?, at: Moment, take verdict: Verdict) -> Preview {
  others = book.open.map(it => it.booking).filter(booking => booking.number != except)
  var drawn = picture_at(book.lines(), others, at, book.now)

  // A booking that's held up keeps its place, so it's drawn as dead where it blocks this one.
  if verdict is :blocked(found, _) | :held_up(found, _) {
    drawn.dead.append(found.filter(it => it.at == at).flat_map(it => it.stretch.section_ids))
  }

  Preview { verdict, at, picture: drawn }
}

fn free_slot(book: Book, except: Int?, wanted: Outage) -> Outage? {
  start = try next_free_start(
    book.lines(),
    book.booked_outages(except),
    wanted,
    wanted.start + search_limit,
  )
  Outage { ..wanted, start, end: start + (wanted.end - wanted.start) }
}

// When the stretches that the request is part of are longest.
fn tightest_moment(book: Book, except: Int?, wanted: Outage) -> Moment {
  (lines, outages) = (book.lines(), book.booked_outages(except).map(it => it.outage))
  peaks = peaks_of(outages, wanted.start).filter(peak => peak.at < wanted.end)
  tightest = peaks.min_by(peak => -dead_meters(lines, peak.dead, wanted))
    else panic("the request's start is a peak")
  tightest.at
}

// The length of all the stretches that the request is part of.
fn dead_meters(lines: [Line], others: [Text], wanted: Outage) -> Int {
  dead = wanted.section_ids + others
  lines
    .flat_map(line => stretches_on(line, dead))
    .filter(gap => gap.section_ids.any(id => wanted.section_ids.has(id)))
    .sum(gap => gap.meters)
}
