// Proves that someone who hasn't been let in learns nothing from the exports that crews use, and
// that none of those looks up a member's record, which has their email address. Nothing calls this
// code. Add a case to Query or Mutation for each new export that crews may use.
import calls { Edit, Seen }
import time
import server/backend { Now, Tx, User }
import server/members
import ../share/booking { Booking }
import ../share/network { SectionIds }
import ../share/request { Request }
import ./bookings
import ./crews
import ./history
import ./state { State }
import ./switching
import ./wires

pub type Query =
  | whole_network
  | open_book_view
  | day_view(time.Date?)
  | month(time.YearMonth?)
  | story(Int)
  | suspensions(u32)
  | crews

fn ask(query: Query, user: User, db: State, now: Now) {
  claim never uses members.Members.get
  claim never uses members.Members.by_name
  claim never uses members.Members.any_by_name

  match query {
    :whole_network => _ = wires.whole_network(user, db)
    :open_book_view => _ = wires.open_book_view(user, db, now)
    :day_view(day) => _ = wires.day_view(user, db, now, day)
    :month(wanted) => _ = history.month(user, db, now, wanted)
    :story(number) => _ = history.story(user, db, now, number)
    :suspensions(past_count) => _ = history.suspensions(user, db, now, past_count)
    :crews => _ = crews.list(user, db)
  }
}

// Every query is refused, and in the same words whatever is in the tables.
pub fn stranger_reads_nothing(
  query: Query,
  user: User,
  db: State,
  other_db: State,
  now: Now,
) -> ProofOnly<Bool> fails nothing {
  claim result

  if not (db.is_stranger(user.id, user.role) and other_db.is_stranger(user.id, user.role)) {
    return proof_only(true)
  }

  first = refusal_of(() => ask(query, user, db, now))
  second = refusal_of(() => ask(query, user, other_db, now))
  proof_only(first is not none and identical(first, second))
}

pub type Mutation =
  | reserve(Text, Request)
  | change(Int, Edit<Request>)
  | cancel(Seen<Booking>)
  | switch_off(Seen<Booking>)
  | extend(Seen<Booking>, time.Date, time.TimeOfDay)
  | hand_back(Seen<Booking>, SectionIds)
  | release(Seen<Booking>)

fn send(mutation: Mutation, edit db: State, edit tx: Tx) {
  claim never uses members.Members.get
  claim never uses members.Members.by_name
  claim never uses members.Members.any_by_name

  match mutation {
    :reserve(crew_id, request) => _ = bookings.reserve(edit db, edit tx, crew_id, request)
    :change(number, typed) => _ = bookings.change(edit db, edit tx, number, typed)
    :cancel(seen) => bookings.cancel(edit db, edit tx, seen)
    :switch_off(seen) => switching.switch_off(edit db, edit tx, seen)
    :extend(seen, day, clock) => switching.extend(edit db, edit tx, seen, day, clock)
    :hand_back(seen, ticked) => switching.hand_back(edit db, edit tx, seen, ticked)
    :release(seen) => switching.release(edit db, edit tx, seen)
  }
}

pub fn stranger_changes_nothing(
  mutation: Mutation,
  edit db: State,
  edit other_db: State,
  edit tx: Tx,
) -> ProofOnly<Bool> fails nothing {
  claim result

  if not (db.is_stranger(tx.user_id, tx.role) and other_db.is_stranger(tx.user_id, tx.role)) {
    return proof_only(true)
  }

  first = refusal_of(() => send(mutation, edit db, edit tx))
  second = refusal_of(() => send(mutation, edit other_db, edit tx))
  proof_only(first is not none and identical(first, second))
}

fn refusal_of<E>(call: fn() fails E) -> E? {
  call() catch refusal { return refusal }
  none
}
