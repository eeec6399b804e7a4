// The check that a dispatcher's change to a section, a route or a rest leaves room for every
// booking.
import calls
import server/backend { Tx }
import ./state { State }

// Makes the change, and then compares the book with how it was. Failing undoes the change.
pub fn change_if_all_fit<E>(edit db: State, tx: Tx, change: fn(edit State) fails E) {
  viewer = db.changer(tx)
  before = db.book(viewer, tx.now)
  change(edit db)
  book = db.book(viewer, tx.now)
  block = book.misfit(before) else return
  fail calls.invalid(
    "That leaves no room for {book.mention_all(block.numbers)}. {book.describe(block)}"
  ).with_code("blocked")
}
