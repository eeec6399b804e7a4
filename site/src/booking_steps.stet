// The steps that ask a question before they're sent.
import calls
import widgets/dialog
import widgets/toasts
import ../../share/book { Book, Shutdown }
import ../../share/booking { Booking }
import ../../share/while_off { read_hand_back }
import ../../share/words
import ../../src/bookings
import ../../src/switching

pub fn switch_off(book: Book, shutdown: Shutdown, decision: calls.deciding_on<Booking>) {
  Booking { number, plan, .. } = shutdown.booking
  question = "Switch off {sections_text(book, plan.section_ids)}?"
  detail = "It will be in the book as off until {shutdown.crew.name} has released it. The book doesn't cut the power, so test and earth the wire as always."
  if await dialog.confirm(question, detail: detail, accept: "Switch it off") {
    await Server.switching.switch_off(decision.seen)
    toasts.show("Booking #{number} is now off.", kind: :success)
  }
}

pub fn release(book: Book, shutdown: Shutdown, decision: calls.deciding_on<Booking>) {
  Booking { number, plan, .. } = shutdown.booking
  question = "Is everyone in {shutdown.crew.name} clear of the wire?"
  detail = release_warning(book, number, plan.section_ids)
  if await dialog.confirm(question, detail: detail, accept: "All clear, release it") {
    await Server.switching.release(decision.seen)
    toasts.show("Booking #{number} has been released.", kind: :success)
  }
}

// Returns false if the person went back.
pub fn hand_back(
  book: Book,
  shutdown: Shutdown,
  take ticked: List<Text>,
  decision: calls.deciding_on<Booking>,
) -> Bool {
  Booking { number, plan, .. } = shutdown.booking
  remaining = read_hand_back(plan, ticked)
  named = sections_text(book, ticked)
  question = "Is everyone in {shutdown.crew.name} clear of {named}?"
  (effect, outcome) = if remaining.is_empty() {
    ("That's all that it has off, so the booking will be released.", "has been released")
  } else {
    ("The booking keeps {sections_text(book, remaining)} off.", "has handed back {named}")
  }

  detail = "{release_warning(book, number, ticked)} {effect}"
  is_clear = await dialog.confirm(
    question,
    detail: detail,
    accept: "All clear, hand back",
    decline: "Go back",
  )
  if not is_clear { return false }
  await Server.switching.hand_back(decision.seen, ticked)
  toasts.show("Booking #{number} {outcome}.", kind: :success)
  true
}

pub fn cancel(number: Int, decision: calls.deciding_on<Booking>) {
  question = "Cancel booking #{number}?"
  if await dialog.confirm(question, accept: "Cancel it", decline: "Keep it", is_destructive: true) {
    await Server.bookings.cancel(decision.seen)
  }
}

// Another crew may release a moment later, so a shared section is no safer than the rest.
fn release_warning(book: Book, number: Int, section_ids: [Text]) -> Text {
  warning = "From then on, the power may come back at any moment."
  shared = section_ids.filter(id => not book.others_keeping_off(id, number).is_empty())
  if shared.is_empty() { return warning }
  "{warning} Another crew still has {sections_text(book, shared)} off, but don't rely on that."
}

fn sections_text(book: Book, section_ids: [Text]) -> Text {
  words.named("section", book.network.codes(section_ids))
}
