// One booking, with whatever its crew can do next.
import ../../share/book { Book, Shutdown }
import ../../share/booking { Booking, Phase }
import ../../share/crew { CrewDetails }
import ../../share/words
import ./crew_list { TradeIcon }
import ./layout { PeriodLine }
import ./shutdown_actions { Actions }

pub view PhaseBadge(phase: Phase) {
  <span
    class="badge"
    class.danger={phase is :overdue}
    class.warning={phase is :off}
    class.primary={phase is :due}
    class.success={phase is :released}
  >
    {phase.label}
  </span>
}

pub view CrewLine(crew: CrewDetails) {
  <p class="with-icon">
    <TradeIcon trade={crew.trade}/>
    <span>
      {crew.name}
      if not crew.phone.is_blank() {
        " · "
        <a href="tel:{crew.phone.replace(" ", "")}" class="phone">{crew.phone}</a>
      }
    </span>
  </p>
}

pub view RestsNeeded(sentences: List<Text>) {
  for at, sentence in sentences key at { <p class="alert warning rest-needed">{sentence}</p> }
}

pub view ShutdownCard(book: Book, shutdown: Shutdown, ...article) {
  live booking = shutdown.booking
  live phase = @booking.phase(book.now)
  live obstacles = book.obstacles(@booking)

  <article class="card shutdown is-{@phase.name}" aria-label="Booking #{@booking.number}" ...>
    <div class="top">
      <h3><a href="/book/{@booking.number}">"#{@booking.number} {@booking.plan.work}"</a></h3>
      if @obstacles.is_empty() {
        <PhaseBadge phase={@phase}/>
      } else {
        <span class="badge danger">"Held up"</span>
      }
    </div>
    <PeriodLine start={@booking.plan.start} end={@booking.plan.end} now={book.now}/>
    <CrewLine crew={shutdown.crew}/>
    <Sections book={book} booking={@booking}/>
    if @phase is :due and @obstacles.is_empty() {
      <p class="muted">"Treat the wire as live until this booking has been switched off."</p>
    }
    for at, block in @obstacles key at { <p class="alert danger">{book.explain(block)}</p> }
    if @phase is :upcoming | :due | :off and @obstacles.is_empty() {
      <RestsNeeded
        sentences={book.rests_needed(@booking.expected_outage(book.now), @booking.number)}
      />
    }
    if shutdown.may_act and @booking.is_open(book.now) {
      <Actions book={book} shutdown={shutdown} is_held_up={not @obstacles.is_empty()}/>
    }
  </article>
}

view Sections(book: Book, booking: Booking) {
  <ul class="sections">
    for section in book.network.sections.filter(it => booking.plan.section_ids.has(it.id)) {
      others = book.others_keeping_off(section.id, booking.number).map(it => it.crew.name)
      <li>
        <span class="code">{section.details.code}</span>
        <span>
          {section.span()}
          if booking.is_open(book.now) and not others.is_empty() {
            <small class="muted">" · off for {words.list(others)}"</small>
          }
        </span>
      </li>
    }
  </ul>
}
