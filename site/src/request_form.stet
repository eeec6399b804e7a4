// The fields of a request for wire, beside a diagram that shows what it would do.
import calls
import editing { Draft }
import icons { Icon }
import locale
import text_search
import widgets/combobox { MultiSelect, Option }
import ../../share/book { Book }
import ../../share/booking { Booking }
import ../../share/hours { Hours }
import ../../share/network { Network, Section, SectionIds }
import ../../share/prague
import ../../share/request { Request }
import ./broken_routes { all_join_up }
import ./layout { Field, PeriodLine, RemovedSections }
import ./period_fields { HoursFields }
import ./preview { Verdict, preview_of, typed_period }
import ./shutdown_card { CrewLine, RestsNeeded }
import ./strip { Legend, RouteStrip }

// `children` is the form's last fields and its buttons.
pub view RequestFields(
  book: Book,
  edit request: Draft<Request>,
  changing: Booking? = none,
  children: view(),
) {
  live picked = @request.section_ids.value() else []
  live preview = preview_of(book, @picked, @request.hours.value(), changing)

  fn choose(take ids: List<Text>) {
    @request.section_ids.set(
      SectionIds.of(ids) else fail calls.invalid("That's too many sections.")
    )
  }

  fn toggle(id: Text) {
    choose(if @picked.has(id) { @picked.filter(other => other != id) } else { @picked + [id] })
  }

  <div class="request">
    <div class="card stack">
      <SectionChips network={book.network} picked={@picked} on.change={choose(value)}/>
      <RemovedSections network={book.network} ids={@picked} on.change={choose(value)}/>
      <HoursFields hours={edit @request.hours}/>
      // The fields write dates and times in the device's way, which can be misread.
      if typed_period(@picked, @request.hours.value(), book.now, changing) is some(period) {
        <PeriodLine start={period.start} end={period.end} now={book.now}/>
      }
      <Field label="What's the work?" value={edit @request.work} required/>
      <VerdictNote book={book} verdict={@preview.verdict} on.move={@request.hours.set(value)}/>
      children()
    </div>
    <div class="stack">
      <p class="muted caption">
        "Press a section to add it. Other bookings are shown as at {prague.text(@preview.at, book.now)}."
      </p>
      <div class="card strips">
        for route in book.network.routes {
          <RouteStrip
            book={book}
            route={route}
            picture={@preview.picture}
            picked={@picked}
            on.pick={toggle(value)}
          />
        }
      </div>
      <Legend><li class="picked"><i></i>"This request"</li></Legend>
    </div>
  </div>
}

fn option_for(section: Section) -> Option {
  Option { value: section.id, label: "{section.details.code} {section.span()}" }
}

view SectionChips(network: Network, picked: List<Text>, on.change: List<Text>) {
  var typed = ""

  <div class="chips">
    <label for="sections">"Sections"</label>
    <MultiSelect
      id="sections"
      placeholder={if picked.is_empty() { "A number or a stop" } else { "" }}
      chosen={network.sections_with(picked).map(option_for)}
      options={network.sections.map(option_for)
        .filter(it => text_search.contains(it.label, @typed))}
      on.search={@typed = value}
      on.change={on.change(value.map(option => option.value))}
    />
  </div>
}

view VerdictNote(book: Book, verdict: Verdict, on.move: Hours) {
  live is_joined_up = all_join_up(book.network)

  <div class="verdict stack" role="status">
    match verdict {
      :incomplete(reason) => <p class="alert">{reason}</p>
      :fits(length, rests_needed) => {
        <p class="alert success">
          if @is_joined_up and rests_needed.is_empty() and book.holding_stretches().is_empty() {
            "There's room. Every bus can get through for the whole {locale.duration(length)}."
          } else {
            "There's room for the whole {locale.duration(length)}."
          }
        </p>
        <RestsNeeded sentences={rests_needed}/>
      }
      :blocked(blocks, free) | :held_up(blocks, free) => {
        is_held_up = verdict is :held_up(..)
        if is_held_up {
          <p class="alert">
            "This asks for no new wire or time, so it can be saved. But it may have to wait for a late crew before it's switched off."
          </p>
        }
        for at, block in blocks key at {
          <div class="alert blocked" class.danger={not is_held_up} class.warning={is_held_up}>
            <p>{book.explain(block)}</p>
            for number in block.numbers {
              if book.shutdown(number) is some(other) { <CrewLine crew={other.crew}/> }
            }
          </div>
        }
        if free is some(slot) {
          <small class="muted">
            "There's room later, for the same sections and length of time."
          </small>
          <button type="button" on.click={on.move(Hours(slot.start, slot.end))}>
            <Icon name={icons.calendar_clock}/>
            "Move to {prague.text(slot.start, book.now)}"
          </button>
        }
      }
    }
  </div>
}
