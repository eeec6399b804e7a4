// The book of every shutdown, and one booking's page.
import icons { Icon }
import time
import extra/data_table { DataTable, FilterOption }
import ../../share/booking { Phase }
import ../../share/prague
import ../../src/history { Happening }
import ./diagram_time { first_time_with }
import ./layout { Shell }
import ./shutdown_card { PhaseBadge, ShutdownCard }
import ./staleness { OutOfDateNotice }

const columns = [
  data_table.column("work", "Booking", cell_class: "wrap", also_shows: ["number"]),
  data_table.column("start", "Hours", also_shows: ["period"]),
  data_table.column("sections", "Sections", cell_class: "wrap"),
  data_table.column("crew", "Crew", filter: true),
  data_table.column("phase", "Status", options: Phase.all.map(it => FilterOption {
    value: it.name,
    label: it.label,
  })),
]

view BookScreen(edit month: time.YearMonth? = none) at "/book" in Shell {
  live page = await Server.history.month(@month)
  live entries = @page.entries  // so that a pulse doesn't sort them again
  live table = data_table.table(@entries, entry => "{entry.number}", columns, default_sort: "start")

  <title>"Book"</title>
  <OutOfDateNotice pulse={@page.pulse}/>
  <header>
    <h1>"The book for {time.month_names[@page.month.month - 1]} {@page.month.year}"</h1>
    <div class="row">
      <button
        class="icon"
        aria-label="Month before"
        on.click={@month = @page.month.plus_months(-1)}
      >
        <Icon name={icons.chevron_left}/>
      </button>
      <button class="icon" aria-label="Month after" on.click={@month = @page.month.plus_months(1)}>
        <Icon name={icons.chevron_right}/>
      </button>
    </div>
  </header>
  <DataTable table={@table} label="Bookings" empty="No booking starts in this month.">
    view cell(entry, field) {
      match field {
        "work" => <a class="row-link" href="/book/{entry.number}">"#{entry.number} {entry.work}"</a>
        "start" => "{entry.period}"
        "phase" => <PhaseBadge phase={entry.phase}/>
        else => "{@table.cell_text(entry, field)}"
      }
    }
  </DataTable>
}

view BookingScreen(number: Int) at "/book/{number}" in Shell {
  live story = await Server.history.story(number)
  live diagram = first_time_with(@story.shutdown.booking, @story.book.now).address()

  <title>"Booking #{number}"</title>
  <OutOfDateNotice pulse={@story.pulse}/>
  <header>
    <h1>"Booking #{number}"</h1>
    <a class="button" href={@diagram}>
      <Icon name={icons.cable}/>"See it on the diagram"
    </a>
  </header>
  <div class="columns booking">
    <ShutdownCard book={@story.book} shutdown={@story.shutdown}/>
    <section>
      <h2>"History"</h2>
      <ol class="list history">
        for at, happening in @story.happenings key at {
          <HistoryRow happening={happening} now={@story.book.now}/>
        }
      </ol>
    </section>
  </div>
}

view HistoryRow(happening: Happening, now: Moment) {
  <li>
    <div>
      <span class="deed"><b>{happening.step.label}</b> " by {happening.by}"</span>
      if happening.step is :reserved | :changed | :extended {
        <small>
          "{happening.sections} · {prague.period_text(happening.plan.start, happening.plan.end, now)}"
        </small>
      } else if happening.step is :handed_back {
        <small>"{happening.handed_back} · kept {happening.sections} off"</small>
      }
    </div>
    <span class="muted">{prague.text(happening.at, now)}</span>
  </li>
}
