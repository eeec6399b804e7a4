// A day's bookings, and the slider that chooses which moment the diagram shows.
import icons { Icon }
import time
import ../../share/book { Book }
import ../../share/network { Network }
import ../../share/past_outage { PastOutage }
import ../../share/prague { DaySpan }
import ./diagram_time { DiagramTime, last_quarter }
import ./lanes { Bar, lanes_for, percent_of }

// `on.choose` gets a day and a quarter hour, or neither for now.
pub view Timeline(
  day: time.Date,
  chosen: DiagramTime,
  book: Book,
  finished: List<PastOutage>,
  on.choose: (time.Date?, Int?),
) {
  live span = prague.span_of(day)
  live at = chosen.moment(book.now)
  live quarter = prague.quarter_of_day(@at)

  <div class="card timeline">
    <div class="row">
      <button
        class="icon"
        aria-label="Day before"
        on.click={on.choose((day.plus_days(-1), @quarter))}
      >
        <Icon name={icons.chevron_left}/>
      </button>
      <input type="date" aria-label="Day" value={day} on.change={on.choose((value, @quarter))}/>
      <button
        class="icon"
        aria-label="Day after"
        on.click={on.choose((day.plus_days(1), @quarter))}
      >
        <Icon name={icons.chevron_right}/>
      </button>
      <button disabled={chosen is :present} on.click={on.choose((none, none))}>"Now"</button>
      <small class="muted end wide-only">
        match chosen {
          :past(_) => "What really happened"
          :present => "Drag along the day to see another hour"
          :later(_) => "The plan"
        }
      </small>
    </div>
    <div class="track">
      <input
        type="range"
        aria-label="Time of day"
        aria-valuetext={prague.clock_text(@at)}
        min="0"
        max={last_quarter(@span) + 1}
        value={@quarter}
        on.input={on.choose((day, min(value, last_quarter(@span))))}
      />
      <div class="day">
        <Ticks span={@span}/>
        for number, lane in lanes_for(finished, book, @span) key number {
          <div class="lane">
            for bar in lane key bar.number {
              <BookingBar network={book.network} span={@span} bar={bar}/>
            }
          </div>
        }
        <span class="cursor" style.left="{percent_of(@span, @at - @span.start)}%"></span>
      </div>
    </div>
  </div>
}

view Ticks(span: DaySpan) {
  <div class="ticks" aria-hidden="true">
    for hour in 0..(last_quarter(span) + 1) / 4 {
      <span>{prague.time_of(span.start + 1h * hour).hour.zero_pad(2)}</span>
    }
  </div>
}

view BookingBar(network: Network, span: DaySpan, bar: Bar) {
  live label = "#{bar.number} {bar.crew_name} · {network.codes(bar.outage.section_ids).join(", ")}"

  <a
    class="bar is-{bar.look.name}"
    href="/book/{bar.number}"
    data-tip="{@label} · {bar.standing}"
    style.left="{percent_of(span, bar.outage.start - span.start)}%"
    style.width="{percent_of(span, bar.outage.end - bar.outage.start)}%"
  >
    {@label}
  </a>
}
