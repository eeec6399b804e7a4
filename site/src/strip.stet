// One route as a line diagram, with its dead stretches measured against its battery distance.
import icons { Icon }
import ../../share/battery { Line }
import ../../share/book { Book }
import ../../share/network { Route }
import ../../share/picture { Picture, Standing }
import ../../share/prague
import ../../share/rest { Rests }
import ../../share/stops { Course, Pass }
import ../../share/stretches { Stretch, stretches_on }
import ../../share/words

pub table standing_text(standing: Standing?) -> Str {
  none            => "live"
  some(:off)      => "off"
  some(:reserved) => "reserved"
  some(:held_up)  => "held up"
}

// With `picked`, each section is a button, and the picked ones count as dead.
pub view RouteStrip(
  book: Book,
  route: Route,
  picture: Picture,
  picked: List<Text>? = none,
  on.pick: Text,
) {
  live line = book.line(route)
  live course = Course(book.network, route.details.section_ids, route.details.ends)
  live gaps = stretches_on(@line, picture.dead + (picked else []))
  live service = picture.service_of(@line)

  <section class="strip" aria-label="Route {route.details.name}">
    <div class="heading">
      <div class="route-title">
        <span class="route-number">{route.details.name}</span>
        <h3>{stops.termini(@course.passes)}</h3>
      </div>
      <Gauge
        line={@line}
        longest={@gaps.max_by(gap => gap.meters)}
        is_due={@service is not :resting}
      />
    </div>
    match @service {
      :running => {}
      :resting => <RestLine rests={@line.rests} at={picture.at} now={book.now}/>
      :held => <p class="service held with-icon">
        <Icon name={icons.octagon_x}/>
        <span><b>"Held."</b> " Its buses can't cross the wire that's off."</span>
      </p>
    }
    <ol>
      for position, pass in @course.passes key position {
        <Leg
          pass={pass}
          standing={picture.standing_of(pass.section.id)}
          is_picked={picked?.has(pass.section.id)}
          on.pick={on.pick(pass.section.id)}
        >
          if @gaps.first_where(gap => gap.positions.has(position)) is some(gap) {
            <Brace line={@line} gap={gap} position={position} is_due={@service is not :resting}/>
          }
        </Leg>
      }
      <li class="terminus">
        <span class="stop">{@course.passes.last()?.to else ""}</span><span class="dot"></span>
      </li>
    </ol>
  </section>
}

view RestLine(rests: Rests, at: Moment, now: Moment) {
  <p class="service with-icon">
    <Icon
      name={if rests.suspensions.any(it => it.has(at)) { icons.circle_pause } else { icons.moon }}
    />
    <span>
      for index, sentence in rest_sentences(rests, at, now) key index { <span>{sentence}</span> }
    </span>
  </p>
}

// Each rest that's under way gives its own end. Another may carry on from the last of those.
fn rest_sentences(rests: Rests, at: Moment, now: Moment) -> List<Text> {
  under_way = rests.suspensions.filter(it => it.has(at))
  var sentences =
    under_way.map(it => "Suspended until {prague.end_text(at, it.until(), now)}: {it.reason}")
  break_end = Rests { daily_break: rests.daily_break }.due_from(at)
  if break_end > at {
    sentences.push("In its break until {prague.end_text(at, break_end, now)}")
  }

  due = rests.due_from(at)
  if due > break_end and under_way.all(it => due > it.until()) {
    sentences.push("Not due again until {prague.end_text(at, due, now)}")
  }

  sentences
}

// `is_picked` is none where nothing can be picked.
view Leg(pass: Pass, standing: Standing?, is_picked: Bool?, on.pick, children: view()) {
  live details = pass.section.details
  live summary =
    "{pass.from} – {pass.to}, {words.distance(@details.meters)}, {standing_text(standing)}"

  <li
    class="leg"
    class.off={standing == Standing.off}
    class.reserved={standing == Standing.reserved}
    class.held-up={standing == Standing.held_up}
    class.picked={is_picked == true}
    style.flex-grow={@details.meters}
  >
    <span class="stop">{pass.from}</span>
    if is_picked is some(is_pressed) {
      <button
        type="button"
        class="plain wire"
        aria-label="Section {@details.code}"
        aria-pressed={is_pressed}
        data-tip={@summary}
        on.click={on.pick()}
      >
        <b>{@details.code}</b>
      </button>
    } else {
      <span
        class="wire"
        role="img"
        aria-label="Section {@details.code}: {@summary}"
        data-tip={@summary}
      >
        <b>{@details.code}</b>
      </span>
    }
    children()
  </li>
}

// Each dead leg draws its own piece of the brace under a stretch, and the first adds the length.
view Brace(line: Line, gap: Stretch, position: Int, is_due: Bool) {
  <span
    class="brace"
    class.opens={not gap.positions.has(position - 1)}
    class.closes={not gap.positions.has(position + 1)}
    class.too-long={is_due and gap.is_too_long(line)}
  >
    if gap.positions.first() == position { <small>{length_text(line, gap)}</small> }
  </span>
}

fn length_text(line: Line, gap: Stretch) -> Text {
  if gap.is_endless { return "No live wire left" }
  if gap.is_driven_twice { return "2 × {words.distance(gap.meters / 2)}" }
  wraps = gap.positions.has(0) and gap.positions.size < line.legs.size and gap.positions[0] != 0
  "{words.distance(gap.meters)}{if wraps { " ↻" } else { "" }}"
}

view Gauge(line: Line, longest: Stretch?, is_due: Bool) {
  live battery = words.distance(line.battery)

  <p class="gauge" class.too-long={is_due and longest?.is_too_long(line) == true}>
    if longest is some(gap) and not is_due {
      <span>"Longest gap " <b>{words.distance(gap.meters)}</b> " · no buses out"</span>
    } else if longest is some(gap) {
      <span><b>{words.distance(gap.meters)}</b> " of {@battery} on batteries"</span>
      <span class="cell" aria-hidden="true">
        <span style.width="{min(100, gap.meters * 100 / max(line.battery, 1))}%"></span>
      </span>
    } else {
      <span>"No gaps · {@battery} on batteries"</span>
    }
  </p>
}

pub view Legend(children: view()) {
  <ul class="legend" aria-label="Key">
    <li><i></i>"Live"</li>
    <li class="off"><i></i>"Off"</li>
    <li class="reserved"><i></i>"Reserved"</li>
    <li class="held-up"><i></i>"Held up by a late crew"</li>
    children()
  </ul>
}
