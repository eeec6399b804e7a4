// One route as a line diagram, with its dead stretches measured against its battery distance.
import ../../share/battery { Line }
import ../../share/book { Book }
import ../../share/network { Route }
import ../../share/picture { Picture, Standing }
import ../../share/stops { Pass }
import ../../share/stretches { Stretch, stretches_on }
import ../../share/words

pub table standing_text(standing: Standing?) -> Str {
  none            => "live"
  some(:off)      => "off"
  some(:reserved) => "reserved"
  some(:held_up)  => "held up"
}

// With `picked`, each section is a button, and the picked ones count as dead.
pub view RouteStrip(
  book: Book,
  route: Route,
  picture: Picture,
  picked: List<Text>? = none,
  on.pick: Text,
) {
  live line = book.line(route)
  live walked = stops.passes(book.network.sections_with(route.details.section_ids))
  live gaps = stretches_on(@line, picture.dead + (picked else []))

  <section class="strip" aria-label="Route {route.details.name}">
    <div class="heading">
      <div class="route-title">
        <span class="route-number">{route.details.name}</span>
        <h3>{stops.termini(@walked)}</h3>
      </div>
      <Gauge line={@line} longest={@gaps.max_by(gap => gap.meters)}/>
    </div>
    <ol>
      for position, pass in @walked key position {
        <Leg
          pass={pass}
          standing={picture.standing_of(pass.section.id)}
          is_picked={picked?.has(pass.section.id)}
          on.pick={on.pick(pass.section.id)}
        >
          if @gaps.first_where(gap => gap.positions.has(position)) is some(gap) {
            <Brace line={@line} gap={gap} position={position}/>
          }
        </Leg>
      }
      <li class="terminus">
        <span class="stop">{@walked.last()?.to else ""}</span><span class="dot"></span>
      </li>
    </ol>
  </section>
}

// `is_picked` is none where nothing can be picked.
view Leg(pass: Pass, standing: Standing?, is_picked: Bool?, on.pick, children: view()) {
  live details = pass.section.details
  live summary =
    "{pass.from} – {pass.to}, {words.distance(@details.meters)}, {standing_text(standing)}"

  <li
    class="leg"
    class.off={standing == Standing.off}
    class.reserved={standing == Standing.reserved}
    class.held-up={standing == Standing.held_up}
    class.picked={is_picked == true}
    style.flex-grow={@details.meters}
  >
    <span class="stop">{pass.from}</span>
    if is_picked is some(is_pressed) {
      <button
        type="button"
        class="plain wire"
        aria-label="Section {@details.code}"
        aria-pressed={is_pressed}
        data-tip={@summary}
        on.click={on.pick()}
      >
        <b>{@details.code}</b>
      </button>
    } else {
      <span
        class="wire"
        role="img"
        aria-label="Section {@details.code}: {@summary}"
        data-tip={@summary}
      >
        <b>{@details.code}</b>
      </span>
    }
    children()
  </li>
}

// Each dead leg draws its own piece of the brace under a stretch, and the first adds the length.
view Brace(line: Line, gap: Stretch, position: Int) {
  <span
    class="brace"
    class.opens={not gap.positions.has(position - 1)}
    class.closes={not gap.positions.has(position + 1)}
    class.too-long={gap.is_too_long(line)}
  >
    if gap.positions.first() == position { <small>{length_text(line, gap)}</small> }
  </span>
}

fn length_text(line: Line, gap: Stretch) -> Text {
  if gap.is_endless { return "No live wire left" }
  if gap.is_driven_twice { return "2 × {words.distance(gap.meters / 2)}" }
  wraps = gap.positions.has(0) and gap.positions.size < line.legs.size and gap.positions[0] != 0
  "{words.distance(gap.meters)}{if wraps { " ↻" } else { "" }}"
}

view Gauge(line: Line, longest: Stretch?) {
  live battery = words.distance(line.battery)

  <p class="gauge" class.too-long={longest?.is_too_long(line) == true}>
    if longest is some(gap) {
      <span><b>{words.distance(gap.meters)}</b> " of {@battery} on batteries"</span>
      <span class="cell" aria-hidden="true">
        <span style.width="{min(100, gap.meters * 100 / max(line.battery, 1))}%"></span>
      </span>
    } else {
      <span>"No gaps · {@battery} on batteries"</span>
    }
  </p>
}

pub view Legend(children: view()) {
  <ul class="legend" aria-label="Key">
    <li><i></i>"Live"</li>
    <li class="off"><i></i>"Off"</li>
    <li class="reserved"><i></i>"Reserved"</li>
    children()
  </ul>
}
