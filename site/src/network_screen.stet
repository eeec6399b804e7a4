// The network as the dispatcher has listed it.
import icons { Icon }
import ../../share/network { Network, Route }
import ../../share/stops { Course }
import ../../share/words
import ../../src/account
import ../../src/history
import ../../src/sample
import ../../src/wires
import ./layout { Shell }
import ./rest_forms { BreakForm, SuspendForm }
import ./section_table { SectionTable }
import ./suspension_list { SuspensionList }

const past_at_a_time: u32 = 6

// `past` is how many of the suspensions that are over to list.
view NetworkScreen(edit past: u32 = past_at_a_time) at "/network" in Shell {
  live network = await Server.wires.whole_network()
  live suspensions = await Server.history.suspensions(@past)
  live me = await Server.account.me()

  <title>"Network"</title>
  <header>
    <hgroup>
      <h1>"Network"</h1>
      <p>"Every request is checked against these routes, except while they rest."</p>
    </hgroup>
    if @me.is_dispatcher and not @network.sections.is_empty() {
      <a class="button primary" href="/network/new-route"><Icon name={icons.plus}/>"Add a route"</a>
    }
  </header>
  if @network.routes.is_empty() {
    <div class="empty">
      <p>"There are no routes yet. The sections come first, and then the routes over them."</p>
      if @me.is_dispatcher and @network.sections.is_empty() {
        <button on.click={await Server.sample.load()}>"Load a sample network"</button>
      }
    </div>
  }
  <ul class="cards">
    for route in @network.routes {
      <RouteCard
        network={@network}
        route={route}
        now={@suspensions.now}
        may_change={@me.is_dispatcher}
      />
    }
  </ul>
  <SuspensionList
    found={@suspensions}
    may_change={@me.is_dispatcher}
    on.more={@past += past_at_a_time}
  />
  <SectionTable network={@network} may_change={@me.is_dispatcher}/>
}

view RouteCard(network: Network, route: Route, now: Moment, may_change: Bool) {
  var is_setting_break = false
  var is_suspending = false
  live course = Course(network, route.details.section_ids, route.details.ends)
  live length = @course.passes.sum(pass => pass.section.details.meters)

  <li class="card stack route-card">
    <div class="route-title">
      <span class="route-number">{route.details.name}</span>
      <h2>{stops.termini(@course.passes)}</h2>
      if may_change {
        <a
          class="button ghost icon small end"
          href="/network/routes/{route.id}"
          aria-label="Change route {route.details.name}"
        >
          <Icon name={icons.pencil}/>
        </a>
      }
    </div>
    <p class="codes">
      for at, pass in @course.passes key at {
        <span class="code">{pass.section.details.code}</span>
      }
    </p>
    <p class="two-lines">
      <span><b>{words.distance(route.details.battery)}</b> " on batteries"</span>
      <small>"{words.distance(@length)} long · {route.details.ends.label}"</small>
    </p>
    if @course.warning() is some(warning) {
      <p class="alert warning">{warning}</p>
    }
    <p class="with-icon daily-break">
      <Icon name={icons.moon}/>
      if route.daily_break is some(daily) {
        "Daily break {daily.text()}"
      } else {
        <span class="muted">"No daily break"</span>
      }
    </p>
    if may_change {
      <div class="row">
        <button
          class="small"
          aria-label="Set break for route {route.details.name}"
          on.click={@is_setting_break = true}
        >
          "Set break"
        </button>
        <button
          class="small"
          aria-label="Suspend route {route.details.name}"
          on.click={@is_suspending = true}
        >
          "Suspend"
        </button>
      </div>
      if @is_suspending {
        <SuspendForm route={route} now={now} on.close={@is_suspending = false}/>
      }
      if @is_setting_break {
        <BreakForm route={route} on.close={@is_setting_break = false}/>
      }
    }
  </li>
}
