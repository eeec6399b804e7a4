// What the screens share.
import avatar { Avatar }
import drafts
import icons { Icon }
import router
import widgets/dialog
import widgets/toasts
import widgets/tooltips
import ../../share/network { Network }
import ../../share/prague
import ../../src/account
import ./sign_in { SignInAgain }

// Goes around every screen.
pub view Layout(children: view()) {
  <title>"Hours with the Wires Off"</title>
  if Server.session_ended { <SignInAgain/> }

  // An invisible screen keeps its typing and its scroll position.
  <div class.signed-out={Server.session_ended}>children()</div>

  // The last title wins, and the screen's may be private.
  if Server.session_ended { <title>"Sign in again"</title> }
}

// Goes around the screens that need no account.
pub view Outside(children: view()) in Layout { <main class="flow narrow">children()</main> }

// Goes around the screens that need an account.
pub view Shell(children: view()) in Layout {
  live me = await Server.account.me()

  task live { await Server.follow_changes() }

  <div class="shell">
    <header>
      <a class="brand" href="/"><Icon name={icons.zap_off}/>"Wires Off"</a>
      <nav>
        <NavLink href="/" place=""><Icon name={icons.cable}/>"Diagram"</NavLink>
        <NavLink href="/work" place="work"><Icon name={icons.hard_hat}/>"Work"</NavLink>
        <NavLink href="/book" place="book"><Icon name={icons.book_open}/>"Book"</NavLink>
        <NavLink href="/network" place="network"><Icon name={icons.route}/>"Network"</NavLink>
        if @me.is_dispatcher {
          <NavLink href="/people" place="people"><Icon name={icons.users}/>"People"</NavLink>
        }
      </nav>
      <a class="me" href="/account" aria-label="Your account">
        <Avatar name={@me.name}/>
        <span class="wide-only">{@me.name}</span>
      </a>
    </header>
    <main class="flow">
      children()
      <drafts.UnsavedDrafts/>
    </main>
  </div>
  <dialog.ConfirmDialog/>
  <toasts.ToastList/>
  <tooltips.Tooltips/>
}

// `place` is the first segment of the paths that the link stands for.
view NavLink(place: Str, children: view(), ...a) {
  <a aria-current={if (router.segments().first() else "") == place { "page" }} ...>
    children()
  </a>
}

// A section may be removed while a form has it. It's then no longer drawn, but stops the save.
pub view RemovedSections(network: Network, ids: List<Text>, on.change: List<Text>) {
  live listed = network.sections_with(ids).map(section => section.id)

  if @listed.size < ids.size {
    <p class="alert warning">
      <span>
        "A section that you chose has been removed from the network. "
        <button type="button" class="link" on.click={on.change(@listed)}>"Go on without it"</button>
      </span>
    </p>
  }
}

pub view PeriodLine(start: Moment, end: Moment, now: Moment) {
  <p class="with-icon">
    <Icon name={icons.clock}/>
    <span class="period">{prague.period_text(start, end, now)}</span>
  </p>
}

// An input and its label. If what's typed is refused, Stet puts the reason after the label, inside
// the div.
pub view Field(label: Str, ...input) {<div><label>{label} <input .../></label></div>}
