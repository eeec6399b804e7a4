// The page. Each screen is a view with an address. To add one, write it in a file of its own and
// import that file here.
import calls { CallError }
import site
import ./layout { Layout }
import ./account_screen
import ./book_screens
import ./diagram_screen
import ./network_screen
import ./people_screen
import ./reserve_screens
import ./reset_screens
import ./route_editor
import ./sign_in { SignInForm }
import ./work_screen

// The page's settings, which an ordinary app leaves as they are.
const config = site.Config {}

// This takes a screen's place if there's no such address, or if a query that the screen awaits is
// refused.
view ErrorPage(error: CallError) at else in Layout {
  // If a session has just ended, the layout is already offering a sign-in.
  if error.kind is :signed_out and not Server.session_ended {
    <Welcome/>
  } else if error.code == "no_crew" {
    <div class="notice stack">
      <h1>"You're nearly in"</h1>
      <p>"{error.message} This page will open by itself when they have."</p>
      <p><button on.click={Server.sign_out("/")}>"Sign out"</button></p>
    </div>
  } else {
    <div class="notice stack">
      <h1>{error.message}</h1>
      <p class="row">
        <a class="button" href="/">"Go to the diagram"</a>
        <button class="ghost" on.click={Server.sign_out("/")}>"Sign out"</button>
      </p>
    </div>
  }
}

view Welcome() {
  <main class="welcome">
    <div class="stack">
      <h1>"Hours with the Wires Off"</h1>
      <p class="muted">
        "The book of power shutdowns, which lets crews work only where buses can still cross the dead stretch on batteries."
      </p>
      <svg viewBox="0 0 320 120" aria-hidden="true">
        <path class="live" d="M0 14H96M224 14H320"/>
        <path class="dead" d="M102 14H218"/>
        <path class="mast" d="M99 6V112M221 6V112M0 112H320M168 58L124 46"/>
        <rect class="bus" x="114" y="58" width="94" height="44" rx="8"/>
        <path class="windows" d="M122 74H202"/>
        <circle cx="136" cy="103" r="8"/>
        <circle cx="188" cy="103" r="8"/>
      </svg>
    </div>
    <SignInForm/>
  </main>
}
