// The page. Each screen is a view with an address. To add one, write it in a file of its own and
// import that file here.
import calls { CallError }
import site
import ./layout { Layout }
import ./account_screen
import ./book_screens
import ./diagram_screen
import ./network_screen
import ./people_screen
import ./reserve_screens
import ./reset_screens
import ./route_editor
import ./sign_in { SignInForm }
import ./work_screen

// The page's settings, which an ordinary app leaves as they are.
const config = site.Config {}

// This takes a screen's place if there's no such address, or if a query that the screen awaits is
// refused.
view ErrorPage(error: CallError) at else in Layout {
  // If a session has just ended, the layout is already offering a sign-in.
  if error.kind is :signed_out and not Server.session_ended {
    <SignInForm/>
  } else if error.code == "no_crew" {
    <main class="flow narrow">
      <h1>"You're nearly in"</h1>
      <p>"{error.message} This page will open by itself when they have."</p>
      <p><button on.click={Server.sign_out("/")}>"Sign out"</button></p>
    </main>
  } else {
    <main class="flow narrow">
      <h1>{error.message}</h1>
      <p class="row">
        <a class="button" href="/">"Go to the first page"</a>
        <button class="ghost" on.click={Server.sign_out("/")}>"Sign out"</button>
      </p>
    </main>
  }
}
