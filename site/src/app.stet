// The page. Each screen is a view with an address, in one of the files that's imported here.
import calls { CallError }
import site
import ../../share/hexagons
import ./frame { Layout }
import ./account_screen
import ./board_screen
import ./entry_screen
import ./layout_screen
import ./logbook_screen
import ./people_screen
import ./reset_screens
import ./sign_in { SignInForm }
import ./tanks_screen
import ./trips
import ./visits_screen

// No screen works out a gain in a way of its own, which the claims in trips.stet wouldn't cover.
claim never uses hexagons.restored except [trips.restored_by]

// The page's settings.
const config = site.Config {}

// This takes a screen's place if there's no such address, or if a query that the screen awaits is
// refused.
view ErrorPage(error: CallError) at else in Layout {
  <main class="flow narrow doorway">
    // If a session has just ended, the layout is already offering a sign-in.
    if error.kind is :signed_out and not Server.session_ended {
      <SignInForm/>
    } else {
      <h1>{error.message}</h1>
      <a href="/">"Go to the board"</a>
    }
  </main>
}
