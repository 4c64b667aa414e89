// The page. Each screen is a view with an address, in one of the files that's imported here.
import calls { CallError }
import site
import ./account_screen
import ./exchange_screen
import ./home_screen
import ./join_screen
import ./layout { Brand, Layout }
import ./new_exchange_screen
import ./reset_screens
import ./today
import ./welcome { Welcome }

// A screen that read the clock itself would go on showing the day on which it was opened.
claim never uses Clock.now except [today.read_clock]

const config = site.Config {}

// This takes a screen's place if there's no such address, or if a query that the screen awaits is
// refused.
view ErrorPage(error: CallError) at else in Layout {
  // If a session has just ended, the layout is already offering a sign-in.
  if error.kind is :signed_out and not Server.session_ended {
    <Welcome/>
  } else {
    <main class="page slim">
      <Brand/>
      <h1>{error.message}</h1>
      <a href="/">"Go to your exchanges"</a>
    </main>
  }
}
