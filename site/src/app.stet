// The page. Each screen is a view with an address, in one of the files that are imported here.
import calls { CallError }
import site
import ./account_screen
import ./home_screen
import ./layout { Centered, Layout }
import ./overview_screen
import ./panel_screen
import ./people_screen
import ./plan_screens
import ./rating_screen
import ./report_screen
import ./reset_screens
import ./results_screens
import ./sign_in { SignInForm }
import ./statements_screen

// The page's settings, which an ordinary app leaves as they are.
const config = site.Config {}

// This takes a screen's place if there's no such address, or if a query that the screen awaits is
// refused.
view ErrorPage(error: CallError) at else in Layout {
  <Centered>
    // If a session has just ended, the layout is already offering a sign-in.
    if error.kind is :signed_out and not Server.session_ended {
      <SignInForm/>
    } else {
      <div class="card stack">
        <h2>{error.message}</h2>
        <a href="/">"Go to your studies"</a>
      </div>
    }
  </Centered>
}
