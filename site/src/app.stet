// The page. Each screen is a view with an address, in one of the files that's imported here.
import calls { CallError }
import site
import ./layout { Frame, Layout }
import ./account_screen
import ./ask_screen
import ./bottle_screen
import ./bottles_screen
import ./home_screen
import ./kinds_screen
import ./methods_screen
import ./people_screen
import ./points_screen
import ./request_screen
import ./requests_screen
import ./reset_screens
import ./sign_in { SignInForm }

const config = site.Config {}

// This takes a screen's place if there's no such address, or if a query that the screen awaits is
// refused.
view ErrorPage(error: CallError) at else in Layout {
  <Frame>
    // If a session has just ended, the layout is already offering a sign-in.
    if error.kind is :signed_out and not Server.session_ended {
      <SignInForm/>
    } else {
      <div class="card stack">
        <h2>{error.message}</h2>
        <a href="/">"Back to your desk"</a>
      </div>
    }
  </Frame>
}
