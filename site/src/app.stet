// The page. Each screen is a view with an address.
import calls { CallError }
import site
import ./layout { Plain }
import ./account_screen
import ./call_screen
import ./home_screen
import ./hours_screen
import ./people_screen
import ./plan_screen
import ./reset_screens
import ./series_screen
import ./tally_screen
import ./welcome { Waiting, Welcome }

// A draft may have someone's ratings, which mustn't be left on a shared device.
const config = site.Config { erase_unsent_at_sign_out: true }

// This takes a screen's place if there's no such address, or if a query that the screen awaits is
// refused.
view ErrorPage(error: CallError) at else in Plain {
  // If a session has just ended, the layout is already offering a sign-in.
  if error.kind is :signed_out and not Server.session_ended {
    <Welcome/>
  } else if error.code == "not_let_in" {
    <Waiting/>
  } else {
    <h1>{error.message}</h1>
    <a href="/">"Go to the calls"</a>
  }
}
