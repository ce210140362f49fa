// The page. Each screen is a view with an address. To add one, write it in a file of its own and
// import that file here.
import calls { CallError }
import site
import ./layout { Doorstep, Layout, SignOut }
import ./account_screen
import ./cars_screen
import ./closure_screens
import ./household_screen
import ./people_screen
import ./rain_delay_screen
import ./remaining_screen
import ./reset_screens
import ./riders_screen
import ./roster_screen
import ./schedule_screen
import ./settings_screen
import ./sign_in { SignInForm }
import ./streets_screen

// The page's settings, which an ordinary app leaves as they are.
const config = site.Config {}

// This takes a screen's place if there's no such address, or if a query that the screen awaits is
// refused.
view ErrorPage(error: CallError) at else in Layout {
  // If a session has just ended, the layout is already offering a sign-in.
  if error.kind is :signed_out and not Server.session_ended {
    <Doorstep><SignInForm/></Doorstep>
  } else if error.code == "newcomer" {
    <Doorstep><Waiting/></Doorstep>
  } else {
    <Doorstep>
      <h2>{error.message}</h2>
      <a href="/">"Go to the start"</a>
    </Doorstep>
  }
}

view Waiting() {
  // The screen that was refused appears as soon as they've been let in.
  task live { await Server.follow_changes() }

  <h2>"Waiting for the board"</h2>
  <p>"You've joined. Someone on the board now has to let you in, and then this page will open."</p>
  <SignOut/>
}
