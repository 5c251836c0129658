// The page. Each screen has a file and an address of its own, and is only served if it's imported
// here.
import calls { CallError }
import site
import ./layout { Entrance, Layout }
import ./account_screen
import ./balances_screen
import ./history_screen
import ./people_screen
import ./reset_screens
import ./rotation_screen
import ./schedule_screen
import ./sign_in { SignInForm }
import ./time_off_screen

const config = site.Config {}

// This takes a screen's place if there's no such address, or if a query that the screen awaits is
// refused.
view ErrorPage(error: CallError) at else in Layout {
  // If a session has just ended, the layout is already offering a sign-in.
  if error.kind is :signed_out and not Server.session_ended {
    <Entrance><SignInForm/></Entrance>
  } else {
    <div class="stack dead-end">
      <h1>{error.message}</h1>
      <a href="/">"Go to the schedule"</a>
    </div>
  }
}
