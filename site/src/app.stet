// The page. Each screen is a view with an address. To add one, write it in a file of its own and
// import that file here.
import calls { CallError }
import site
import ./device_clock { DeviceDate, SystemDate }
import ./layout { Layout }
import ./account_screen
import ./board_screen
import ./history_screens
import ./machine_screens
import ./people_screen
import ./plan_screen
import ./reset_screens
import ./sign_in { SignInForm }

// A countdown that the server had drawn would be out of date by the time that it was shown.
const config = site.Config { render: :in_browser }

with DeviceDate = SystemDate {}

// This takes a screen's place if there's no such address, or if a query that the screen awaits is
// refused.
view ErrorPage(error: CallError) at else in Layout {
  // If a session has just ended, the layout is already offering a sign-in.
  <main class="flow narrow">
    if error.kind is :signed_out and not Server.session_ended {
      <SignInForm/>
    } else {
      <h1>{error.message}</h1>
      <a href="/">"Go to the board"</a>
    }
  </main>
}
