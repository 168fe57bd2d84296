// The page. Each screen is a view with an address, in one of the files that's imported here.
import calls { CallError }
import site
import ./layout { Doorstep }
import ./account_screen
import ./bodies_screen
import ./desk_screen
import ./directory_screen
import ./letter_screen
import ./parish_screen
import ./people_screen
import ./reset_screens
import ./sign_in { SignInForm }
import ./thing_screen
import ./tick_screen

// Every screen waits for the server, so there is nothing to draw at build time.
const config = site.Config { render: :in_browser }

// This takes a screen's place if there's no such address, or if a query that the screen awaits is
// refused.
view ErrorPage(error: CallError) at else in Doorstep {
  // If a session has just ended, the layout is already offering a sign-in.
  if error.kind is :signed_out and not Server.session_ended {
    <SignInForm/>
  } else {
    <h1>{error.message}</h1>
    <a href="/">"Go to the directory"</a>
  }
}
