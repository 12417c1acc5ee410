// The page. Each screen is a view with an address, in one of the files that's imported here.
import calls { CallError }
import site
import ./layout { Layout }
import ./account_screen
import ./discovery_screen
import ./family_screen
import ./job_forms
import ./my_job_screen
import ./plan_screen
import ./room_forms
import ./room_screen
import ./rooms_screen
import ./sign_in { Doorstep, SignInForm }
import ./waiting_screen

const config = site.Config {}

// This takes a screen's place if there's no such address, or if a query that the screen awaits is
// refused.
view ErrorPage(error: CallError) at else in Layout {
  // If a session has just ended, the layout is already offering a sign-in.
  if error.kind is :signed_out and not Server.session_ended {
    <Doorstep><SignInForm/></Doorstep>
  } else {
    <main class="flow narrow">
      <h1>{error.message}</h1>
      <a href="/">"Back to the cleaning"</a>
    </main>
  }
}
