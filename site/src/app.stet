// The page. Each screen is a view with an address. To add one, write it in a file of its own and
// import that file here.
import calls { CallError }
import site
import ./layout { Layout }
import ./account_screen
import ./day_screen
import ./people_screen
import ./plan_screen
import ./plans_screen
import ./reset_screens
import ./results_screen
import ./rule_form
import ./rule_screen
import ./rules_screen
import ./sheet_screen
import ./sign_in { SignInForm }

// A half-entered rule is kept on the device, and would tell a fraudster as much as a saved one.
const config = site.Config { erase_unsent_at_sign_out: true }

// This takes a screen's place if there's no such address, or if a query that the screen awaits is
// refused.
view ErrorPage(error: CallError) at else in Layout {
  <main class="flow narrow">
    // If a session has just ended, the layout is already offering a sign-in.
    if error.kind is :signed_out and not Server.session_ended {
      <SignInForm/>
    } else {
      <h1>{error.message}</h1>
      <a href="/">"Go to the tuning sheet"</a>
    }
  </main>
}
