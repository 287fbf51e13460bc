// The page. Each screen is a view with an address. To add one, write it in a file of its own and
// import that file here.
import calls { CallError }
import site
import widgets/dialog
import ../../src/apartments
import ../../src/offers
import ../../src/outcomes
import ../../src/viewings
import ./layout { Layout }
import ./account_screen
import ./apartment_screen
import ./callbacks_screen
import ./home_screen
import ./people_screen
import ./reset_screens
import ./viewing_screens
import ./welcome { Welcome }

// No screen makes any of these calls without asking first.
claim before Server.outcomes.close { dialog.confirm returned true }
claim before Server.outcomes.reopen { dialog.confirm returned true }
claim before Server.offers.withdraw { dialog.confirm returned true }
claim before Server.viewings.delete { dialog.confirm returned true }
claim before Server.apartments.delete { dialog.confirm returned true }

// A viewing's draft has a visitor's name, so it doesn't stay on the device after a sign-out.
const config = site.Config { erase_unsent_at_sign_out: true }

// This takes a screen's place if there's no such address, or if a query that the screen awaits is
// refused.
view ErrorPage(error: CallError) at else in Layout {
  // If a session has just ended, the layout is already offering a sign-in.
  if error.kind is :signed_out and not Server.session_ended {
    <Welcome/>
  } else {
    <main class="flow narrow">
      <h1>{error.message}</h1>
      <a href="/">"Go to your apartments"</a>
    </main>
  }
}
