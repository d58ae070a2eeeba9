// The page. Each screen is a view with an address. To add one, write it in a file of its own and
// import that file here.
import calls { CallError }
import site
import widgets/dialog
import ../../src/decisions
import ../../src/drafting
import ./layout { Doorway }
import ./account_screen
import ./call_screen
import ./dossier_screen
import ./people_screen
import ./pitch_screens
import ./program_screen
import ./proposals_screen
import ./reset_screens
import ./review_screen
import ./setup_screen
import ./sign_in { SignInForm }

// No screen sends a decision until the chair has confirmed it, which is where they're warned of a
// gap.
claim before Server.decisions.decide(_, _, _) { dialog.confirm returned true }

// Nor does one say that a chair was warned of a drafted talk's gap, unless they confirmed it.
claim before Server.drafting.add(_, was_warned) { not was_warned or dialog.confirm returned true }

// Unsent typing is as private as a proposal, so it isn't left for the next person at the device.
const config = site.Config { erase_unsent_at_sign_out: true }

// This takes a screen's place if there's no such address, or if a query that the screen awaits is
// refused.
view ErrorPage(error: CallError) at else in Doorway {
  // If a session has just ended, the layout is already offering a sign-in.
  if error.kind is :signed_out and not Server.session_ended {
    <SignInForm/>
  } else {
    <h1>
      if error.kind is :forbidden { "That page is only for chairs." } else { {error.message} }
    </h1>
    <a href="/">"Go to the call for talks"</a>
  }
}
