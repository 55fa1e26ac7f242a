// The page. Each screen is a view with an address, in one of the files that's imported here.
import calls { CallError }
import site
import ./layout { Layout }
import ./account_screen
import ./cover_screen
import ./guides_screen
import ./home_screen
import ./people_screen
import ./profile_screen
import ./reset_screens
import ./roster_screen
import ./run_form_screens
import ./schedule_screen
import ./sign_in { Welcome }

const config = site.Config {}

// This takes a screen's place if there's no such address, or if a query that the screen awaits is
// refused.
view ErrorPage(error: CallError) at else in Layout {
  // If a session has just ended, the layout is already offering a sign-in.
  if error.kind is :signed_out and not Server.session_ended {
    <Welcome/>
  } else {
    // This may be inside the shell's <main>, so it isn't one itself.
    <div class="refusal stack">
      <h1>{error.message}</h1>
      <p><a href="/">"Go to the first page"</a></p>
    </div>
  }
}
