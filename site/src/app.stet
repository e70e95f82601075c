// The page. Each screen has a file of its own, and is only served because it's imported here.
import calls { CallError }
import site
import widgets/dialog
import ../../src/runs
import ./layout { Layout }
import ./account_screen
import ./archive_screen
import ./board_screen
import ./my_runs_screen
import ./people_screen
import ./reset_screens
import ./review_screen
import ./run_screen
import ./sign_in { SignInForm }

// Deleting a run can't be undone, so no screen does it without asking first.
claim before Server.runs.delete(_) { dialog.confirm returned true }

const config = site.Config {}

// This takes a screen's place if there's no such address, or if a query that the screen awaits is
// refused.
view ErrorPage(error: CallError) at else in Layout {
  // If a session has just ended, the layout is already offering a sign-in.
  if error.kind is :signed_out and not Server.session_ended {
    <main class="flow narrow"><SignInForm/></main>
  } else {
    <main class="flow narrow">
      <h1>{error.message}</h1>
      <a href="/">"Go to the board"</a>
    </main>
  }
}
