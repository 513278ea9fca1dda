// The page. Each screen is a view with an address, in one of the files that's imported here.
import calls { CallError }
import site
import ./account_screen
import ./board_screen
import ./layout { Brand, Layout }
import ./past_screen
import ./post_screen
import ./progress_screen
import ./reset_screens
import ./roll_screen
import ./sign_in { Welcome }

const config = site.Config { render: :in_browser }

// This takes a screen's place if there's no such address, or if a query that the screen awaits is
// refused.
view ErrorPage(error: CallError) at else in Layout {
  // If a session has just ended, the layout is already offering a sign-in.
  if error.kind is :signed_out and not Server.session_ended {
    <Welcome/>
  } else {
    <main class="flow narrow">
      <Brand/>
      <h1>
        if error.kind is :forbidden { "Only a leader can see that." } else { {error.message} }
      </h1>
      <a href="/">"Go to the board"</a>
    </main>
  }
}
