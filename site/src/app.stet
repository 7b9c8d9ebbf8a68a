// The page. Each screen is a view with an address, in one of the files that are imported here.
import calls { CallError }
import router
import site
import ./layout { Layout, Shell }
import ./account_screen
import ./answers_screens
import ./correction_forms
import ./inquiry_screens
import ./line_screens
import ./people_screen
import ./person_screen
import ./register_screen
import ./reset_screens
import ./welcome { Welcome }

const config = site.Config {}

view Home() at "/" in Shell {
  task move_on { router.replace("/inquiries") }
}

// This takes a screen's place if there's no such address, or if a query that the screen awaits is
// refused.
view ErrorPage(error: CallError) at else in Layout {
  // If a session has just ended, the layout is already offering a sign-in.
  if error.kind is :signed_out and not Server.session_ended {
    <Welcome/>
  } else {
    <main class="flow narrow">
      <h1>{error.message}</h1>
      <a href="/">"Go to the first page"</a>
    </main>
  }
}
