// The page. Each screen is a view with an address, in one of the files that are imported here.
import calls { CallError }
import router
import site
import ../../src/account
import ./layout { Layout, Shell }
import ./account_screen
import ./answers_screens
import ./correction_forms
import ./desk_screen
import ./inquiry_screens
import ./line_screens
import ./people_screen
import ./person_screen
import ./register_screen
import ./reset_screens
import ./review_screen
import ./welcome { Welcome }

const config = site.Config {}

view Home() at "/" in Shell {
  live is_registrar = await Server.account.is_registrar()

  task move_on {
    router.replace(if @is_registrar { "/desk" } else { "/inquiries" })
  }
}

// This takes a screen's place if there's no such address, or if a query that the screen awaits is
// refused.
view ErrorPage(error: CallError) at else in Layout {
  // If a session has just ended, the layout is already offering a sign-in.
  if error.kind is :signed_out and not Server.session_ended {
    <Welcome/>
  } else {
    <main class="flow narrow">
      <h1>{error.message}</h1>
      <a href="/">"Go to the first page"</a>
    </main>
  }
}
