// The page. Each screen is a view with an address, in one of the files that are imported here.
import calls { CallError }
import router
import site
import ../../src/account
import ./layout { Layout, Porch, Shell }
import ./account_screen
import ./appeals_screen
import ./board_screen
import ./declarations_screen
import ./families_screen
import ./grid_screen
import ./reset_screens
import ./sign_in { SignInForm }
import ./staff_screen
import ./timetable_screen

const config = site.Config {}

// Sends each person on to the screen where their work is.
view Home() at "/" in Shell {
  live me = await Server.account.me()

  task send_on {
    router.replace(if @me.is_registrar { "/grid" } else { "/panels" })
  }

  <main></main>
}

// This takes a screen's place if there's no such address, or if a query that the screen awaits is
// refused.
view ErrorPage(error: CallError) at else in Layout {
  <Porch>
    // If a session has just ended, the layout is already offering a sign-in.
    if error.kind is :signed_out and not Server.session_ended {
      <SignInForm/>
    } else {
      <div class="card stack">
        <h1>{error.message}</h1>
        <a href="/">"Back to the roster"</a>
      </div>
    }
  </Porch>
}
