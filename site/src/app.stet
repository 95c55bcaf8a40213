// The page. Each screen is a view with an address, in one of the files that's imported here.
import calls { CallError }
import ./layout { Layout }
import ./account_screen
import ./history_screen
import ./pair_screen
import ./pairs_screen
import ./people_screen
import ./reset_screens
import ./rinkside_screen
import ./schedule_screen
import ./session_screen
import ./sign_in { SignInForm }
import ./welcome { Welcome }

// This takes a screen's place if there's no such address, or if a query that the screen awaits is
// refused.
view ErrorPage(error: CallError) at else in Layout {
  <Welcome>
    // If a sign-in has just ended, the layout is already offering another.
    if error.kind is :signed_out and not Server.session_ended {
      <SignInForm/>
    } else {
      <h2>{error.message}</h2>
      <div class="row">
        <a class="button primary" href="/">"Go to the sessions"</a>
        <button class="ghost" on.click={Server.sign_out("/")}>"Sign out"</button>
      </div>
    }
  </Welcome>
}
