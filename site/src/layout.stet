// What the screens share.
import avatar { Avatar }
import icons { Icon }
import router
import widgets/dialog
import widgets/toasts
import ../../src/account
import ./sign_in { SignInAgain }

// Goes around every screen.
pub view Layout(children: view()) {
  <title>"Whose Music Plays Next"</title>
  if Server.session_ended { <SignInAgain/> }

  // An invisible screen keeps its typing and its scroll position.
  <div class.signed-out={Server.session_ended}>
    children()
    <dialog.ConfirmDialog/>
    <toasts.ToastList/>
  </div>

  // The last title wins, and the screen's may be private.
  if Server.session_ended { <title>"Sign in again"</title> }
}

// Goes around the screens that a visitor may see.
pub view Lobby(children: view()) in Layout { <main class="flow narrow">children()</main> }

// Goes around the screens that need an account.
pub view Shell(children: view()) in Layout {
  live me = await Server.account.me()

  task live { await Server.follow_changes() }

  <div class="shell">
    <header>
      <a class="brand" href="/" aria-label="Whose Music Plays Next">
        <Icon name={icons.disc_3}/><span class="roomy-only">"Whose Music Plays Next"</span>
      </a>
      if @me.is_member { <MainNav is_coach={@me.is_coach}/> }
      <div class="row end">
        <a href="/account" class="me" aria-label="Your account">
          <Avatar name={@me.name}/><span class="wide-only roomy-only">{@me.name}</span>
        </a>
        <button
          class="ghost icon"
          aria-label="Sign out"
          title="Sign out"
          on.click={Server.sign_out("/")}
        >
          <Icon name={icons.log_out}/>
        </button>
      </div>
    </header>
    <main class="flow">children()</main>
  </div>
}

view MainNav(is_coach: Bool) {
  live section = router.segments().first() else "sessions"

  <nav>
    <a href="/" aria-current={if @section == "sessions" { "page" }}>
      <Icon name={icons.list_music}/>"Sessions"
    </a>
    <a href="/pairs" aria-current={if @section == "pairs" { "page" }}>
      <Icon name={icons.users}/>"Pairs"
    </a>
    <a href="/history" aria-current={if @section == "history" { "page" }}>
      <Icon name={icons.history}/>"History"
    </a>
    <a href="/rinkside"><Icon name={icons.monitor}/>"Rinkside"</a>
    if is_coach {
      <a href="/people" aria-current={if @section == "people" { "page" }}>
        <Icon name={icons.contact}/>"People"
      </a>
    }
  </nav>
}

// An input and its label. If what's typed is refused, Stet puts the reason after the label, inside
// the div.
pub view Field(label: Str, ...input) {<div><label>{label} <input .../></label></div>}

pub view FormButtons(label: Str, on.cancel) {
  <footer>
    <button type="button" on.click={on.cancel()}>"Cancel"</button>
    <button class="primary">{label}</button>
  </footer>
}
