// What the screens share.
import avatar { Avatar }
import drafts
import icons { Icon }
import router
import widgets/dialog
import widgets/menus
import widgets/toasts
import ../../src/account
import ./sign_in { SignInAgain }

// Goes around every screen.
pub view Layout(children: view()) {
  <title>"News Through the Family"</title>
  if Server.session_ended { <SignInAgain/> }

  // An invisible screen keeps its typing and its scroll position.
  <div class.signed-out={Server.session_ended}>
    <div class="kente"></div>
    children()
    <drafts.UnsavedDrafts/>
  </div>
  <dialog.ConfirmDialog/>
  <toasts.ToastList/>

  // The last title wins, and the screen's may be private.
  if Server.session_ended { <title>"Sign in again"</title> }
}

// Goes around the screens that a visitor can see.
pub view Doorstep(children: view()) in Layout {
  <main class="doorstep stack">children()</main>
}

// Goes around the screens that need an account.
pub view Shell(children: view()) in Layout {
  live me = await Server.account.me()
  live section = router.segments().first() else "news"

  task live { await Server.follow_changes() }

  <div class="shell">
    <header>
      <a class="brand" href="/"><Icon name={icons.drum}/>"News Through the Family"</a>
      <nav>
        <a href="/" aria-current={if @section == "news" { "page" }}>
          <Icon name={icons.newspaper}/>"News"
        </a>
        <a href="/family" aria-current={if @section == "family" { "page" }}>
          <Icon name={icons.network}/>"Family"
        </a>
        if @me.is_organizer {
          <a href="/invitations" aria-current={if @section == "invitations" { "page" }}>
            <Icon name={icons.mail}/>"Invitations"
          </a>
        }
      </nav>
      <div class="row">
        <menus.Menu class="ghost" aria-label="Your account">
          view label() {
            <Avatar name={@me.name}/> <span class="wide-only">{@me.name}</span>
          }
          <menus.MenuLink href="/account">"Change your password"</menus.MenuLink>
          <menus.MenuItem on.click={Server.sign_out("/")}>"Sign out"</menus.MenuItem>
        </menus.Menu>
      </div>
    </header>
    <main class="flow">children()</main>
  </div>
}

// An input and its label. If what's typed is refused, Stet puts the reason after the label, inside
// the div.
pub view Field(label: Str, ...input) {<div><label>{label} <input .../></label></div>}

pub view FormButtons(submit: Str, on.cancel) {
  <footer>
    <button class="primary">{submit}</button>
    <button type="button" on.click={on.cancel()}>"Cancel"</button>
  </footer>
}
