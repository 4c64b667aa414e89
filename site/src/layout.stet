// What the screens share.
import avatar { Avatar }
import calls { CallError }
import icons { Icon }
import widgets/dialog
import widgets/menus
import widgets/toasts
import ../../src/account
import ./sign_in { SignInAgain }

// Goes around every screen.
pub view Layout(children: view()) {
  <title>"Secret Gift Exchange"</title>
  if Server.session_ended { <SignInAgain/> }

  // An invisible screen keeps its typing and its scroll position.
  <div class.signed-out={Server.session_ended}>
    children()
    <dialog.ConfirmDialog/>
    <toasts.ToastList/>
  </div>

  // The last title wins, and the screen's may be private.
  if Server.session_ended { <title>"Sign in again"</title> }
}

// Goes around the screens that need an account.
pub view Shell(children: view()) in Layout {
  live name = await Server.account.my_name()

  task live { await Server.follow_changes() }

  <header class="top-bar">
    <Brand/>
    <menus.Menu class="ghost" aria-label="Your menu">
      view label() {
        <Avatar name={@name}/>
        <span class="wide-only">{@name}</span>
      }
      <menus.MenuLink href="/">"Your exchanges"</menus.MenuLink>
      <menus.MenuLink href="/account">"Your account"</menus.MenuLink>
      <menus.MenuItem on.click={Server.sign_out("/")}>"Sign out"</menus.MenuItem>
    </menus.Menu>
  </header>
  <main class="page">children()</main>
}

// Goes around the small screens that a visitor can open.
pub view VisitorShell(children: view()) in Layout {
  <main class="page slim">
    <Brand/>
    children()
  </main>
}

pub view Brand() {
  <a class="wordmark" href="/"><Icon name={icons.gift}/>"Secret Gift Exchange"</a>
}

// Stands in for a query's result until that comes, or says why it won't.
pub view Loading(failure: CallError?) {
  if failure is some(error) {
    <p class="alert danger">{error.message}</p>
  } else {
    <div class="skeleton" aria-busy="true" style.height="5rem"></div>
  }
}

// An input and its label. If what's typed is refused, Stet puts the reason after the label, inside
// the div.
pub view Field(label: Str, ...input) {<div><label>{label} <input .../></label></div>}
