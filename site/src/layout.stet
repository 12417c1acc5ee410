// What the screens share.
import avatar { Avatar }
import icons { Icon }
import router
import widgets/dialog
import widgets/toasts
import ../../src/account
import ./sign_in { SignInAgain }

// Goes around every screen, including a visitor's.
pub view Layout(children: view()) {
  <title>"Year-End Cleaning Guide"</title>
  if Server.session_ended { <SignInAgain/> }

  // An invisible screen keeps its typing and its scroll position.
  <div class.signed-out={Server.session_ended}>children()</div>
  <dialog.ConfirmDialog/>
  <toasts.ToastList/>

  // The last title wins, and the screen's may be private.
  if Server.session_ended { <title>"Sign in again"</title> }
}

// Goes around the family's screens.
pub view Shell(children: view()) in Layout {
  live me = await Server.account.me()

  // Shows what the others have done meanwhile.
  task live { await Server.follow_changes() }

  <div class="shell">
    <header>
      <a class="brand" href="/"><Icon name={icons.brush_cleaning}/>"Year-End Cleaning"</a>
      <nav>
        <a href="/" aria-current={current("")}><Icon name={icons.hand}/>"My job"</a>
        <a href="/rooms" aria-current={current("rooms")}><Icon name={icons.house}/>"Rooms"</a>
        <a href="/waiting" aria-current={current("waiting")}>
          <Icon name={icons.hourglass}/>"Waiting"
        </a>
        if @me.role is :parent {
          <a href="/plan" aria-current={current("plan")}>
            <Icon name={icons.clipboard_list}/>"Plan"
          </a>
          <a href="/family" aria-current={current("family")}><Icon name={icons.users}/>"Family"</a>
        }
      </nav>
      <a class="row me" href="/account" aria-label="Your account">
        <Avatar name={@me.name}/>{@me.name}
      </a>
    </header>
    children()
  </div>
}

// Marks the link to the part of the app that's open.
fn current(section: Str) -> Str? {
  if (router.segments().first() else "") == section { "page" } else { none }
}

// An input and its label. If what's typed is refused, Stet puts the reason after the label, inside
// the div.
pub view Field(label: Str, ...input) {<div><label>{label} <input .../></label></div>}
