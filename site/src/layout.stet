// What the screens share.
import avatar { Avatar }
import drafts
import icons { Icon }
import router
import widgets/dialog
import widgets/toasts
import widgets/tooltips
import ../../src/account
import ./sign_in { SignInAgain }

// Goes around every screen, including those for signing in.
pub view Layout(children: view()) {
  <title>"Towerline"</title>
  if Server.session_ended { <SignInAgain/> }

  // An invisible screen keeps its typing and its scroll position.
  <div class.signed-out={Server.session_ended}>children()</div>

  // The last title wins, and the screen's may be private.
  if Server.session_ended { <title>"Sign in again"</title> }
}

// Goes around the screens that need an account.
pub view Shell(children: view()) in Layout {
  live name = await Server.account.my_name()
  live is_broker = await Server.account.is_broker()
  live section = router.segments().first() else ""

  task live { await Server.follow_changes() }

  <div class="shell">
    <header>
      <a class="brand" href="/"><Icon name={icons.layers}/>"Towerline"</a>
      <nav>
        <a href="/" aria-current={if @section is not "people" | "account" { "page" }}>
          <Icon name={icons.building_2}/>
          "Placements"
        </a>
        if @is_broker {
          <a href="/people" aria-current={if @section == "people" { "page" }}>
            <Icon name={icons.users}/>
            "People"
          </a>
        }
        <a href="/account" aria-current={if @section == "account" { "page" }}>
          <Icon name={icons.key_round}/>
          "Account"
        </a>
      </nav>
      <div class="row">
        <Avatar name={@name}/>
        <span class="wide-only">{@name}</span>
        <button class="ghost small" on.click={Server.sign_out("/")}>"Sign out"</button>
      </div>
    </header>
    children()
    <div class="unsaved"><drafts.UnsavedDrafts/></div>
  </div>
  <dialog.ConfirmDialog/>
  <toasts.ToastList/>
  <tooltips.Tooltips/>
}

// Goes around the screens for someone who can't sign in.
pub view Lobby(children: view()) in Layout { <main class="flow narrow">children()</main> }

// An input and its label. If what's typed is refused, Stet puts the reason after the label, inside
// the div.
pub view Field(label: Str, ...input) {<div><label>{label} <input .../></label></div>}

// The buttons of a form that keeps its typing on the device. Cancel resets the form, or else that
// would be back when it next opens.
pub view FormFooter(submit: Str, on.cancel) {
  <footer>
    <button
      type="button"
      on.click={
        form.reset()
        on.cancel()
      }
    >
      "Cancel"
    </button>
    <button class="primary">{submit}</button>
  </footer>
}

pub view Description(text: Str) {
  if not text.is_blank() { <p class="description">{text}</p> }
}
