// What the screens share.
import icons { Icon }
import router
import widgets/dialog
import widgets/toasts
import ../../src/account
import ./sign_in { SignInAgain, SignInForm }

var is_signing_in = false

// Goes around every screen.
pub view Layout(children: view()) {
  task live { await Server.follow_changes() }

  <title>"Speaking Time"</title>
  if Server.session_ended { <SignInAgain/> }

  // An invisible screen keeps its typing and its scroll position.
  <div class.signed-out={Server.session_ended}>children()</div>
  if @is_signing_in {
    <dialog.Dialog
      aria-label="Your account"
      class="sign-in-dialog"
      on.close={@is_signing_in = false}
    >
      <SignInForm/>
    </dialog.Dialog>
  }
  <dialog.ConfirmDialog/>
  <toasts.ToastList/>

  // The last title wins, and the screen's may be private.
  if Server.session_ended { <title>"Sign in again"</title> }
}

// Adds the bar along the top.
pub view Shell(children: view()) in Layout {
  live viewer = await Server.account.viewer()
  live section = router.segments().first() else ""

  <div class="shell">
    <header>
      <a class="brand" href="/"><Icon name={icons.landmark}/>"Speaking Time"</a>
      <nav>
        <a href="/" aria-current={if @section is "" | "matters" { "page" }}>
          <Icon name={icons.calendar_days}/>"Hearings"
        </a>
        if @viewer?.is_clerk == true {
          <a href="/people" aria-current={if @section == "people" { "page" }}>
            <Icon name={icons.users}/>"People"
          </a>
        }
        if @viewer is some(viewer) {
          <a href="/account" aria-current={if @section == "account" { "page" }}>
            <Icon name={icons.circle_user}/>{viewer.name}
          </a>
        }
      </nav>
      <div class="row">
        if @viewer is none {
          <SignInButton>"Sign in or join"</SignInButton>
        } else {
          <button class="ghost" on.click={Server.sign_out("/")}>"Sign out"</button>
        }
      </div>
    </header>
    children()
  </div>
}

// For a screen that's one form or one short list.
pub view NarrowLayout(children: view()) in Shell { <main class="flow narrow">children()</main> }

// Signing in happens over the screen, so that the person is still on it afterward.
pub view SignInButton(children: view(), ...button) {
  <button on.click={@is_signing_in = true} ...>children()</button>
}

// An input and its label. If what's typed is refused, Stet puts the reason after the label, inside
// the div.
pub view Field(label: Str, hint: Str = "", ...input) {
  <div>
    <label>{label} <input .../></label>
    if not hint.is_empty() { <small class="hint">{hint}</small> }
  </div>
}
