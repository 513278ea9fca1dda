// What the screens share.
import avatar { Avatar }
import icons { Icon }
import router
import widgets/dialog
import widgets/toasts
import ../../src/account
import ./sign_in { SignInAgain }

// Goes around every screen.
pub view Layout(children: view()) {
  <title>"Phone Tree"</title>
  if Server.session_ended { <SignInAgain/> }

  // An invisible screen keeps its typing and its scroll position.
  <div class.signed-out={Server.session_ended}>children()</div>

  // The last title wins, and the screen's may be private.
  if Server.session_ended { <title>"Sign in again"</title> }
}

// Goes around the screens that need an account.
pub view Shell(children: view()) in Layout {
  live me = await Server.account.me()
  live section: Text = router.segments().first() else ""

  task live { await Server.follow_changes() }

  <div class="shell">
    <header>
      <Brand/>
      <nav>
        <a href="/" aria-current={if @section is "" | "notices" { "page" }}>
          <Icon name={icons.megaphone}/>"Board"
        </a>
        <a href="/past" aria-current={if @section == "past" { "page" }}>
          <Icon name={icons.archive}/>"Past"
        </a>
        if @me.role is not :member {
          <a href="/roll" aria-current={if @section == "roll" { "page" }}>
            <Icon name={icons.users}/>"Roll"
          </a>
        }
      </nav>
      <div class="row">
        <a class="person" href="/account" aria-label="Your account">
          <Avatar name={@me.details.name}/>
          <span class="wide-only">{@me.details.name}</span>
        </a>
        <button class="ghost small" on.click={Server.sign_out("/")}>"Sign out"</button>
      </div>
    </header>
    <main class="flow">children()</main>
  </div>
  <dialog.ConfirmDialog/>
  <toasts.ToastList/>
}

// Goes around a visitor's forms.
pub view Plain(children: view()) in Layout {
  <main class="flow narrow"><Brand/>children()</main>
}

// An orange triangle is what marks the track in New Zealand's bush.
pub view Brand() {
  <a class="brand" href="/"><img src="/marker.svg" alt="" width="24" height="24"/>"Phone Tree"</a>
}

// An input and its label. If what's typed is refused, Stet puts the reason after the label, inside
// the div.
pub view Field(label: Str, ...input) {<div><label>{label} <input .../></label></div>}

pub view FormButtons(submit: Str, on.cancel) {
  <footer>
    <button type="button" on.click={on.cancel()}>"Cancel"</button>
    <button class="primary">{submit}</button>
  </footer>
}

// For a form whose news can't be taken back. Enter in a field presses the form's first submit
// button, so that's one that does nothing. Chromium would pass over a disabled one.
pub view SendButtons(submit: Str, on.cancel) {
  <button hidden on.click={event.prevent_default()}>"Keep editing"</button>
  <FormButtons submit={submit} on.cancel={on.cancel()}/>
}

pub view PhoneLink(phone: Str?) {
  if phone is some(number) {
    <a class="phone" href={Href.tel(number)}>{number}</a>
  } else {
    <span class="muted">"No number"</span>
  }
}
