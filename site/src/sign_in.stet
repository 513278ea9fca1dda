// Signing in, which loads the page afresh at the same address.
import ../../share/limits { max_calls }
import ../../src/account
import ./layout { Brand, Field }

// What a visitor sees in place of any screen.
pub view Welcome() {
  <main class="welcome">
    <div class="stack">
      <Brand/>
      <h1>"When the trip changes, everyone hears."</h1>
      <p>
        "Read the news here, or get a call from someone who has. Nobody has more than {max_calls} calls at a time, and nobody is left standing at the road end."
      </p>
    </div>
    <SignInForm/>
  </main>
}

view SignInForm() {
  <form class="card sign-in" on.submit={await Server.account.sign_in(form)}>
    <h2>"Kia ora"</h2>
    <Field label="Email" name="email" type="email" required autocomplete="username"/>
    <Field
      label="Password"
      name="password"
      type="password"
      required
      autocomplete="current-password"
    />
    <button class="primary">"Sign in"</button>
    // This loads a new page, so that SignInAgain doesn't stay over it.
    <a href="/forgot-password" rel="external">"Forgot your password?"</a>
    <p class="muted">"New to the club? Ask a trip leader to invite you."</p>
  </form>
}

// For a session that ends while a screen is open. The same member signs in with no reload.
pub view SignInAgain() {
  // Escape does nothing, since there's no screen to go back to.
  <dialog aria-label="Sign in again" class="sign-in-again" on.cancel={}>
    <SignInForm/>

    // This follows the form so that it doesn't get the focus, where a typed space would press it.
    <div class="row">
      <p>"Your session has ended."</p>
      <button class="end" on.click={Nav.reload()}>"Continue as a visitor"</button>
    </div>
  </dialog>
}
