// A user's own account.
import editing { Draft }
import widgets/toasts
import ../../src/account
import ../../src/roll { Details }
import ./layout { Field, Shell }

view AccountScreen() at "/account" in Shell {
  live me = await Server.account.me()

  <title>"Your account"</title>
  <h1>"Your account"</h1>
  <div class="columns">
    <DetailsForm details={@me.details}/>
    <PasswordForm/>
  </div>
}

view DetailsForm(details: Details) {
  var draft = Draft.of(details)

  <form
    class="card"
    edits={edit @draft}
    key={1}
    on.submit={
      await Server.account.update(form)
      toasts.show("Your details have been saved.", kind: :success)
    }
  >
    <h2>"How to reach you"</h2>
    <Field label="Name" value={edit @draft.name} required autocomplete="name"/>
    <Field label="Phone number" value={edit @draft.phone} type="tel" autocomplete="tel"/>
    <p class="muted">
      "Your number is shown to the leaders, and to whoever is asked to phone you."
    </p>
    <footer><button class="primary">"Save"</button></footer>
  </form>
}

view PasswordForm() {
  <form
    class="card"
    on.submit={
      await Server.account.change_password(form)
      form.reset()
      toasts.show("Your password has been changed.", kind: :success)
    }
  >
    <h2>"Password"</h2>
    <Field
      label="Current password"
      name="old_password"
      type="password"
      required
      autocomplete="current-password"
    />
    <Field
      label="New password"
      name="new_password"
      type="password"
      required
      autocomplete="new-password"
    />
    <footer><button>"Change password"</button></footer>
  </form>
}
