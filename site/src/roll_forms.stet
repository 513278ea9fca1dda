// The dialogs in which a leader adds someone to the roll, or changes their entry.
import editing { Draft }
import widgets/dialog { Dialog }
import widgets/toasts
import ../../src/people { Entry }
import ./layout { Field, FormButtons }

pub view AddForm(on.close) {
  <Dialog aria-label="Add someone" on.close={on.close()}>
    <form
      on.submit={
        _ = await Server.people.add(form)
        toasts.show("Added to the roll.", kind: :success)
        on.close()
      }
    >
      <h2>"Add someone"</h2>
      <Field label="Name" name="name" required autocomplete="off" autofocus/>
      <Field label="Phone number" name="phone" type="tel" required autocomplete="off"/>
      <Field label="Email (optional)" name="email" type="email" autocomplete="off"/>
      <p class="muted">
        "With an email address, they're invited to sign in. Without one, they get the news by phone."
      </p>
      <FormButtons submit="Add to the roll" on.cancel={on.close()}/>
    </form>
  </Dialog>
}

pub view PasteForm(on.close) {
  <Dialog aria-label="Paste a list" on.close={on.close()}>
    <form
      on.submit={
        count = await Server.people.add_list(form)
        toasts.show("Added {count.with_noun("person", "people")} to the roll.", kind: :success)
        on.close()
      }
    >
      <h2>"Paste a list"</h2>
      <p class="muted">
        "Copy the rows from your spreadsheet, or type a line for each person: a name, a number, and an email address if they should be invited."
      </p>
      <label>
        "Members"
        <textarea
          name="list"
          placeholder="Joan Petrie, 04 555 0187"
          required
          autofocus
          data-never-store=""
        ></textarea>
      </label>
      <FormButtons submit="Add them all" on.cancel={on.close()}/>
    </form>
  </Dialog>
}

pub view EditForm(entry: Entry, on.close) {
  var draft = Draft.of(entry.details)

  <Dialog aria-label="Edit {entry.details.name}" on.close={on.close()}>
    <form
      edits={edit @draft}
      key={entry.id}
      on.submit={
        await Server.people.update(entry.id, form)
        on.close()
      }
    >
      <h2>"Edit {entry.details.name}"</h2>
      <Field label="Name" value={edit @draft.name} required autocomplete="off"/>
      <Field label="Phone number" value={edit @draft.phone} type="tel" autocomplete="off"/>
      <FormButtons submit="Save" on.cancel={on.close()}/>
    </form>
  </Dialog>
}

pub view InviteForm(entry: Entry, on.close) {
  <Dialog aria-label="Invite {entry.details.name}" on.close={on.close()}>
    // allow(unchecked-edit): the last invitation's address is only a suggestion for a new one.
    <form
      on.submit={
        await Server.people.invite(entry.id, form)
        toasts.show("The invitation is on its way.", kind: :success)
        on.close()
      }
    >
      <h2>"Invite {entry.details.name}"</h2>
      <Field
        label="Email"
        name="email"
        type="email"
        value={entry.email else ""}
        required
        autocomplete="off"
      />
      <p class="muted">
        "They'll get a link to choose a password. Any earlier link stops working."
      </p>
      <FormButtons submit="Invite" on.cancel={on.close()}/>
    </form>
  </Dialog>
}
