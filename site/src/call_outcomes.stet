// Recording how a call went, from a caller's list or from the leaders' screen.
import locale
import widgets/dialog { Dialog }
import widgets/toasts
import ../../src/corrections
import ../../src/households { Household }
import ../../src/phoning { MissKind }
import ../../src/roll { NamedPerson }
import ./layout { FormButtons }

pub fn record_miss(notice_id: Text, person_id: Text, name: Text, kind: MissKind) {
  recorded = await Server.phoning.missed(notice_id, person_id, kind)
  next = if recorded is :wrong_number {
    "The leaders will see that {name}'s number is wrong."
  } else if kind is :wrong_number {
    "{name} has a new number, and will be tried again."
  } else {
    "{name} will be tried again."
  }

  toasts.show("Thanks for trying. {next}")
}

pub view ReachedForm(notice_id: Str, person_id: Str, name: Str, households: [Household], on.close) {
  // These stay as they were when the form opened, so that editing a number can't lose a tick.
  var housemates = housemates_of(households, person_id)

  <Dialog aria-label="You reached {name}" on.close={on.close()}>
    <form
      key={person_id}
      on.submit={
        told = await Server.phoning.reached(notice_id, person_id, form)
        if told.is_empty() {
          toasts.show("{name} had already heard. Thanks all the same.")
        } else {
          offer_undo(notice_id, told)
        }
        on.close()
      }
    >
      <h2>"You reached {name}"</h2>
      <p class="muted">"Only record this if you spoke to them, or they wrote back."</p>
      for person in @housemates {
        <label>
          <input type="checkbox" name="ticked_ids" value={person.id}/>
          "I also spoke to {person.name}"
        </label>
      }
      <label>"Any reply for the leaders?" <textarea name="reply" autofocus></textarea></label>
      if not @housemates.is_empty() {
        <small class="muted">"A reply is recorded as {name}'s alone."</small>
      }
      <FormButtons submit="They've heard" on.cancel={on.close()}/>
    </form>
  </Dialog>
}

fn housemates_of(households: [Household], person_id: Str) -> List<NamedPerson> {
  household =
    households.first_where(it => it.people.any(person => person.id == person_id)) else return []
  var others = household.people.filter(person => person.id != person_id)
  locale.sort_by(edit others, person => person.name)
  others
}

action offer_undo(notice_id: Text, told: List<NamedPerson>) {
  overlap if running

  (ids, names) = (told.map(it => it.id), locale.list(told.map(it => it.name)))
  heard = if told.size == 1 { "has heard" } else { "have heard" }
  if await toasts.show_with_button("{names} {heard}. Thank you!", "Undo", kind: :success) {
    await Server.corrections.not_reached(notice_id, ids[0], ids[1..])
  }
}
