// The people whom the viewer has been asked to phone about a notice.
import avatar { Avatar }
import icons { Icon }
import locale
import widgets/dialog { Dialog }
import widgets/floating { Placement }
import widgets/menus { Menu, MenuItem }
import widgets/toasts
import ../../src/board { Callee, Card }
import ../../src/households { Household }
import ../../src/phoning { MissKind }
import ../../src/roll { NamedPerson }
import ./layout { FormButtons, PhoneLink }
import ./news_parts { LastTry }
import ../../src/corrections

pub view CallList(card: Card) {
  live is_complete = card.news.heard_count == card.news.recipient_count

  // The form is kept here, so that it stays open if the call leaves the list meanwhile.
  var reached: NamedPerson? = none

  if card.help is :offered and not @is_complete {
    <section class="part" aria-label="Your calls">
      <div class="row">
        <h3>"Your calls"</h3>
        <button class="end" on.click={await Server.phoning.hand_back()}>
          <Icon name={icons.undo_2}/>
          if card.to_call.is_empty() { "Stop helping" } else { "Hand my calls back" }
        </button>
      </div>
      if card.readiness is not :active {
        <p class="muted">"You'll only be given a call once you've pressed “I'm ready”, above."</p>
      } else if card.to_call.is_empty() {
        <p class="muted">
          "There's nobody for you to ring right now. Keep this page open, and any new call will appear here."
        </p>
      }
      <ul class="calls">
        for callee in card.to_call {
          <CallTile
            notice_id={card.news.id}
            callee={callee}
            on.reach={@reached = NamedPerson { id: callee.id, name: callee.name }}
          />
        }
      </ul>
      if card.record_by is some(time) and not card.to_call.is_empty() {
        <p class="muted record-by">
          "Read out the message, and record how each call went. If we don't hear from you by {locale.moment_time(time)}, we'll hand these on."
        </p>
      }
    </section>
  } else if not @is_complete {
    <Offer card={card}/>
  }
  if not card.earlier.is_empty() {
    <div class="part">
      <div class="row earlier">
        <p class="muted">"Did someone ring you back?"</p>
        for person in card.earlier {
          <button class="small" aria-label="{person.name} rang back" on.click={@reached = person}>
            <Icon name={icons.phone_incoming}/>{person.name}
          </button>
        }
      </div>
    </div>
  }
  if @reached is some(callee) {
    <ReachedForm
      notice_id={card.news.id}
      person_id={callee.id}
      name={callee.name}
      households={card.households}
      on.close={@reached = none}
    />
  }
}

view Offer(card: Card) {
  live unheard = card.news.recipient_count - card.news.heard_count

  <div class="part">
    <div class="row">
      <p>
        if card.help is :handed_back { "You've handed your calls back. " }
        if card.help is :went_quiet {
          "We didn't hear from you for a while, so we handed your calls on. "
        }
        "{@unheard.with_noun("person has", "people have")} yet to hear."
      </p>
      <button class="end" on.click={await Server.board.acknowledge(card.news.id, true)}>
        <Icon name={icons.phone_outgoing}/>"I can make calls"
      </button>
    </div>
  </div>
}

view CallTile(notice_id: Str, callee: Callee, on.reach) {
  <li>
    <div class="person">
      <Avatar name={callee.name}/>
      <div><h4>{callee.name}</h4><PhoneLink phone={callee.phone}/></div>
    </div>
    <LastTry tries={callee.tries}/>
    <div class="row">
      <button class="primary" aria-label="Reached {callee.name}" on.click={on.reach()}>
        <Icon name={icons.check}/>"Reached"
      </button>
      <button
        aria-label="No answer from {callee.name}"
        on.click={await record_miss(notice_id, callee.id, callee.name, :no_answer)}
      >
        <Icon name={icons.phone_missed}/>"No answer"
      </button>
      <Menu
        aria-label="More for {callee.name}"
        class="ghost icon"
        placement={Placement { align: :end }}
      >
        view label() { <Icon name={icons.ellipsis_vertical}/> }
        <MenuItem on.click={await record_miss(notice_id, callee.id, callee.name, :left_message)}>
          "Left a message"
        </MenuItem>
        <MenuItem on.click={await record_miss(notice_id, callee.id, callee.name, :wrong_number)}>
          "Wrong number"
        </MenuItem>
      </Menu>
    </div>
  </li>
}

pub fn record_miss(notice_id: Text, person_id: Text, name: Text, kind: MissKind) {
  recorded = await Server.phoning.missed(notice_id, person_id, kind)
  next = if recorded is :wrong_number {
    "The leaders will see that {name}'s number is wrong."
  } else if kind is :wrong_number {
    "{name} has a new number, and will be tried again."
  } else {
    "{name} will be tried again."
  }

  toasts.show("Thanks for trying. {next}")
}

pub view ReachedForm(notice_id: Str, person_id: Str, name: Str, households: [Household], on.close) {
  // These stay as they were when the form opened, so that editing a number can't lose a tick.
  var housemates = housemates_of(households, person_id)

  <Dialog aria-label="You reached {name}" on.close={on.close()}>
    <form
      key={person_id}
      on.submit={
        told = await Server.phoning.reached(notice_id, person_id, form)
        if told.is_empty() {
          toasts.show("{name} had already heard. Thanks all the same.")
        } else {
          offer_undo(notice_id, told)
        }
        on.close()
      }
    >
      <h2>"You reached {name}"</h2>
      <p class="muted">"Only record this if you spoke to them, or they wrote back."</p>
      for person in @housemates {
        <label>
          <input type="checkbox" name="ticked_ids" value={person.id}/>
          "I also spoke to {person.name}"
        </label>
      }
      <label>"Any reply for the leaders?" <textarea name="reply" autofocus></textarea></label>
      if not @housemates.is_empty() {
        <small class="muted">"A reply is recorded as {name}'s alone."</small>
      }
      <FormButtons submit="They've heard" on.cancel={on.close()}/>
    </form>
  </Dialog>
}

fn housemates_of(households: [Household], person_id: Str) -> List<NamedPerson> {
  household =
    households.first_where(it => it.people.any(person => person.id == person_id)) else return []
  var others = household.people.filter(person => person.id != person_id)
  locale.sort_by(edit others, person => person.name)
  others
}

action offer_undo(notice_id: Text, told: List<NamedPerson>) {
  overlap if running

  (ids, names) = (told.map(it => it.id), locale.list(told.map(it => it.name)))
  heard = if told.size == 1 { "has heard" } else { "have heard" }
  if await toasts.show_with_button("{names} {heard}. Thank you!", "Undo", kind: :success) {
    await Server.corrections.not_reached(notice_id, ids[0], ids[1..])
  }
}
