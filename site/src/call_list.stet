// The people whom the viewer has been asked to phone about a notice.
import avatar { Avatar }
import icons { Icon }
import widgets/dialog { Dialog }
import widgets/toasts
import ../../src/board { Callee, Card }
import ../../src/phoning
import ./layout { FormButtons, PhoneLink }

pub view CallList(card: Card) {
  live is_complete = card.news.heard_count == card.news.recipient_count

  // The form is kept here, so that it stays open if the call leaves the list meanwhile.
  var reached: Callee? = none

  if card.help is :offered and not @is_complete {
    <section class="part" aria-label="Your calls">
      <div class="row">
        <h3>"Your calls"</h3>
        <button class="end" on.click={await Server.phoning.hand_back()}>
          <Icon name={icons.undo_2}/>
          if card.to_call.is_empty() { "Stop helping" } else { "Hand my calls back" }
        </button>
      </div>
      if card.to_call.is_empty() {
        <p class="muted">
          "There's nobody for you to ring right now. Keep this page open, and any new call will appear here."
        </p>
      }
      <ul class="calls">
        for callee in card.to_call { <CallTile callee={callee} on.reach={@reached = callee}/> }
      </ul>
    </section>
  } else if not @is_complete {
    <Offer card={card}/>
  }
  if @reached is some(callee) {
    <ReachedForm
      notice_id={card.news.id}
      person_id={callee.id}
      name={callee.name}
      on.close={@reached = none}
    />
  }
}

view Offer(card: Card) {
  live unheard = card.news.recipient_count - card.news.heard_count

  <div class="part">
    <div class="row">
      <p>
        if card.help is :handed_back { "You've handed your calls back. " }
        "{@unheard.with_noun("person has", "people have")} yet to hear."
      </p>
      <button class="end" on.click={await Server.board.acknowledge(card.news.id, true)}>
        <Icon name={icons.phone_outgoing}/>"I can make calls"
      </button>
    </div>
  </div>
}

view CallTile(callee: Callee, on.reach) {
  <li>
    <div class="person">
      <Avatar name={callee.name}/>
      <div><h4>{callee.name}</h4><PhoneLink phone={callee.phone}/></div>
    </div>
    <div class="row">
      <button class="primary" aria-label="Reached {callee.name}" on.click={on.reach()}>
        <Icon name={icons.check}/>"Reached"
      </button>
    </div>
  </li>
}

pub view ReachedForm(notice_id: Str, person_id: Str, name: Str, on.close) {
  <Dialog aria-label="You reached {name}" on.close={on.close()}>
    <form
      key={person_id}
      on.submit={
        await Server.phoning.reached(notice_id, person_id, form)
        toasts.show("{name} has heard. Thank you!", kind: :success)
        on.close()
      }
    >
      <h2>"You reached {name}"</h2>
      <p class="muted">"Only record this if you spoke to them, or they wrote back."</p>
      <label>"Any reply for the leaders?" <textarea name="reply" autofocus></textarea></label>
      <FormButtons submit="They've heard" on.cancel={on.close()}/>
    </form>
  </Dialog>
}
