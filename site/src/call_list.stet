// The people whom the viewer has been asked to phone about a notice.
import avatar { Avatar }
import icons { Icon }
import locale
import widgets/floating { Placement }
import widgets/menus { Menu, MenuItem }
import ../../src/board { Callee, Card }
import ../../src/phoning
import ../../src/roll { NamedPerson }
import ./call_outcomes { ReachedForm, record_miss }
import ./layout { PhoneLink }
import ./news_parts { LastTry }

pub view CallList(card: Card) {
  live is_complete = card.news.heard_count == card.news.recipient_count

  // The form is kept here, so that it stays open if the call leaves the list meanwhile.
  var reached: NamedPerson? = none

  if card.help is :offered and not @is_complete {
    <section class="part" aria-label="Your calls">
      <div class="row">
        <h3>"Your calls"</h3>
        <button class="end" on.click={await Server.phoning.hand_back()}>
          <Icon name={icons.undo_2}/>
          if card.to_call.is_empty() { "Stop helping" } else { "Hand my calls back" }
        </button>
      </div>
      if card.readiness is not :active {
        <p class="muted">"You'll only be given a call once you've pressed “I'm ready”, above."</p>
      } else if card.to_call.is_empty() {
        <p class="muted">
          "There's nobody for you to ring right now. Keep this page open, and any new call will appear here."
        </p>
      }
      <ul class="calls">
        for callee in card.to_call {
          <CallTile
            notice_id={card.news.id}
            callee={callee}
            on.reach={@reached = NamedPerson { id: callee.id, name: callee.name }}
          />
        }
      </ul>
      if card.record_by is some(time) and not card.to_call.is_empty() {
        <p class="muted record-by">
          "Read out the message, and record how each call went. If we don't hear from you by {locale.moment_time(time)}, we'll hand these on."
        </p>
      }
    </section>
  } else if not @is_complete {
    <Offer card={card}/>
  }
  if not card.earlier.is_empty() {
    <div class="part">
      <div class="row earlier">
        <p class="muted">"Did someone ring you back?"</p>
        for person in card.earlier {
          <button class="small" aria-label="{person.name} rang back" on.click={@reached = person}>
            <Icon name={icons.phone_incoming}/>{person.name}
          </button>
        }
      </div>
    </div>
  }
  if @reached is some(callee) {
    <ReachedForm
      notice_id={card.news.id}
      person_id={callee.id}
      name={callee.name}
      households={card.households}
      on.close={@reached = none}
    />
  }
}

view Offer(card: Card) {
  live unheard = card.news.recipient_count - card.news.heard_count

  <div class="part">
    <div class="row">
      <p>
        if card.help is :handed_back { "You've handed your calls back. " }
        if card.help is :went_quiet {
          "We didn't hear from you for a while, so we handed your calls on. "
        }
        "{@unheard.with_noun("person has", "people have")} yet to hear."
      </p>
      <button class="end" on.click={await Server.board.acknowledge(card.news.id, true)}>
        <Icon name={icons.phone_outgoing}/>"I can make calls"
      </button>
    </div>
  </div>
}

view CallTile(notice_id: Str, callee: Callee, on.reach) {
  <li>
    <div class="person">
      <Avatar name={callee.name}/>
      <div><h4>{callee.name}</h4><PhoneLink phone={callee.phone}/></div>
    </div>
    <LastTry tries={callee.tries}/>
    <div class="row">
      <button class="primary" aria-label="Reached {callee.name}" on.click={on.reach()}>
        <Icon name={icons.check}/>"Reached"
      </button>
      <button
        aria-label="No answer from {callee.name}"
        on.click={await record_miss(notice_id, callee.id, callee.name, :no_answer)}
      >
        <Icon name={icons.phone_missed}/>"No answer"
      </button>
      <Menu
        aria-label="More for {callee.name}"
        class="ghost icon"
        placement={Placement { align: :end }}
      >
        view label() { <Icon name={icons.ellipsis_vertical}/> }
        <MenuItem on.click={await record_miss(notice_id, callee.id, callee.name, :left_message)}>
          "Left a message"
        </MenuItem>
        <MenuItem on.click={await record_miss(notice_id, callee.id, callee.name, :wrong_number)}>
          "Wrong number"
        </MenuItem>
      </Menu>
    </div>
  </li>
}
