// A notice on the board, with what the viewer can do about it.
import icons { Icon }
import widgets/dialog { Dialog }
import ../../share/limits { max_calls }
import ../../src/board { Card }
import ./call_list { CallList }
import ./layout { FormButtons }
import ./news_parts { NewsText, Tally }

pub fn is_unread(card: Card) -> Bool { card.is_recipient and not card.has_acknowledged }

pub view NoticeCard(card: Card, is_leader: Bool) {
  <article class="notice" class.unread={is_unread(card)} aria-label={card.news.headline}>
    <div class="news">
      <NewsText news={card.news}/>
      <aside>
        <Tally news={card.news}/>
        if is_leader {
          <a class="button" href="/notices/{card.news.id}">"See who has heard"</a>
        }
      </aside>
    </div>
    if card.has_acknowledged {
      <CallList card={card}/>
      <OwnReplies card={card}/>
    } else {
      <AcknowledgeForm card={card}/>
    }
  </article>
}

// The reply is a textarea so that Enter can't press a button, and volunteer someone by accident.
view AcknowledgeForm(card: Card) {
  <form class="part" on.submit={await Server.board.acknowledge(card.news.id, form)}>
    if card.phoned_by is some(caller) {
      <p class="done"><Icon name={icons.phone_incoming}/>"{caller} phoned you about this."</p>
    }
    if not card.is_recipient {
      <p class="muted">
        "This wasn't sent to you. Acknowledge it if you'd like to help with the calls."
      </p>
    }
    <label>"Reply to the leaders (optional)" <textarea name="reply" rows="1"></textarea></label>
    <div class="row answers">
      <button class="primary" name="can_call" value="true">
        <Icon name={icons.phone_outgoing}/>"Got it, and I can make calls"
      </button>
      <button name="can_call" value="false">
        <Icon name={icons.check}/>"Got it, but I can't call"
      </button>
      <small class="muted">
        "You'd have up to {max_calls} people at a time, and can stop whenever you like."
      </small>
    </div>
  </form>
}

view OwnReplies(card: Card) {
  var is_replying = false

  <div class="part own-replies">
    <div class="row">
      <p class="done"><Icon name={icons.circle_check}/>"You've acknowledged this."</p>
      <button class="link end" on.click={@is_replying = true}>"Send a reply"</button>
    </div>
    for reply in card.replies if not reply.is_in_doubt {
      <p class="reply">
        if reply.taken_by is some(caller) { "{caller} passed on: " } else { "You replied: " }
        "“{reply.text}”"
      </p>
    }
  </div>
  if @is_replying {
    <Dialog aria-label="Send a reply" on.close={@is_replying = false}>
      <form
        on.submit={
          await Server.board.acknowledge(card.news.id, false, form)
          @is_replying = false
        }
      >
        <h2>"Reply to the leaders"</h2>
        <label>"Your reply" <textarea name="reply" required autofocus></textarea></label>
        <FormButtons submit="Send" on.cancel={@is_replying = false}/>
      </form>
    </Dialog>
  }
}
