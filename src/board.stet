// The notice board as one person sees it, and how they answer a notice.
import server/backend { Now, Tx, User }
import ../share/phone { Phone }
import ./access { Viewer }
import ./households { Household }
import ./mending_spec { is_open }
import ./misses
import ./news { News, Try }
import ./readiness { Readiness }
import ./recording_spec { adds_reply, changes_only_parts, id_of, may_read, may_reply, number_of }
import ./replies { ShownReply }
import ./roll { NamedPerson }
import ./state { Call, Recipient, Reply, ReplyText, State }

pub type Help = state.Help

// Someone on the viewer's list.
pub data Callee { key id: Text, name: Text, phone: Phone?, tries: List<Try> }

// A notice, with the viewer's own part in it.
pub data Card {
  news: News,
  is_recipient: Bool,  // A leader also sees the notices that weren't sent to them.
  has_acknowledged: Bool,
  phoned_by: Text?,
  help: Help,
  to_call: List<Callee>,
  record_by: Moment?,
  readiness: Readiness,        // This and `record_by` are the same on all of their cards.
  earlier: List<NamedPerson>,  // They were on the list and still haven't heard, so may ring back.
  households: List<Household>,
  replies: List<ShownReply>,
}

// Gives what the viewer has yet to acknowledge first, and otherwise the newest first.
export query cards(user: User, db: State, now: Now) -> List<Card> {
  claim if succeeds {
    every id: Text {
      result.any(card => card.news.id == id) == (is_open(db, id) and may_read(db, user, id))
    }
  }

  claim if succeeds and id_of(db, user.id) is some(id) {
    every card in result { is_list_of(db, id, card.news.id, card.to_call) }
  }

  viewer = access.viewer(db, user)
  own_readiness = readiness.of(db, viewer.id, now)
  found = db.open_notice_ids()
    .filter(id => access.may_read(db, viewer, id))
    .map(id => card_for(db, viewer, id, own_readiness))
  found.reversed().sorted_by(card => card.has_acknowledged or not card.is_recipient)
}

fn card_for(db: State, viewer: Viewer, notice_id: Str, own_readiness: Readiness) -> Card {
  claim if succeeds {
    result.news.id == notice_id and is_list_of(db, viewer.id, notice_id, result.to_call)
  }

  own = db.recipients.get((notice_id, viewer.id)) else Recipient {}
  Card {
    news: news.describe(db, viewer, notice_id),
    is_recipient: db.recipients.has((notice_id, viewer.id)),
    has_acknowledged: own.acknowledged_at is not none,
    phoned_by: own.phoned.map(it => roll.name_of(db, it.caller_id)),
    help: own.help,
    to_call: to_call(db, viewer, notice_id),
    record_by: db.record_by.get(viewer.id),
    readiness: own_readiness,
    earlier: earlier(db, viewer, notice_id),
    households: households.on_notice(db, viewer, notice_id),
    replies: replies.given_by(db, viewer, notice_id, viewer.id),
  }
}

// Gives the newest call last, so that the others keep their order.
fn to_call(db: State, viewer: Viewer, notice_id: Str) -> List<Callee> {
  claim is_list_of(db, viewer.id, notice_id, result)

  var ids = db.calls.all_with_key(it => it.caller, viewer.id).keys()
  ids.retain(id => db.calls.get(id)?.notice_id == some(notice_id))
  ids.sort_by(id => db.asked.get((notice_id, viewer.id, id))?.at else Moment.epoch())
  prove every id: Text {
    ids.has(id) == (db.calls.row(id) == Call { notice_id, caller_id: viewer.id })
  }

  ids.map(id => Callee {
    id,
    name: roll.name_of(db, id),
    phone: access.phone(db, viewer, id),
    tries: news.tries(db, notice_id, id),
  })
}

spec fn is_list_of(db: State, caller_id: Text, notice_id: Text, list: [Callee]) -> Bool {
  list.all(it => it.phone == number_of(db, it.id)) and every id: Text {
    list.any(it => it.id == id) == (db.calls.row(id) == Call { notice_id, caller_id })
  }
}

fn earlier(db: State, viewer: Viewer, notice_id: Str) -> List<NamedPerson> {
  db.asked.all().under((notice_id, viewer.id)).keys().filter_map(((_, _, id)) => {
    is_on_list = db.calls.get(id) == some(Call { notice_id, caller_id: viewer.id })
    if is_on_list or (try db.recipients.get((notice_id, id))).has_heard() { return none }
    roll.with_name(db, id)
  })
}

// `next` is what to pass as `before` for the following page, if there is one.
pub data PastPage { notices: List<News>, next: Text? }

const page_size = 20

export query past(user: User, db: State, before: Text?) -> PastPage {
  claim if succeeds {
    every it in result.notices { may_read(db, user, it.id) }
  }

  viewer = access.viewer(db, user)
  var ids = db.notices.all_with_key(it => it.is_open, false).reversed().keys()
  ids.retain(id => access.may_read(db, viewer, id) and (before is none or id < (before else "")))
  has_more = ids.size > page_size
  ids.truncate(page_size)
  PastPage {
    notices: ids.map(id => news.describe(db, viewer, id)),
    next: if has_more { copy ids.last() } else { none },
  }
}

// This is also how someone offers to help later on. It never withdraws an offer, which may have
// been made since on another device. A leader can acknowledge a notice that wasn't sent to them,
// which adds them to it.
export mutation acknowledge(
  user: User,
  edit db: State,
  edit tx: Tx,
  notice_id: Text,
  can_call: Bool,
  reply: ReplyText? = none,
) {
  claim succeeds
    == (is_open(old db, notice_id)
      and may_read(old db, user, notice_id)
      and (reply is none
        or (id_of(old db, user.id) is some(id) and may_reply(old db, user, notice_id, id))))
  claim if succeeds and id_of(old db, user.id) is some(id) {
    was_offered = (old db).recipients.row((notice_id, id))?.help == :offered
    changes_only_parts(old db, db, notice_id, [id])
      and db.recipients.row((notice_id, id)) is some(part)
      and part.acknowledged_at is not none
      and (part.help is :offered) == (can_call or was_offered)
      and if reply is some(text) {
        adds_reply(old db, db, notice_id, id, Reply { text, at: tx.now, taken_by: none })
      }
  }

  claim if succeeds and id_of(old db, user.id) is some(id) {
    db.ready_until.row(id)
      == if can_call { some(tx.now + 10m) } else { (old db).ready_until.row(id) }
  }

  viewer = access.viewer(db, user)
  _ = access.open_notice(db, viewer, notice_id)
  if reply is not none { access.check_may_reply(db, viewer, notice_id, viewer.id) }
  own = db.recipients.get((notice_id, viewer.id)) else Recipient {}
  db.recipients.put((notice_id, viewer.id), Recipient {
    ..own,
    acknowledged_at: own.acknowledged_at else tx.now,
    help: if can_call { :offered } else { own.help },
  })

  if can_call { readiness.check_in(edit db, viewer.id, tx.now) }
  misses.forget(edit db, [viewer.id])
  if reply is some(text) { replies.add(edit db, edit tx, notice_id, viewer.id, text) }
}
