// What a caller records. mending.stet then decides who phones whom next.
import calls
import server/backend { Tx, User }
import ./access
import ./mending_spec { is_open }
import ./misses
import ./offers
import ./readiness
import ./recording_spec {
  adds_reply, are_phoned, changes_only_parts, has_heard, id_of, is_renumbered, is_unreached,
  may_record_call, may_reply, must_wait,
}
import ./replies
import ./roll { NamedPerson }
import ./state { Miss, Phoning, Recipient, Reply, ReplyText, State }

pub type MissKind = state.MissKind

// Returns those to whom this call gave the news. Someone may have heard some other way while the
// phone was ringing. That stands, and their reply is still kept.
//
// `ticked_ids` are the others whom the caller spoke to. Each has to be someone whom they could
// record alone. The numbers aren't compared, since one may have been edited while the form was
// open.
export mutation reached(
  user: User,
  edit db: State,
  edit tx: Tx,
  notice_id: Text,
  person_id: Text,
  reply: ReplyText?,
  ticked_ids: List<Text>,
) -> List<NamedPerson> {
  spec user_id = id_of(old db, user.id)
  spec named = [person_id] + ticked_ids
  claim succeeds
    == (named.all(id => may_record_call(old db, user, notice_id, id))
      and (reply is none or may_reply(old db, user, notice_id, person_id)))
  claim changes_only_parts(old db, db, notice_id, named)
  claim if succeeds {
    named.all(id => has_heard(db, notice_id, id))
      and user_id is some(caller_id)
      and are_phoned(old db, db, notice_id, named, Phoning { caller_id, at: tx.now })
      and db.record_by.row(caller_id) is none
      and db.ready_until.row(caller_id) == tx.now + 10m
  }

  claim if succeeds {
    every id: Text {
      result.any(it => it.id == id) == (named.has(id) and not has_heard(old db, notice_id, id))
    }
  }

  claim if succeeds and reply is some(text) {
    adds_reply(old db, db, notice_id, person_id, Reply { text, at: tx.now, taken_by: user_id })
  }

  claim if reply is none { identical(db.replies, (old db).replies) }

  caller = access.viewer(db, user)
  spoken_to = [copy person_id] + ticked_ids
  for done, id in spoken_to {
    invariant spoken_to[..done].all(it => may_record_call(db, user, notice_id, it))

    _ = access.person_to_phone(db, caller, notice_id, id)
  }

  if reply is not none { access.check_may_reply(db, caller, notice_id, person_id) }
  call = Phoning { caller_id: caller.id, at: tx.now }
  told_ids = note_phoned(edit db, notice_id, spoken_to, call)
  misses.forget(edit db, spoken_to)
  restart_time(edit db, caller.id)
  readiness.check_in(edit db, caller.id, tx.now)
  if reply is some(text) {
    replies.add(edit db, edit tx, notice_id, person_id, text, taken_by: caller.id)
  }

  told_ids.map(id => roll.with_name(db, id))
}

// Returns those who hadn't heard.
fn note_phoned(edit db: State, notice_id: Text, ids: [Text], call: Phoning) -> List<Text> {
  claim are_phoned(old db, db, notice_id, ids, call)
  claim every id: Text {
    result.has(id) == (ids.has(id) and is_unreached(old db, notice_id, id))
  }

  var told_ids = List<Text>()
  for done, person_id in ids {
    invariant are_phoned(old db, db, notice_id, ids[..done], call)
    invariant every id: Text {
      told_ids.has(id) == (ids[..done].has(id) and is_unreached(old db, notice_id, id))
    }

    recipient = db.recipients.get((notice_id, person_id)) else panic("they were sent the notice")
    if recipient.has_heard() { continue }
    db.recipients.put((notice_id, person_id), Recipient { ..recipient, phoned: call })
    told_ids.push(person_id)
  }

  told_ids
}

// Returns what the call was recorded as, which isn't always `kind`.
export mutation missed(
  user: User,
  edit db: State,
  edit tx: Tx,
  notice_id: Text,
  person_id: Text,
  kind: MissKind,
) -> MissKind {
  spec was = (old db).recipients.row((notice_id, person_id))
  claim succeeds
    == (may_record_call(old db, user, notice_id, person_id)
      and is_unreached(old db, notice_id, person_id)
      and not must_wait(old db, user, notice_id, person_id, tx.now))
  claim changes_only_parts(old db, db, notice_id, [person_id])

  // Even a voicemail leaves them unreached.
  claim if succeeds {
    is_unreached(db, notice_id, person_id)
      and id_of(old db, user.id) is some(caller_id)
      and db.record_by.row(caller_id) is none
      and db.ready_until.row(caller_id) == tx.now + 10m
      and db.recipients.row((notice_id, person_id)) is some(part)
      and part.misses
        == (was?.misses else []) + [
          Miss {
            caller_id,
            at: tx.now,
            kind: result,
            number_version: db.number_version(person_id),
          },
        ]
      and (part.hold is not none) == (result is :wrong_number or was?.hold is not none)
  }

  claim if succeeds and id_of(old db, user.id) is some(caller_id) {
    is_doubtful = kind is :wrong_number and is_renumbered(old db, notice_id, caller_id, person_id)
    result == if is_doubtful { :no_answer } else { kind }
  }

  caller = access.viewer(db, user)
  var recipient = access.person_to_phone(db, caller, notice_id, person_id)
  if recipient.has_heard() {
    fail calls.invalid(
      "{roll.name_of(db, person_id)} has heard now, so there's no need to try again."
    )
  }

  if not access.may_miss_again(caller, recipient, tx.now) {
    fail calls.invalid(
      "You've tried {roll.name_of(db, person_id)} many times. Please wait before you try again."
    )
  }

  // If the number has changed since they were given the call, it may be the old one that was wrong.
  number_version = db.number_version(person_id)
  has_new_number = db.asked.get((notice_id, caller.id, person_id)) is some(asking)
    and asking.number_version != number_version
  recorded: MissKind = if kind is :wrong_number and has_new_number { :no_answer } else { kind }
  miss = Miss { caller_id: caller.id, at: tx.now, kind: recorded, number_version }
  recipient.misses.push(miss)
  if recorded is :wrong_number and recipient.hold is none { recipient.hold = :wrong_number }
  db.recipients.put((notice_id, person_id), recipient)
  misses.note(edit db, person_id, miss, tx.now)
  restart_time(edit db, caller.id)
  readiness.check_in(edit db, caller.id, tx.now)
  recorded
}

// `mend` gives the caller a new time if they still have calls.
fn restart_time(edit db: State, caller_id: Str) { db.record_by.remove(caller_id) }

// "I'm ready". It may arrive from an old screen, so it leaves their offers and their time alone.
export mutation ready(user: User, edit db: State, edit tx: Tx) {
  claim succeeds == (id_of(old db, user.id) is not none)
  claim if id_of(old db, user.id) is some(id) { db.ready_until.row(id) == tx.now + 10m }
  claim identical(db, State {
    ..old db,
    ready_until: db.ready_until,
    first_wanted: db.first_wanted,
  })

  readiness.check_in(edit db, access.viewer(db, user).id, tx.now)
}

export mutation hand_back(user: User, edit db: State) {
  claim succeeds == (id_of(old db, user.id) is not none)
  claim if id_of(old db, user.id) is some(id) {
    every notice_id: Text {
      if is_open(db, notice_id) { db.recipients.row((notice_id, id))?.help != :offered }
    }
  }

  offers.stand_down(edit db, access.viewer(db, user).id, :handed_back)
}
