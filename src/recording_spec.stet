// Who may record what, in the terms that the mutations' claims use. None of this runs. It's written
// apart from access.stet on purpose, so that one slip can't change both.
import server/backend { User }
import server/private_rows
import ../share/phone { Phone, digits_of }
import ./mending_spec { is_open }
import ./roles { Role }
import ./state { Phoning, Recipient, Reply, State }

// Their id on the roll.
pub spec fn id_of(db: State, account_id: Text) -> Text? {
  db.people.find(it => it.account, account_id)?.0
}

pub spec fn is_leader(user: User) -> Bool { user.role >= Role.leader.rank() }

pub spec fn number_of(db: State, person_id: Text) -> Phone? {
  stored = try db.phones.row(person_id)
  stored.read(private_rows.read_as(person_id))
}

pub spec fn has_heard(db: State, notice_id: Text, person_id: Text) -> Bool {
  db.recipients.row((notice_id, person_id)) is some(part)
    and (part.acknowledged_at is not none or part.phoned is not none)
}

pub spec fn is_unreached(db: State, notice_id: Text, person_id: Text) -> Bool {
  db.recipients.row((notice_id, person_id)) is not none and not has_heard(db, notice_id, person_id)
}

pub spec fn may_read(db: State, user: User, notice_id: Text) -> Bool {
  id_of(db, user.id) is some(id)
    and (is_leader(user) or db.recipients.row((notice_id, id)) is not none)
}

pub spec fn may_record_call(db: State, user: User, notice_id: Text, person_id: Text) -> Bool {
  id_of(db, user.id) is some(caller_id)
    and is_open(db, notice_id)
    and db.recipients.row((notice_id, person_id)) is not none
    and db.recipients.row((notice_id, caller_id))?.acknowledged_at is not none
    and (is_leader(user) or db.asked.row((notice_id, caller_id, person_id)) is not none)
}

// The caller was given this person's call, and has been shown the number that they have now.
pub spec fn was_shown_number(db: State, notice_id: Text, caller_id: Text, person_id: Text) -> Bool {
  db.asked.row((notice_id, caller_id, person_id)) is not none
    and (db.calls.row(person_id)?.caller_id == caller_id
      or not is_renumbered(db, notice_id, caller_id, person_id))
}

// The number by which someone's housemates are found. It's none unless they're unreached, and the
// caller is a leader or was shown it.
pub spec fn matched_digits(
  db: State,
  caller_id: Text,
  leads: Bool,
  notice_id: Text,
  person_id: Text,
) -> Text? {
  was_shown = was_shown_number(db, notice_id, caller_id, person_id)
  if not is_unreached(db, notice_id, person_id) or not (leads or was_shown) { return none }
  digits_of(try number_of(db, person_id))
}

pub spec fn may_undo(db: State, user: User, notice_id: Text, person_id: Text) -> Bool {
  db.recipients.row((notice_id, person_id)) is some(part)
    and part.acknowledged_at is none
    and part.phoned is some(call)
    and (is_leader(user) or id_of(db, user.id) == call.caller_id)
}

pub spec fn may_reply(db: State, user: User, notice_id: Text, person_id: Text) -> Bool {
  is_leader(user)
    or (id_of(db, user.id) is some(writer_id)
      and db.replies.rows_with(it => it.writer, (notice_id, person_id, writer_id)).size() < 10)
}

// They're a member who has missed this person 10 times, and did so within the last 15 minutes.
pub spec fn must_wait(
  db: State,
  user: User,
  notice_id: Text,
  person_id: Text,
  now: Moment,
) -> Bool {
  not is_leader(user)
    and id_of(db, user.id) is some(caller_id)
    and db.recipients.row((notice_id, person_id)) is some(part)
    and part.misses.count(miss => miss.caller_id == caller_id) >= 10
    and any miss in part.misses { miss.caller_id == caller_id and miss.at + 15m > now }
}

// The number has been edited since this caller was last given the call.
pub spec fn is_renumbered(db: State, notice_id: Text, caller_id: Text, person_id: Text) -> Bool {
  db.asked.row((notice_id, caller_id, person_id)) is some(asking)
    and asking.number_version != (db.people.row(person_id)?.number_version else 0)
}

// Since `before`, only these people's parts have changed, and only in this notice.
pub spec fn changes_only_parts(before: State, db: State, notice_id: Text, ids: [Text]) -> Bool {
  every key: (Text, Text) {
    (key.0 == notice_id and ids.has(key.1)) or db.recipients.row(key) == before.recipients.row(key)
  }
}

// Each of these people's parts is as if they alone had been reached, and no other has changed.
pub spec fn are_phoned(
  before: State,
  db: State,
  notice_id: Text,
  ids: [Text],
  call: Phoning,
) -> Bool {
  every key: (Text, Text) {
    was = before.recipients.row(key)
    db.recipients.row(key)
      == if key.0 == notice_id and ids.has(key.1) { once_phoned(was, call) } else { was }
  }
}

spec fn once_phoned(row: Recipient?, call: Phoning) -> Recipient? {
  part = try row
  if part.acknowledged_at is none and part.phoned is none {
    Recipient { ..part, phoned: call }
  } else {
    part
  }
}

// They wrote it themselves, or the record still says that they had heard when a caller took it.
pub spec fn is_their_word(db: State, notice_id: Text, person_id: Text, reply: Reply) -> Bool {
  reply.taken_by is none
    or (db.recipients.row((notice_id, person_id)) is some(part)
      and ((part.acknowledged_at is some(time) and time <= reply.at)
        or (part.phoned is some(call) and call.at <= reply.at)))
}

// This is the only reply that has been saved since `before`.
pub spec fn adds_reply(
  before: State,
  db: State,
  notice_id: Text,
  person_id: Text,
  reply: Reply,
) -> Bool {
  any id: Text {
    key = (notice_id, person_id, id)
    before.replies.row(key) is none
      and db.replies.differs_only_at(before.replies, key)
      and db.replies.row(key) is some(stored)
      and stored.read(private_rows.read_as(person_id)) == reply
  }
}
