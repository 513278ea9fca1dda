// What a leader does to a notice.
import calls
import server/backend { Staff, Tx }
import ./access
import ./mending_spec { is_open }
import ./news_mail
import ./readiness
import ./recording_spec { is_unreached }
import ./roll
import ./state { Headline, Message, Notice, Recipient, State }

pub data Posting {
  headline: Headline,
  message: Message,
  needed_by: Moment? = none,
  can_call: Bool = false,
}

// `everyone` is whoever is in the club when the notice is posted.
pub type Audience = everyone | chosen(List<Text>)

// Returns the new notice's id.
export mutation post(
  _: Staff,
  edit db: State,
  edit tx: Tx,
  audience: Audience,
  posting: Posting,
) -> Text {
  person_ids = members_in(db, audience)
  publish(edit db, edit tx, person_ids, posting)
}

// People have acknowledged a notice's words, so those are never edited. An update closes the notice
// instead, which stops its calls, and everyone on it has to hear afresh.
export mutation post_update(
  staff: Staff,
  edit db: State,
  edit tx: Tx,
  id: Text,
  posting: Posting,
) -> Text {
  earlier = access.open_notice(db, access.leader(db, staff), id)
  db.notices.put(id, Notice { ..earlier, closed_at: tx.now })
  var person_ids = db.recipients.all().under(id).keys().map(key => key.1)
  person_ids.retain(person_id => db.is_in_club(person_id))
  publish(edit db, edit tx, person_ids, posting, updates: id)
}

export mutation add_people(
  staff: Staff,
  edit db: State,
  edit tx: Tx,
  id: Text,
  person_ids: List<Text>,
) {
  _ = access.open_notice(db, access.leader(db, staff), id)
  if person_ids.is_empty() { fail calls.invalid("Choose who to add.") }
  chosen = members_in(db, :chosen(person_ids))
  add_recipients(edit db, edit tx, id, chosen)
}

// `unreached_ids` is who the leader knew hadn't heard. A closing is final, so if there's now anyone
// else, they're asked to look again. It's no reason to stop them that more people have heard.
export mutation close(
  staff: Staff,
  edit db: State,
  edit tx: Tx,
  id: Text,
  unreached_ids: List<Text>,
) {
  claim if succeeds {
    not is_open(db, id) and every person_id: Text {
      if is_unreached(db, id, person_id) { unreached_ids.has(person_id) }
    }
  }

  notice = access.open_notice(db, access.leader(db, staff), id)
  for ((_, person_id), recipient) in db.recipients.all().under(id).to_list() {
    if recipient.has_heard() or unreached_ids.has(person_id) { continue }
    fail calls.invalid(
      "The list has changed: {roll.name_of(db, person_id)} hasn't heard. Please look again."
    )
  }

  db.notices.put(id, Notice { ..notice, closed_at: tx.now })
}

// The author counts as having acknowledged their own notice.
fn publish(
  edit db: State,
  edit tx: Tx,
  person_ids: [Text],
  posting: Posting,
  updates: Text? = none,
) -> Text {
  author = access.acting(db, tx)
  Posting { headline, message, needed_by, can_call } = posting
  if needed_by is some(deadline) and deadline <= tx.now {
    fail calls.invalid("That time has already passed.", field: "needed_by")
  }

  others = person_ids.filter(id => id != author.id)
  if others.is_empty() {
    fail calls.invalid("There's nobody but you to tell. Add some people first.")
  }

  id = tx.new_id()
  db.notices.insert(id, Notice {
    headline,
    message,
    needed_by,
    author_id: author.id,
    posted_at: tx.now,
    updates,
  })

  db.recipients.insert((id, author.id), Recipient {
    acknowledged_at: tx.now,
    help: if can_call { :offered } else { :not_offered },
  })

  if can_call { readiness.check_in(edit db, author.id, tx.now) }
  add_recipients(edit db, edit tx, id, others)
  id
}

fn members_in(db: State, audience: Audience) -> List<Text> {
  :chosen(ids) = audience else return db.people.all().keys().filter(id => db.is_in_club(id))

  for id in ids {
    person = db.people.get(id) else fail calls.invalid("Someone you chose isn't on the roll.")
    if person.has_left { fail calls.invalid("{person.name} has left the club.") }
  }

  ids
}

fn add_recipients(edit db: State, edit tx: Tx, notice_id: Str, person_ids: [Text]) {
  claim every key: (Text, Text) {
    was = (old db).recipients.row(key)
    is_new = was is none and key.0 == notice_id and person_ids.has(key.1)
    db.recipients.row(key) == if is_new { some(Recipient {}) } else { was }
  }

  for person_id in person_ids {
    if db.recipients.has((notice_id, person_id)) { continue }
    db.recipients.insert((notice_id, person_id), Recipient {})
    news_mail.queue(db, edit tx, notice_id, person_id)
  }
}
