// What a leader does to a notice.
import calls
import server/backend { Staff, Tx }
import ./access
import ./state { Headline, Message, Notice, Recipient, State }

pub data Posting {
  headline: Headline,
  message: Message,
  needed_by: Moment? = none,
  can_call: Bool = false,
}

// `everyone` is whoever is in the club when the notice is posted.
pub type Audience = everyone | chosen(List<Text>)

// Returns the new notice's id. Its author counts as having acknowledged it.
export mutation post(
  _: Staff,
  edit db: State,
  edit tx: Tx,
  audience: Audience,
  posting: Posting,
) -> Text {
  author = access.acting(db, tx)
  Posting { headline, message, needed_by, can_call } = posting
  if needed_by is some(deadline) and deadline <= tx.now {
    fail calls.invalid("That time has already passed.", field: "needed_by")
  }

  others = members_in(db, audience).filter(id => id != author.id)
  if others.is_empty() {
    fail calls.invalid("There's nobody but you to tell. Add some people first.")
  }

  id = tx.new_id()
  db.notices.insert(id, Notice {
    headline,
    message,
    needed_by,
    author_id: author.id,
    posted_at: tx.now,
  })

  db.recipients.insert((id, author.id), Recipient {
    acknowledged_at: tx.now,
    help: if can_call { :offered } else { :not_offered },
  })

  add_recipients(edit db, id, others)
  id
}

fn members_in(db: State, audience: Audience) -> List<Text> {
  :chosen(ids) =
    audience else return db.people.all().keys().filter(id => db.people.get(id)?.has_left == false)

  for id in ids {
    person = db.people.get(id) else fail calls.invalid("Someone you chose isn't on the roll.")
    if person.has_left { fail calls.invalid("{person.name} has left the club.") }
  }

  ids
}

fn add_recipients(edit db: State, notice_id: Str, person_ids: [Text]) {
  for person_id in person_ids {
    if db.recipients.has((notice_id, person_id)) { continue }
    db.recipients.insert((notice_id, person_id), Recipient {})
  }
}
