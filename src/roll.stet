// The roll has everyone in the club, whether or not they have an account. These are the changes to
// it that several mutations share.
import calls { Edit }
import unicode
import server/backend { Tx }
import server/private_rows { Private }
import ../share/phone { Phone }
import ./access { Viewer }
import ./mending_spec { is_open }
import ./misses
import ./state { Name, Person, Recipient, State }

pub data Details { name: Name, phone: Phone? }

// Someone as a screen refers to them.
pub data NamedPerson { key id: Text, name: Text }

pub fn name_of(db: State, person_id: Str) -> Text {
  db.people.get(person_id)?.name else panic("nobody is removed from the roll")
}

pub fn with_name(db: State, person_id: Str) -> NamedPerson {
  NamedPerson { id: person_id, name: name_of(db, person_id) }
}

pub fn details_of(db: State, viewer: Viewer, person_id: Str, person: Person) -> Details {
  Details { name: person.name, phone: access.phone(db, viewer, person_id) }
}

// Returns the new person's id.
pub fn add(edit db: State, edit tx: Tx, name: Name, phone: Phone) -> Text {
  check_is_new(db, name)
  id = tx.new_id()
  db.people.insert(id, Person { name })
  db.phones.put(id, Private(id, phone))
  id
}

// Someone who was entered twice would be phoned twice, so namesakes have to be told apart.
fn check_is_new(db: State, name: Str) {
  if has_name(db, name) {
    fail calls.invalid("{name} is already on the roll.", field: "name")
  }
}

fn has_name(db: State, name: Str) -> Bool {
  wanted = unicode.name_key(name)
  db.people.all().values().any(person => unicode.name_key(person.name) == wanted)
}

// What a new admin is called until they enter their own name.
pub fn name_for_admin(db: State) -> Name {
  var name: Text = "Admin", number = 1
  while has_name(db, name) {
    number += 1
    name = "Admin {number}"
  }

  Name.of(name) else panic("that's a short name")
}

pub fn update(edit db: State, viewer: Viewer, id: Str, change: Edit<Details>) -> Details {
  claim every key: (Text, Text) {
    if (old db).recipients.row(key)?.hold == :paused { db.recipients.row(key)?.hold == :paused }
  }

  person = access.person_to_change(db, viewer, id)
  saved = details_of(db, viewer, id, person)
  details = change.over(saved)
  if unicode.name_key(details.name) != unicode.name_key(person.name) {
    check_is_new(db, details.name)
  }

  old_number = db.phones.get(id)
  match details.phone {
    some(phone) => db.phones.put(id, Private(id, phone))
    none => db.phones.remove(id)
  }

  is_new_number = db.phones.get(id) != old_number
  number_version = person.number_version + if is_new_number { 1 } else { 0 }
  db.people.put(id, Person { ..person, name: details.name, number_version })
  if is_new_number { try_new_number(edit db, id) }
  details
}

// What callers found on the old number says nothing about the new one.
fn try_new_number(edit db: State, person_id: Str) {
  claim every key: (Text, Text) {
    was = (old db).recipients.row(key)
    db.recipients.row(key)
      == if key.1 == person_id and is_open(db, key.0) { without_wrong_number(was) } else { was }
  }

  misses.forget(edit db, [person_id])
  notice_ids = db.open_notice_ids()
  for done, notice_id in notice_ids {
    invariant every key: (Text, Text) {
      was = (old db).recipients.row(key)
      db.recipients.row(key)
        == if key.1 == person_id and notice_ids[..done].has(key.0) {
          without_wrong_number(was)
        } else {
          was
        }
    }

    recipient = db.recipients.get((notice_id, person_id)) else continue
    if recipient.hold == :wrong_number {
      db.recipients.put((notice_id, person_id), Recipient { ..recipient, hold: none })
    }
  }
}

// A leader's pause stays.
spec fn without_wrong_number(row: Recipient?) -> Recipient? {
  if row is some(part) and part.hold == :wrong_number {
    Recipient { ..part, hold: none }
  } else {
    row
  }
}
