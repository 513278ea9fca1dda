// Who may see and do what. Queries and mutations ask these functions, and don't test the user
// themselves.
import calls
import server/backend { Staff, Tx, User }
import server/members { Members }
import server/private_rows { Private }
import ../share/limits { max_quick_misses, max_replies, redial_wait }
import ../share/phone { Phone }
import ./recording_spec { id_of, is_their_word, number_of, was_shown_number }
import ./roles { Role }
import ./state { Notice, Person, Recipient, Reply, State }

// Whoever is asking, by their id on the roll. Only this module can make one.
pub check Viewer { pub readonly id: Text, pub readonly is_leader: Bool }

pub fn viewer(db: State, user: User) -> Viewer { on_roll(db, user.id, user.role) }
pub fn leader(db: State, staff: Staff) -> Viewer { on_roll(db, staff.id, staff.role) }

// Whoever a change is being made for, as the rules will see them.
pub fn acting(db: State, tx: Tx) -> Viewer { on_roll(db, tx.user_id, tx.role) }

fn on_roll(db: State, account_id: Str, rank: Int) -> Viewer {
  claim succeeds == (id_of(db, account_id) is not none)
  claim if succeeds {
    id_of(db, account_id) == result.id
      and db.people.row(result.id)?.account_id == some(account_id)
      and result.is_leader == (rank >= Role.leader.rank())
  }

  (id, _) = db.people.find(it => it.account, account_id)
    else fail calls.forbidden("You aren't on the club's roll.")

  Viewer { id, is_leader: rank >= Role.leader.rank() }
}

// For mail, whose reader isn't signed in.
pub fn is_leader(db: State, accounts: Members, person_id: Str) -> Bool {
  account_id = db.people.get(person_id)?.account_id else return false
  db.is_in_club(person_id)
    and accounts.get(account_id) is some(account)
    and account.role >= Role.leader.rank()
}

// ## People

// A member may change their own details, and a leader anyone's.
pub fn person_to_change(db: State, viewer: Viewer, id: Str) -> Person {
  if not viewer.is_leader and id != viewer.id { fail calls.not_found() }
  db.people.get(id) else fail calls.not_found("That person isn't on the roll.")
}

// Returns none if they have no number, or if the viewer may not see it.
pub fn phone(db: State, viewer: Viewer, person_id: Str) -> Phone? {
  spec may_see = viewer.is_leader
    or viewer.id == person_id
    or (db.calls.row(person_id) is some(call) and call.caller_id == viewer.id)
  claim result == if may_see { number_of(db, person_id) } else { none }

  is_their_caller = db.calls.get(person_id)?.caller_id == viewer.id
  if not (viewer.is_leader or viewer.id == person_id or is_their_caller) { return none }
  stored = try db.phones.get(person_id)
  copy try stored.read(private_rows.read_as(person_id))
}

// ## Notices

pub fn may_read(db: State, viewer: Viewer, notice_id: Str) -> Bool {
  viewer.is_leader or db.recipients.has((notice_id, viewer.id))
}

pub fn notice(db: State, viewer: Viewer, id: Str) -> Notice {
  if db.notices.get(id) is some(found) and may_read(db, viewer, id) { return found }
  fail calls.not_found("There's no such notice.")
}

// For anything that would change a notice, or someone's part in it.
pub fn open_notice(db: State, viewer: Viewer, id: Str) -> Notice {
  found = notice(db, viewer, id)
  if found.closed_at is none { return found }
  if db.notices.count_by(it => it.updates, id) > 0 {
    fail calls.invalid("That news has changed. Please read the update on the board.")
  }

  fail calls.invalid("A leader has closed that notice.")
}

// Returns none if the viewer may not read it.
pub fn reply(db: State, viewer: Viewer, notice_id: Str, stored: Private<Reply>) -> Reply? {
  claim (result is not none)
    == (viewer.is_leader
      or (stored.owner == viewer.id
        and stored.read(private_rows.read_as(viewer.id)) is some(saved)
        and is_their_word(db, notice_id, viewer.id, saved)))

  reader = private_rows.read_as(if viewer.is_leader { stored.owner } else { viewer.id })
  found = try stored.read(reader)
  if not viewer.is_leader and is_in_doubt(db, notice_id, viewer.id, found) { return none }
  copy found
}

// A caller can only take a reply from someone who has heard. If the record no longer says that they
// had, the call was undone, and the words may be someone else's.
pub fn is_in_doubt(db: State, notice_id: Str, person_id: Str, found: Reply) -> Bool {
  claim result == not is_their_word(db, notice_id, person_id, found)

  part = db.recipients.get((notice_id, person_id))
  heard_before = part?.acknowledged_at is some(time) and time <= found.at
  phoned_before = part?.phoned is some(call) and call.at <= found.at
  found.taken_by is not none and not heard_before and not phoned_before
}

pub fn check_may_reply(db: State, viewer: Viewer, notice_id: Str, person_id: Str) {
  written = db.replies.count_by(it => it.writer, (notice_id, person_id, viewer.id))
  if not viewer.is_leader and written >= max_replies {
    fail calls.invalid(
      "That's the limit of {max_replies} replies. Please ring a leader.",
      field: "reply",
    )
  }
}

// ## Calls

// A caller may still record a call that has since been handed on, as when the person rings back.
pub fn person_to_phone(db: State, viewer: Viewer, notice_id: Str, person_id: Str) -> Recipient {
  _ = open_notice(db, viewer, notice_id)
  if db.recipients.get((notice_id, viewer.id))?.acknowledged_at is none {
    fail calls.forbidden("Acknowledge the news yourself before you pass it on.")
  }

  if not viewer.is_leader and not db.asked.has((notice_id, viewer.id, person_id)) {
    fail calls.forbidden("That person isn't on your list.")
  }

  recipient(db, viewer, notice_id, person_id)
}

pub fn may_miss_again(viewer: Viewer, person: Recipient, now: Moment) -> Bool {
  viewer.is_leader
    or person.misses.count(miss => miss.caller_id == viewer.id) < max_quick_misses
    or not person.misses.any(miss => miss.caller_id == viewer.id and now < miss.at + redial_wait)
}

// Someone's part in an open notice. It's for a mutation to change, and not for showing.
pub fn recipient(db: State, viewer: Viewer, notice_id: Str, person_id: Str) -> Recipient {
  _ = open_notice(db, viewer, notice_id)
  db.recipients.get((notice_id, person_id)) else fail not_on_notice()
}

pub fn not_on_notice() -> calls.CallError { calls.not_found("They weren't sent this notice.") }

// ## Undoing a call

// Whether the viewer may take back the record that someone was reached, and if not, why not.
pub type UndoVerdict =
  | allowed
  | never_their_call
  | not_their_record  // They were given the call, but aren't on record as having got through.
  | not_on_notice
  | acknowledged
  | unreached

// A leader may undo any call, and a member their own, unless the person has since acknowledged. A
// member learns nothing here about someone whom they didn't reach.
pub fn undo_verdict(db: State, viewer: Viewer, notice_id: Str, person_id: Str) -> UndoVerdict {
  found = db.recipients.get((notice_id, person_id))
  if not viewer.is_leader and found?.phoned?.caller_id != viewer.id {
    was_given = db.asked.has((notice_id, viewer.id, person_id))
    return if was_given { :not_their_record } else { :never_their_call }
  }

  part = found else return :not_on_notice
  if part.acknowledged_at is not none { return :acknowledged }
  if part.phoned is none { :unreached } else { :allowed }
}

// ## Households

// The people on a notice whose numbers may be compared for the viewer. Whoever knows one of two
// numbers learns the other on being told that they're the same, so a member has to know both.
pub fn with_known_numbers(db: State, viewer: Viewer, notice_id: Str) -> List<Text> {
  claim every id: Text {
    result.has(id)
      == if viewer.is_leader {
        db.recipients.row((notice_id, id)) is not none
      } else {
        was_shown_number(db, notice_id, viewer.id, id)
      }
  }

  if viewer.is_leader {
    return db.recipients.all().under(notice_id).keys().map(key => key.1)
  }

  given_ids = db.asked.all().under((notice_id, viewer.id)).keys().map(key => key.2)
  given_ids.filter(id => {
    asking = db.asked.get((notice_id, viewer.id, id)) else return false
    db.calls.get(id)?.caller_id == viewer.id or asking.number_version == db.number_version(id)
  })
}
