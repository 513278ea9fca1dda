// For when the ordinary round of calls isn't right for someone.
import calls
import server/backend { Staff, Tx, User }
import ./access
import ./phoning
import ./recording_spec { changes_one_part, is_unreached }
import ./roll
import ./state { Hold, State }

// A leader stops the calls to someone who can't be phoned, such as one who is already in the hills.
// They still count as unreached. Resuming also undoes a report of a wrong number.
export mutation set_paused(
  staff: Staff,
  edit db: State,
  notice_id: Text,
  person_id: Text,
  is_paused: Bool,
) {
  claim changes_one_part(old db, db, notice_id, person_id)
  claim if succeeds {
    db.recipients.row((notice_id, person_id))?.hold
      == if is_paused { some(Hold.paused) } else { none }
  }

  var recipient = access.recipient(db, access.leader(db, staff), notice_id, person_id)
  recipient.hold = if is_paused { some(:paused) } else { none }
  db.recipients.put((notice_id, person_id), recipient)
}

// Takes back a record that someone was reached, so that they're phoned after all.
export mutation not_reached(
  user: User,
  edit db: State,
  edit tx: Tx,
  notice_id: Text,
  person_id: Text,
) {
  claim changes_one_part(old db, db, notice_id, person_id)
  claim if succeeds { is_unreached(db, notice_id, person_id) }
  claim phoning.only_misses_are_recalled(old db, db, person_id)

  var recipient = access.call_to_take_back(db, access.viewer(db, user), notice_id, person_id)
  if recipient.acknowledged_at is not none {
    fail calls.invalid(
      "{roll.name_of(db, person_id)} has acknowledged it on the page, so they have heard."
    )
  }

  if recipient.phoned is none { return }
  recipient.phoned = none
  db.recipients.put((notice_id, person_id), recipient)
  phoning.recall_misses(edit db, person_id, tx.now)
}
