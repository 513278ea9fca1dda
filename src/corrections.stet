// For when the ordinary round of calls isn't right for someone.
import calls
import server/backend { Staff, Tx, User }
import ./access { Viewer }
import ./mending_spec { is_open }
import ./phoning
import ./recording_spec { changes_one_part, changes_only_parts, is_unreached, may_undo }
import ./roll
import ./state { Hold, Recipient, State }

// A leader stops the calls to someone who can't be phoned, such as one who is already in the hills.
// They still count as unreached. Resuming also undoes a report of a wrong number.
export mutation set_paused(
  staff: Staff,
  edit db: State,
  notice_id: Text,
  person_id: Text,
  is_paused: Bool,
) {
  claim changes_one_part(old db, db, notice_id, person_id)
  claim if succeeds {
    db.recipients.row((notice_id, person_id))?.hold
      == if is_paused { some(Hold.paused) } else { none }
  }

  var recipient = access.recipient(db, access.leader(db, staff), notice_id, person_id)
  recipient.hold = if is_paused { some(:paused) } else { none }
  db.recipients.put((notice_id, person_id), recipient)
}

// Takes back a record that someone was reached, so that they're phoned after all. `other_ids` were
// recorded from the same call. Whoever can't be taken back is passed over, unless that's everyone.
export mutation not_reached(
  user: User,
  edit db: State,
  edit tx: Tx,
  notice_id: Text,
  person_id: Text,
  other_ids: List<Text> = [],
) {
  spec named = [person_id] + other_ids
  claim changes_only_parts(old db, db, notice_id, named)
  claim if succeeds and other_ids.is_empty() { is_unreached(db, notice_id, person_id) }
  claim if succeeds {
    every id in named {
      is_unreached(db, notice_id, id)
        == (is_unreached(old db, notice_id, id) or may_undo(old db, user, notice_id, id))
    }
  }

  claim phoning.only_misses_are_recalled(old db, db, named)

  ids = to_take_back(db, user, notice_id, person_id, other_ids)
  clear_calls(edit db, notice_id, ids)
  recall_all_misses(edit db, ids, tx.now)
}

// This is only empty if a leader names someone who is unreached already.
fn to_take_back(
  db: State,
  user: User,
  notice_id: Text,
  person_id: Text,
  other_ids: [Text],
) -> List<Text> {
  claim if succeeds {
    is_open(db, notice_id)
      and (not result.is_empty() or is_unreached(db, notice_id, person_id))
      and every id: Text {
        result.has(id)
          == ((id == person_id or other_ids.has(id)) and may_undo(db, user, notice_id, id))
      }
  }

  viewer = access.viewer(db, user)
  _ = access.open_notice(db, viewer, notice_id)
  for id in other_ids { access.check_had_call(db, viewer, notice_id, id) }
  ids = ([copy person_id] + other_ids).filter(id => can_undo(db, viewer, notice_id, id))
  if ids.is_empty()
      and access.call_to_take_back(db, viewer, notice_id, person_id).acknowledged_at is not none {
    fail calls.invalid(
      "{roll.name_of(db, person_id)} has acknowledged it on the page, so they have heard."
    )
  }

  ids
}

fn can_undo(db: State, viewer: Viewer, notice_id: Str, person_id: Str) -> Bool {
  part = db.recipients.get((notice_id, person_id)) else return false
  part.phoned is not none
    and part.acknowledged_at is none
    and access.may_take_back(db, viewer, notice_id, person_id)
}

fn clear_calls(edit db: State, notice_id: Text, ids: [Text]) {
  claim are_cleared(old db, db, notice_id, ids)

  for done, id in ids {
    invariant are_cleared(old db, db, notice_id, ids[..done])

    recipient = db.recipients.get((notice_id, id)) else panic("they were phoned")
    db.recipients.put((notice_id, id), Recipient { ..recipient, phoned: none })
  }
}

spec fn are_cleared(before: State, db: State, notice_id: Text, ids: [Text]) -> Bool {
  every key: (Text, Text) {
    was = before.recipients.row(key)
    db.recipients.row(key)
      == if key.0 == notice_id and ids.has(key.1) and was is some(part) {
        some(Recipient { ..part, phoned: none })
      } else {
        was
      }
  }
}

fn recall_all_misses(edit db: State, ids: [Text], now: Moment) {
  claim phoning.only_misses_are_recalled(old db, db, ids)

  for id in ids {
    invariant phoning.only_misses_are_recalled(old db, db, ids)

    phoning.recall_misses(edit db, id, now)
  }
}
