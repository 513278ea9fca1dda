// For when the ordinary round of calls isn't right for someone.
import calls
import server/backend { Staff, Tx, User }
import ./access { UndoVerdict }
import ./mending_spec { is_open }
import ./misses
import ./recording_spec { changes_only_parts, is_unreached, may_undo }
import ./roll
import ./state { Hold, Recipient, State }

// A leader stops the calls to someone who can't be phoned, such as one who is already in the hills.
// They still count as unreached. Resuming also undoes a report of a wrong number.
export mutation set_paused(
  staff: Staff,
  edit db: State,
  notice_id: Text,
  person_id: Text,
  is_paused: Bool,
) {
  claim changes_only_parts(old db, db, notice_id, [person_id])
  claim if succeeds {
    db.recipients.row((notice_id, person_id))?.hold
      == if is_paused { some(Hold.paused) } else { none }
  }

  var recipient = access.recipient(db, access.leader(db, staff), notice_id, person_id)
  recipient.hold = if is_paused { some(:paused) } else { none }
  db.recipients.put((notice_id, person_id), recipient)
}

// Takes back a record that someone was reached, so that they're phoned after all. `other_ids` were
// recorded from the same call. Whoever can't be taken back is passed over, unless that's everyone.
export mutation not_reached(
  user: User,
  edit db: State,
  edit tx: Tx,
  notice_id: Text,
  person_id: Text,
  other_ids: List<Text> = [],
) {
  spec named = [person_id] + other_ids
  claim changes_only_parts(old db, db, notice_id, named)
  claim if succeeds and other_ids.is_empty() { is_unreached(db, notice_id, person_id) }
  claim if succeeds {
    every id in named {
      is_unreached(db, notice_id, id)
        == (is_unreached(old db, notice_id, id) or may_undo(old db, user, notice_id, id))
    }
  }

  claim misses.are_only_recalled(old db, db, named)

  ids = people_to_undo(db, user, notice_id, person_id, other_ids)
  clear_calls(edit db, notice_id, ids)
  misses.recall(edit db, ids, tx.now)
}

// This is only empty if a leader names someone who is unreached already.
fn people_to_undo(
  db: State,
  user: User,
  notice_id: Text,
  person_id: Text,
  other_ids: [Text],
) -> List<Text> {
  claim if succeeds {
    is_open(db, notice_id)
      and (not result.is_empty() or is_unreached(db, notice_id, person_id))
      and every id: Text {
        result.has(id)
          == ((id == person_id or other_ids.has(id)) and may_undo(db, user, notice_id, id))
      }
  }

  viewer = access.viewer(db, user)
  _ = access.open_notice(db, viewer, notice_id)

  // The others may have heard some other way since the call, but can't be strangers to it.
  for id in other_ids {
    verdict = access.undo_verdict(db, viewer, notice_id, id)
    if verdict is :never_their_call | :not_on_notice { fail refusal(db, id, verdict) }
  }

  named = [copy person_id] + other_ids
  ids = named.filter(id => access.undo_verdict(db, viewer, notice_id, id) is :allowed)

  // If that leaves nobody, the answer is the one that the first person would get alone. Otherwise
  // they're passed over, whoever they are, which changes nothing and tells the user nothing.
  if ids.is_empty() {
    verdict = access.undo_verdict(db, viewer, notice_id, person_id)
    if verdict is not :unreached { fail refusal(db, person_id, verdict) }
  }

  ids
}

fn refusal(db: State, person_id: Str, verdict: UndoVerdict) -> calls.CallError {
  match verdict {
    :never_their_call | :not_their_record =>
      calls.forbidden("Only their caller or a leader can undo that.")
    :not_on_notice => access.not_on_notice()
    :acknowledged => calls.invalid(
      "{roll.name_of(db, person_id)} has acknowledged it on the page, so they have heard."
    )
    :allowed | :unreached => panic("that undo is accepted")
  }
}

fn clear_calls(edit db: State, notice_id: Text, ids: [Text]) {
  claim are_cleared(old db, db, notice_id, ids)

  for done, id in ids {
    invariant are_cleared(old db, db, notice_id, ids[..done])

    recipient = db.recipients.get((notice_id, id)) else panic("they were phoned")
    db.recipients.put((notice_id, id), Recipient { ..recipient, phoned: none })
  }
}

spec fn are_cleared(before: State, db: State, notice_id: Text, ids: [Text]) -> Bool {
  every key: (Text, Text) {
    was = before.recipients.row(key)
    db.recipients.row(key)
      == if key.0 == notice_id and ids.has(key.1) and was is some(part) {
        some(Recipient { ..part, phoned: none })
      } else {
        was
      }
  }
}
