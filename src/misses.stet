// Keeps `last_missed` and `rests`, by which callers.stet steers a call away from whoever has just
// tried it. Every change to those two tables is made here. The missed calls themselves stay on each
// notice's record, whether or not they still count.
import ../share/limits { redial_wait }
import ./state { Miss, State }

// Its caller becomes the last to have missed this person, and isn't given them again for a while.
pub fn note(edit db: State, person_id: Str, miss: Miss, now: Moment) {
  db.last_missed.put(person_id, miss.caller_id)
  until = miss.at + redial_wait
  if until > now { db.rests.put((person_id, miss.caller_id), until) }
}

// A timer calls this once that while is over. `key` is the person and the caller.
pub fn end_rest(edit db: State, key: (Text, Text)) { db.rests.remove(key) }

// Once someone has been in touch, or has a new number, no caller has to wait to try them again.
pub fn forget(edit db: State, person_ids: [Text]) {
  claim are_forgotten(old db, db, person_ids)

  for done, id in person_ids {
    invariant are_forgotten(old db, db, person_ids[..done])

    db.last_missed.remove(id)
    _ = db.rests.remove_range(:under(id))
  }
}

spec fn are_forgotten(before: State, db: State, ids: [Text]) -> Bool {
  (every id: Text {
    db.last_missed.row(id) == if ids.has(id) { none } else { before.last_missed.row(id) }
  })
    and (every key: (Text, Text) {
      db.rests.row(key) == if ids.has(key.0) { none } else { before.rests.row(key) }
    })
}

// A call that was recorded by mistake made `forget` run for nothing. This brings back the misses
// since each person last really heard some news, and since their number last changed.
pub fn recall(edit db: State, person_ids: [Text], now: Moment) {
  claim are_only_recalled(old db, db, person_ids)

  for id in person_ids {
    invariant are_only_recalled(old db, db, person_ids)

    recall_one(edit db, id, now)
  }
}

fn recall_one(edit db: State, person_id: Str, now: Moment) {
  claim are_only_recalled(old db, db, [person_id])

  parts = db.notices.all().keys().filter_map(id => db.recipients.get((id, person_id)))
  times_heard = parts.filter_map(it => it.acknowledged_at) + parts.filter_map(it => it.phoned?.at)
  for miss in parts.flat_map(it => it.misses).sorted_by(miss => miss.at) {
    invariant are_only_recalled(old db, db, [person_id])

    prove any id: Text {
      db.notices.row(id) is not none
        and db.recipients.row((id, person_id)) is some(part)
        and part.misses.has(miss)
    }

    if miss.number_version != db.number_version(person_id) { continue }
    if times_heard.any(time => time > miss.at) { continue }
    prove db.has_miss(person_id, it => it == miss)
    note(edit db, person_id, miss, now)
  }
}

pub spec fn are_only_recalled(before: State, db: State, person_ids: [Text]) -> Bool {
  (every id: Text {
    row = db.last_missed.row(id)
    row == before.last_missed.row(id)
      or (person_ids.has(id) and db.has_miss(id, miss => row == miss.caller_id))
  })
    and (every key: (Text, Text) {
      row = db.rests.row(key)
      row == before.rests.row(key)
        or (person_ids.has(key.0)
          and db.has_miss(key.0, miss => miss.caller_id == key.1 and row == miss.at + 15m))
    })
}
