// Follows how each open notice is going, and works out when its leader has to be told.
import server/backend { Tx }
import ../share/limits { all_heard_wait, stopped_wait }
import ./access
import ./leader_mail { Topic }
import ./mending_spec { is_open }
import ./recording_spec { is_unreached }
import ./state { Stage, State, Watch }
import ./watching_spec { all_have_heard, is_at_stage, is_kept_up }

// This runs as part of every change, once the calls have been shared out.
pub fn keep_watch(edit db: State, edit tx: Tx) {
  claim every id: Text { (db.watches.row(id) is not none) == is_open(old db, id) }
  claim every id: Text {
    if db.watches.row(id) is some(watch) { is_kept_up(old db, id, watch, tx.now) }
  }

  open_ids = db.open_notice_ids()
  var watches = List<Watch>()
  for done, id in open_ids {
    invariant watches.size == done
    invariant every i in 0..done { is_kept_up(db, open_ids[i], watches[i], tx.now) }

    watches.push(next_watch(db, edit tx, id))
  }

  for id in db.watches.all().keys() {
    if not open_ids.has(id) { db.watches.remove(id) }
  }

  for done, id in open_ids {
    invariant every other: Text {
      if db.watches.row(other) is not none { open_ids.has(other) }
    }

    invariant every i in 0..done {
      db.watches.row(open_ids[i]) is some(watch) and is_kept_up(old db, open_ids[i], watch, tx.now)
    }

    if db.watches.get(id) != watches[done] { db.watches.put(id, watches[done]) }
  }
}

fn next_watch(db: State, edit tx: Tx, notice_id: Text) -> Watch {
  claim is_kept_up(db, notice_id, result, tx.now)

  // A leader who thinks that everyone has heard is either still right, or is put right.
  claim every id: Text {
    if db.watches.row(notice_id) is some(was) and (was.told.has(id) or was.owed.has(id)) {
      if not all_have_heard(db, notice_id) and access.is_leader(db, tx.members, id) {
        leader_mail.queue(_, notice_id, id, :not_all_heard) called
      } else {
        result.told.has(id) or result.owed.has(id)
      }
    }
  }

  needed_by = db.notices.get(notice_id)?.needed_by
  var watch = db.watches.get(notice_id) else Watch { since: tx.now, overdue_at: needed_by }
  follow(edit watch, stage_of(db, notice_id), needed_by, tx.now)
  if watch.stage is not :all_heard { correct(db, edit tx, notice_id, edit watch) }
  watch
}

fn stage_of(db: State, notice_id: Text) -> Stage {
  claim is_at_stage(db, notice_id, result)

  unreached = unreached_ids(db, notice_id)
  if unreached.is_empty() { return :all_heard }
  is_stopped = unreached.any(id => is_to_be_phoned(db, notice_id, id))
    and not unreached.any(id => db.calls.has(id) and is_to_be_phoned(db, notice_id, id))
  if is_stopped { :stopped } else { :under_way }
}

pub fn unreached_ids(db: State, notice_id: Text) -> List<Text> {
  claim every id: Text { result.has(id) == is_unreached(db, notice_id, id) }

  rows = db.recipients.all().under(notice_id).to_list()
  prove every id: Text {
    is_unreached(db, notice_id, id) == rows.any(row => row.0.1 == id and not row.1.has_heard())
  }

  rows.filter(row => not row.1.has_heard()).map(row => row.0.1)
}

// Someone whose number is wrong or missing still is, since a leader has to put that right.
pub fn is_to_be_phoned(db: State, notice_id: Text, person_id: Text) -> Bool {
  db.is_in_club(person_id) and db.recipients.get((notice_id, person_id))?.hold != :paused
}

fn follow(edit watch: Watch, stage: Stage, needed_by: Moment?, now: Moment) {
  if stage != watch.stage {
    watch.stage = stage
    watch.since = now
    watch.report_at = match stage {
      :under_way => none
      :stopped => now + stopped_wait
      :all_heard => now + all_heard_wait
    }
  }

  // Someone who is only unreached after the deadline, as by an undo, didn't miss it.
  if stage is :all_heard {
    watch.overdue_at = none
  } else if needed_by is some(deadline) and now < deadline {
    watch.overdue_at = deadline
  }
}

// Someone is unreached, so no leader may be left thinking that everyone has heard.
fn correct(db: State, edit tx: Tx, notice_id: Text, edit watch: Watch) {
  claim watch.told.is_empty()
  claim identical(watch, Watch { ..old watch, told: watch.told, owed: watch.owed })
  claim every id: Text {
    if (old watch).told.has(id) or (old watch).owed.has(id) {
      if access.is_leader(db, tx.members, id) {
        leader_mail.queue(_, notice_id, id, :not_all_heard) called
      } else {
        watch.owed.has(id)
      }
    }
  }

  if not watch.told.is_empty() {
    for id in watch.told { watch.owed.add(id) }
    for id in readers(db, tx, notice_id) { watch.owed.add(id) }
    watch.told.clear()
  }

  for id in copy watch.owed {
    if not access.is_leader(db, tx.members, id) { continue }
    leader_mail.queue(edit tx, notice_id, id, :not_all_heard)
    watch.owed.swap_remove(id)
  }
}

// ## The timers' steps

pub fn report_spell(edit db: State, edit tx: Tx, notice_id: Str) {
  watch = db.watches.get(notice_id) else panic("a row that's due is there")
  db.watches.put(notice_id, Watch { ..watch, report_at: none })
  topic: Topic = if watch.stage is :stopped {
    :stopped(watch.since)
  } else {
    :all_heard(watch.since)
  }

  for reader_id in readers(db, tx, notice_id) {
    leader_mail.queue(edit tx, notice_id, reader_id, topic)
  }
}

pub fn report_deadline(edit db: State, edit tx: Tx, notice_id: Str) {
  watch = db.watches.get(notice_id) else panic("a row that's due is there")
  db.watches.put(notice_id, Watch { ..watch, overdue_at: none })
  for reader_id in readers(db, tx, notice_id) {
    leader_mail.queue(edit tx, notice_id, reader_id, :overdue)
  }
}

fn readers(db: State, tx: Tx, notice_id: Str) -> List<Text> {
  author_id = db.notices.get(notice_id)?.author_id else panic("a notice is never removed")
  if access.is_leader(db, tx.members, author_id) { return [author_id] }
  db.people.all().keys().filter(id => access.is_leader(db, tx.members, id))
}
