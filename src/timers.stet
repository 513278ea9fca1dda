// The changes that happen at a set time. As with any other, `mend` then shares out the calls.
import server/backend { Tx }
import server/jobs
import ./phoning
import ./state { database, State }

pub fn add_to(edit router: backend.Router) {
  router.background(() => jobs.when_due(database, db => db.rests.times(it => it.ends), end_rest))
  router.background(() => jobs.when_due(database, db => db.record_by.times(it => it.due), hand_on))
}

fn end_rest(edit db: State, edit tx: Tx, key: (Text, Text)) {
  check_is_due(db.rests.get(key), tx.now)
  db.rests.remove(key)
}

fn hand_on(edit db: State, edit tx: Tx, caller_id: Str) {
  check_is_due(db.record_by.get(caller_id), tx.now)
  phoning.stand_down(edit db, caller_id, :went_quiet)
}

// The rules only let a timer act once its time has come, and a proof doesn't know that `when_due`
// waits for that.
fn check_is_due(time: Moment?, now: Moment) {
  if not (time is some(due) and due <= now) { panic("a timer only runs once it's due") }
}
