// The changes that happen at a set time. As with any other, `mend` then shares out the calls.
import server/backend { Tx }
import server/jobs
import ./phoning
import ./state { database, State }

pub fn add_to(edit router: backend.Router) {
  router.background(() => jobs.when_due(database, db => db.rests.times(it => it.ends), end_rest))
  router.background(() => jobs.when_due(database, db => db.record_by.times(it => it.due), hand_on))
}

fn end_rest(edit db: State, edit _tx: Tx, key: (Text, Text)) { db.rests.remove(key) }

fn hand_on(edit db: State, edit _tx: Tx, caller_id: Str) {
  phoning.stand_down(edit db, caller_id, :went_quiet)
}
