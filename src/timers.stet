// The changes that happen at a set time. As with any other, `mend` then shares out the calls.
import server/backend { Tx }
import server/jobs
import ./state { database, State }

pub fn start(edit router: backend.Router) {
  router.background(() => jobs.when_due(database, db => db.rests.times(it => it.ends), end_rest))
}

fn end_rest(edit db: State, edit _tx: Tx, key: (Text, Text)) { db.rests.remove(key) }
