// The changes that happen at a set time. As with any other, `mend` then shares out the calls.
import server/backend { Tx }
import server/jobs
import server/rules
import ./misses
import ./offers
import ./state { database, State }
import ./watching

// Gives every caller a fresh 20 minutes, and returns whether that was saved. If it wasn't, as on a
// full disk, the server can still show people their lists.
pub fn try_to_save_start() -> Bool {
  claim if result { save_start returned _ }

  save_start() catch e {
    Log.line("couldn't restart the callers' times yet: {e}")
    return false
  }

  true
}

fn save_start() {
  database.change(rules.no_caller(), (db, tx) => {
    tx.allow_when_full()
    db.note_start()
  })
}

pub fn add_to(edit router: backend.Router, is_start_saved: Bool) {
  router.background(() => jobs.when_due(database, db => db.rests.times(it => it.ends), end_rest))
  router.background(
    () => jobs.when_due(database, db => db.ready_until.times(it => it.ends), end_check_in)
  )
  router.background(
    () => jobs.when_due(database, db => db.watches.times(it => it.reports), watching.report_spell)
  )
  router.background(
    () => jobs.when_due(
      database,
      db => db.watches.times(it => it.deadlines),
      watching.report_deadline,
    )
  )
  router.background(() => watch_callers(is_start_saved))
}

// Until the start is saved, the callers' times still count the outage. If this fails, it's run
// again.
fn watch_callers(is_start_saved: Bool) {
  claim before jobs.when_due { is_start_saved or save_start returned _ }

  if not is_start_saved { save_start() }
  jobs.when_due(database, db => db.record_by.times(it => it.due), hand_on)
}

fn end_rest(edit db: State, edit tx: Tx, key: (Text, Text)) {
  check_is_due(db.rests.get(key), tx.now)
  misses.end_rest(edit db, key)
}

// Who is standing by goes by the clock. This change is what makes the open pages look again.
fn end_check_in(edit db: State, edit tx: Tx, person_id: Str) {
  check_is_due(db.ready_until.get(person_id), tx.now)
  db.ready_until.remove(person_id)
}

fn hand_on(edit db: State, edit tx: Tx, caller_id: Str) {
  check_is_due(db.record_by.get(caller_id), tx.now)
  offers.stand_down(edit db, caller_id, :went_quiet)
}

// The rules only let a timer act once its time has come, and a proof doesn't know that `when_due`
// waits for that.
fn check_is_due(time: Moment?, now: Moment) {
  if not (time is some(due) and due <= now) { panic("a timer only runs once it's due") }
}
