// Shares out the calls. Mutations only record what has happened, such as that someone has heard or
// has offered to help. `mend` then runs as part of every change, and puts the callers' lists right.
import server/members { Members }
import ../share/limits { quiet_limit }
import ./call_queue
import ./callers
import ./mending_spec {
  all_calls_are_sound, calls_held, is_fair_choice, is_seen_to, is_sound, nobody_is_left_waiting,
  nobody_is_overloaded, only_calls_are_noted, has_calls, new_calls_are_right, callers_are_timed,
  new_calls_went_to_the_least_busy, new_calls_went_to_those_there,
}
import ./state { Asking, Call, State }

pub fn mend(edit db: State, accounts: Members, now: Moment) {
  claim all_calls_are_sound(db)
  claim nobody_is_overloaded(old db, db)
  claim nobody_is_left_waiting(db, now)
  claim only_calls_are_noted(old db, db)
  claim new_calls_are_right(old db, db, now)
  claim new_calls_went_to_those_there(old db, db, now)
  claim callers_are_timed(old db, db, now)

  // A call never moves while its caller may be dialling it.
  claim every person_id: Text {
    if (old db).calls.row(person_id) is some(call) and is_sound(old db, person_id, call) {
      db.calls.row(person_id) == call
    }
  }

  take_back_calls(edit db)
  give_out_calls(edit db, accounts, now)
  time_callers(edit db, now)
}

// Takes people off a list once they no longer need the call, or their caller has stopped or has
// just tried them.
fn take_back_calls(edit db: State) {
  claim every person_id: Text {
    was = (old db).calls.row(person_id)
    db.calls.row(person_id)
      == if was is some(call) and is_sound(old db, person_id, call) { was } else { none }
  }

  for (person_id, call) in db.calls.all().to_list() {
    is_wanted = call_queue.needs_call(db, call.notice_id, person_id)
      and callers.may_call(db, call.notice_id, call.caller_id, person_id)
    if not is_wanted { db.calls.remove(person_id) }
  }
}

fn give_out_calls(edit db: State, accounts: Members, now: Moment) {
  proved require all_calls_are_sound(db)
  claim all_calls_are_sound(db)
    and nobody_is_overloaded(old db, db)
    and nobody_is_left_waiting(db, now)
  claim only_calls_are_noted(old db, db) and new_calls_are_right(old db, db, now)
  claim new_calls_went_to_the_least_busy(old db, db, now)
  claim new_calls_went_to_those_there(old db, db, now)
  claim every person_id: Text {
    if (old db).calls.row(person_id) is some(call) { db.calls.row(person_id) == call }
  }

  waiting = call_queue.in_order(db, accounts)
  for done, (notice_id, person_id) in waiting {
    invariant all_calls_are_sound(db) and nobody_is_overloaded(old db, db)
    invariant only_calls_are_noted(old db, db) and new_calls_are_right(old db, db, now)
    invariant new_calls_went_to_the_least_busy(old db, db, now)
    invariant new_calls_went_to_those_there(old db, db, now)
    invariant every id: Text { calls_held(old db, id) <= calls_held(db, id) }
    invariant every i in 0..done { is_seen_to(db, waiting[i].0, waiting[i].1, now) }

    if db.calls.has(person_id) { continue }
    caller_id = callers.choose(db, notice_id, person_id, now) else continue
    prove has_calls(db, caller_id) or (db.ready_until.row(caller_id) is some(until) and until > now)
    prove if has_calls(db, caller_id) {
      has_calls(old db, caller_id) or (db.ready_until.row(caller_id) is some(until) and until > now)
    }

    give(edit db, person_id, Call { notice_id, caller_id }, now)
  }
}

// Every call is given out here, so these two requirements are proved of them all.
fn give(edit db: State, person_id: Text, call: Call, now: Moment) {
  proved require db.calls.row(person_id) is none
  proved require is_fair_choice(db, call.notice_id, call.caller_id, person_id, now)
  claim db.calls.row(person_id) == call and db.calls.differs_only_at((old db).calls, person_id)
  claim db.asked.row((call.notice_id, call.caller_id, person_id))
      == Asking { at: now, number_version: db.number_version(person_id) }
    and db.asked.differs_only_at((old db).asked, (call.notice_id, call.caller_id, person_id))
  claim identical(db, State { ..old db, calls: db.calls, asked: db.asked })
  claim every id: Text {
    calls_held(db, id) == calls_held(old db, id) + if id == call.caller_id { 1 } else { 0 }
  }

  db.calls.put(person_id, call)
  asking = Asking { at: now, number_version: db.number_version(person_id) }
  db.asked.put((call.notice_id, call.caller_id, person_id), asking)
}

// A caller's time runs only while they have someone to call.
fn time_callers(edit db: State, now: Moment) {
  claim callers_are_timed(old db, db, now)

  caller_ids = db.calls.all().values().map(call => call.caller_id)
  prove every id: Text { caller_ids.has(id) == has_calls(db, id) }

  timed_ids = db.record_by.all().keys()
  for done, timed_id in timed_ids {
    invariant every id: Text {
      is_ended = timed_ids[..done].has(id) and not caller_ids.has(id)
      db.record_by.row(id) == if is_ended { none } else { (old db).record_by.row(id) }
    }

    if not caller_ids.has(timed_id) { db.record_by.remove(timed_id) }
  }

  for done, caller_id in caller_ids {
    invariant every id: Text {
      kept = if caller_ids.has(id) { (old db).record_by.row(id) } else { none }
      db.record_by.row(id)
        == if kept is none and caller_ids[..done].has(id) { some(now + 20m) } else { kept }
    }

    if not db.record_by.has(caller_id) { db.record_by.put(caller_id, now + quiet_limit) }
  }
}
