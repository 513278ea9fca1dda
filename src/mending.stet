// Shares out the calls. Mutations only record what has happened, such as that someone has heard or
// has offered to help. `mend` then runs as part of every change, and puts the callers' lists right.
import ../share/limits { max_calls, quiet_limit }
import ./state { Call, State }

pub fn mend(edit db: State, now: Moment) {
  take_back_calls(edit db)
  give_out_calls(edit db, now)
  time_callers(edit db, now)
}

// Takes people off a list once they no longer need the call, or their caller has stopped or has
// just tried them.
fn take_back_calls(edit db: State) {
  for (person_id, call) in db.calls.all().to_list() {
    is_wanted = needs_call(db, call.notice_id, person_id)
      and may_call(db, call.notice_id, call.caller_id, person_id)
    if not is_wanted { db.calls.remove(person_id) }
  }
}

fn give_out_calls(edit db: State, now: Moment) {
  for (notice_id, person_id) in queue(db) {
    if db.calls.has(person_id) { continue }
    caller_id = next_caller(db, notice_id, person_id) else continue
    db.calls.put(person_id, Call { notice_id, caller_id })
    db.asked.put((notice_id, caller_id, person_id), now)
  }
}

// A caller's time runs only while they have someone to call.
fn time_callers(edit db: State, now: Moment) {
  for caller_id in db.record_by.all().keys() {
    if outstanding(db, caller_id) == 0 { db.record_by.remove(caller_id) }
  }

  for call in db.calls.all().values() {
    if not db.record_by.has(call.caller_id) { db.record_by.put(call.caller_id, now + quiet_limit) }
  }
}

// Everyone who needs a call, as a notice and a person, with the most pressing first.
fn queue(db: State) -> List<(Text, Text)> {
  var unheard = db.open_notice_ids().flat_map(id => db.recipients.all().under(id).keys())
  unheard.retain(((notice_id, person_id)) => needs_call(db, notice_id, person_id))
  unheard.sorted_by(((notice_id, person_id)) => place_in_queue(db, notice_id, person_id))
}

// Everyone gets one try before anyone gets a second, so that a few dead phones can't use up the
// callers. Then the earliest deadline goes first, and then those who have no other way to hear.
fn place_in_queue(db: State, notice_id: Str, person_id: Str) -> (Int, Bool, Moment, Bool) {
  tries = db.recipients.get((notice_id, person_id))?.misses.size else 0
  needed_by = db.notices.get(notice_id)?.needed_by
  has_account = db.people.get(person_id)?.account_id is not none
  (tries, needed_by is none, needed_by else Moment.epoch(), has_account)
}

// Whoever last missed this person is the last resort. Among the others it's the one with the fewest
// outstanding, and a tie goes to whoever has been given the fewest calls about this notice.
fn next_caller(db: State, notice_id: Str, person_id: Str) -> Text? {
  volunteers = db.recipients.all_with_key(it => it.volunteers, notice_id).keys().map(key => key.1)
  free = volunteers.filter(
    id => outstanding(db, id) < max_calls and may_call(db, notice_id, id, person_id)
  )
  missed_by = db.last_missed.get(person_id)
  free.min_by(id => (missed_by == id, outstanding(db, id), db.asked.count_under((notice_id, id))))
}

fn may_call(db: State, notice_id: Str, caller_id: Str, person_id: Str) -> Bool {
  is_volunteer(db, notice_id, caller_id) and not db.rests.has((person_id, caller_id))
}

pub fn needs_call(db: State, notice_id: Str, person_id: Str) -> Bool {
  recipient = db.recipients.get((notice_id, person_id)) else return false
  is_open = db.notices.get(notice_id) is some(notice) and notice.closed_at is none
  is_open
    and not recipient.has_heard()
    and recipient.hold is none
    and is_in_club(db, person_id)
    and db.phones.has(person_id)
}

pub fn is_volunteer(db: State, notice_id: Str, person_id: Str) -> Bool {
  db.recipients.get((notice_id, person_id))?.help == :offered and is_in_club(db, person_id)
}

pub fn outstanding(db: State, caller_id: Str) -> Int {
  db.calls.count_by(it => it.caller, caller_id)
}

pub fn is_in_club(db: State, person_id: Str) -> Bool { db.people.get(person_id)?.has_left == false }
