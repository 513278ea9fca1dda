// Shares out the calls. Mutations only record what has happened, such as that someone has heard or
// has offered to help. `mend` then runs as part of every change, and puts the callers' lists right.
import ../share/limits { max_calls }
import ./state { Call, State }

pub fn mend(edit db: State, now: Moment) {
  take_back_calls(edit db)
  give_out_calls(edit db, now)
}

// Takes people off a list once they no longer need the call, or their caller has stopped.
fn take_back_calls(edit db: State) {
  for (person_id, call) in db.calls.all().to_list() {
    if needs_call(db, call.notice_id, person_id)
        and is_volunteer(db, call.notice_id, call.caller_id) {
      continue
    }

    db.calls.remove(person_id)
  }
}

fn give_out_calls(edit db: State, now: Moment) {
  for (notice_id, person_id) in queue(db) {
    if db.calls.has(person_id) { continue }
    caller_id = next_caller(db, notice_id) else continue
    db.calls.put(person_id, Call { notice_id, caller_id })
    db.asked.put((notice_id, caller_id, person_id), now)
  }
}

// Everyone who needs a call, as a notice and a person, with the most pressing first. Those who have
// no account come before those who might yet see the page.
fn queue(db: State) -> List<(Text, Text)> {
  var unheard = db.recipients.all().keys()
  unheard.retain(((notice_id, person_id)) => needs_call(db, notice_id, person_id))
  unheard.sorted_by(((notice_id, person_id)) => {
    needed_by = db.notices.get(notice_id)?.needed_by
    (
      needed_by is none,
      needed_by else Moment.epoch(),
      db.people.get(person_id)?.account_id is not none,
    )
  })
}

// A tie goes to whoever has been given the fewest calls about this notice.
fn next_caller(db: State, notice_id: Str) -> Text? {
  volunteers = db.recipients.all_with_key(it => it.volunteers, notice_id).keys().map(key => key.1)
  free =
    volunteers.filter(id => is_volunteer(db, notice_id, id) and outstanding(db, id) < max_calls)
  free.min_by(id => (outstanding(db, id), db.asked.count_under((notice_id, id))))
}

pub fn needs_call(db: State, notice_id: Str, person_id: Str) -> Bool {
  recipient = db.recipients.get((notice_id, person_id)) else return false
  not recipient.has_heard() and is_in_club(db, person_id) and db.phones.has(person_id)
}

pub fn is_volunteer(db: State, notice_id: Str, person_id: Str) -> Bool {
  db.recipients.get((notice_id, person_id))?.help == :offered and is_in_club(db, person_id)
}

pub fn outstanding(db: State, caller_id: Str) -> Int {
  db.calls.count_by(it => it.caller, caller_id)
}

fn is_in_club(db: State, person_id: Str) -> Bool { db.people.get(person_id)?.has_left == false }
