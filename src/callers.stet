// Which volunteer gets a call.
import ../share/limits { max_calls }
import ./mending_spec { is_fair_choice, is_free }
import ./readiness
import ./state { Call, State }

// Whoever last missed this person is the last resort. Among the others it's the one with the fewest
// outstanding, and a tie goes to whoever has been given the fewest calls about this notice.
pub fn choose(db: State, notice_id: Text, person_id: Text, now: Moment) -> Text? {
  claim match result {
    some(caller_id) => is_fair_choice(db, notice_id, caller_id, person_id, now)
    none => every caller_id: Text { not is_free(db, notice_id, caller_id, person_id, now) }
  }

  free = free_callers(db, notice_id, person_id, now)
  lists = db.calls.all().to_list()
  missed_by = who_missed(db, notice_id, person_id)
  free.min_by(
    id => (missed_by == id, outstanding(lists, id), db.asked.count_under((notice_id, id)))
  )
}

// Someone who has been in touch about something else still hasn't picked up about this notice.
fn who_missed(db: State, notice_id: Text, person_id: Text) -> Text? {
  if db.last_missed.get(person_id) is some(caller_id) { return caller_id }
  recipient = try db.recipients.get((notice_id, person_id))
  recipient.misses.last()?.caller_id
}

fn free_callers(db: State, notice_id: Text, person_id: Text, now: Moment) -> List<Text> {
  claim every id: Text { result.has(id) == is_free(db, notice_id, id, person_id, now) }

  keys = db.recipients.all_with_key(it => it.volunteers, notice_id).keys()
  prove every id: Text {
    if is_free(db, notice_id, id, person_id, now) { keys.has((notice_id, id)) }
  }

  volunteers = keys.map(key => key.1)
  prove every id: Text {
    if keys.has((notice_id, id)) { volunteers.has(id) }
  }

  lists = db.calls.all().to_list()
  volunteers.filter(id => {
    held = outstanding(lists, id)
    held < max_calls
      and (held > 0 or readiness.has_checked_in(db, id, now))
      and may_call(db, notice_id, id, person_id)
  })
}

pub fn may_call(db: State, notice_id: Str, caller_id: Str, person_id: Str) -> Bool {
  db.recipients.get((notice_id, caller_id))?.help == :offered
    and db.is_in_club(caller_id)
    and not db.rests.has((person_id, caller_id))
}

fn outstanding(lists: [(Text, Call)], caller_id: Text) -> Int {
  lists.count(entry => entry.1.caller_id == caller_id)
}
