// Whether a volunteer is there to make a call. One who has nobody to call, and hasn't checked in
// lately, is standing by, and isn't given anyone.
import ../share/limits { ready_time }
import ./call_queue
import ./callers
import ./mending_spec { has_calls, is_open, is_willing }
import ./state { State }
import ./watching_spec { has_offered, is_wanted, stands_by }

// Someone who is `wanted` is standing by too. `active` is anyone else, volunteer or not.
pub type Readiness = active | standing_by | wanted

pub fn check_in(edit db: State, person_id: Str, now: Moment) {
  db.ready_until.put(person_id, now + ready_time)
  db.first_wanted.remove(person_id)
}

pub fn has_checked_in(db: State, person_id: Str, now: Moment) -> Bool {
  db.ready_until.get(person_id) is some(until) and now < until
}

pub fn of(db: State, person_id: Text, now: Moment) -> Readiness {
  claim (result is not :active) == stands_by(db, person_id, now)
  claim (result is :wanted) == is_wanted(db, person_id, now)

  if not is_standing_by(db, person_id, now) { return :active }
  while_standing_by(db, person_id, call_queue.on_no_list(db))
}

// Gives what `of` would for each of them, but only finds who is waiting once.
pub fn of_each(db: State, person_ids: [Text], now: Moment) -> List<Readiness> {
  claim result.size == person_ids.size
  claim every i in 0..result.size { result[i] == of(db, person_ids[i], now) }

  waiting = call_queue.on_no_list(db)
  person_ids.map(id => {
    if is_standing_by(db, id, now) { while_standing_by(db, id, waiting) } else { :active }
  })
}

fn while_standing_by(db: State, person_id: Text, waiting: [(Text, Text)]) -> Readiness {
  if could_take_one(db, person_id, waiting) { :wanted } else { :standing_by }
}

// This too is quicker than asking `of` about each volunteer.
pub fn wanted_ids(db: State, now: Moment) -> List<Text> {
  claim every id: Text { result.has(id) == is_wanted(db, id, now) }

  waiting = call_queue.on_no_list(db)
  if waiting.is_empty() { return [] }
  db.people.all()
    .keys()
    .filter(id => is_standing_by(db, id, now) and could_take_one(db, id, waiting))
}

fn is_standing_by(db: State, person_id: Text, now: Moment) -> Bool {
  claim result == stands_by(db, person_id, now)

  not offers_of(db, person_id).is_empty()
    and db.is_in_club(person_id)
    and not has_list(db, person_id)
    and not has_checked_in(db, person_id, now)
}

fn has_list(db: State, caller_id: Text) -> Bool {
  claim result == has_calls(db, caller_id)

  ids = db.calls.all_with_key(it => it.caller, caller_id).keys()
  prove ids.is_empty() or db.calls.row(ids[0])?.caller_id == caller_id
  not ids.is_empty()
}

// Nobody else is free for those who are waiting, so a check-in would get them one of these.
fn could_take_one(db: State, caller_id: Text, waiting: [(Text, Text)]) -> Bool {
  claim result == any key in waiting {
    is_open(db, key.0) and is_willing(db, key.0, caller_id, key.1)
  }

  offers = offers_of(db, caller_id)
  waiting.any(((notice_id, person_id)) => {
    offers.has(notice_id) and callers.may_call(db, notice_id, caller_id, person_id)
  })
}

// The open notices that they've offered to make calls about.
fn offers_of(db: State, person_id: Text) -> List<Text> {
  claim every id: Text { result.has(id) == has_offered(db, id, person_id) }

  db.open_notice_ids().filter(id => db.recipients.get((id, person_id))?.help == :offered)
}
