// Whether a volunteer is there to make a call. One who has nobody to call, and hasn't checked in
// lately, is standing by, and isn't given anyone.
import ../share/limits { ready_time }
import ./state { State }

pub fn check_in(edit db: State, person_id: Str, now: Moment) {
  db.ready_until.put(person_id, now + ready_time)
}

pub fn has_checked_in(db: State, person_id: Str, now: Moment) -> Bool {
  db.ready_until.get(person_id) is some(until) and now < until
}
