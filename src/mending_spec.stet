// The club's rules about who phones whom, in the terms that the claims use. None of this
// runs. It's written apart from the code on purpose, so that one slip can't change both.
import server/members { Members }
import ./state { Call, State }

pub spec fn calls_held(db: State, caller_id: Text) -> Int {
  db.calls.entries().count(entry => entry.1.caller_id == caller_id)
}

pub spec fn has_calls(db: State, caller_id: Text) -> Bool {
  any person_id: Text { db.calls.row(person_id)?.caller_id == caller_id }
}

pub spec fn is_open(db: State, notice_id: Text) -> Bool {
  db.notices.row(notice_id) is some(notice) and notice.closed_at is none
}

// They haven't heard an open notice, and there's nothing to stop someone from phoning them.
pub spec fn awaits_call(db: State, notice_id: Text, person_id: Text) -> Bool {
  is_open(db, notice_id)
    and db.recipients.row((notice_id, person_id)) is some(recipient)
    and recipient.acknowledged_at is none
    and recipient.phoned is none
    and recipient.hold is none
    and db.people.row(person_id) is some(person)
    and not person.has_left
    and db.phones.row(person_id) is not none
}

// Being invited makes an account, which has no password until the invitation is used.
spec fn has_password(db: State, accounts: Members, person_id: Text) -> Bool {
  db.people.row(person_id)?.account_id is some(account_id)
    and accounts.get(account_id) is some(account)
    and not account.invited
}

// Each is a notice and a person. With equal tries and deadlines, someone who has a password is
// never ahead of someone who has none.
pub spec fn may_go_before(
  db: State,
  accounts: Members,
  first: (Text, Text),
  second: (Text, Text),
) -> Bool {
  if db.recipients.row(first)?.misses.size == db.recipients.row(second)?.misses.size
      and db.notices.row(first.0)?.needed_by == db.notices.row(second.0)?.needed_by
      and has_password(db, accounts, first.1) {
    has_password(db, accounts, second.1)
  } else {
    true
  }
}

// They're an informed volunteer, and haven't just tried this person.
pub spec fn is_willing(db: State, notice_id: Text, caller_id: Text, person_id: Text) -> Bool {
  db.recipients.row((notice_id, caller_id)) is some(caller)
    and caller.acknowledged_at is not none
    and caller.help is :offered
    and db.people.row(caller_id) is some(person)
    and not person.has_left
    and db.rests.row((person_id, caller_id)) is none
}

// They have someone to call already, or else they checked in less than 10 minutes ago.
pub spec fn is_there(db: State, caller_id: Text, now: Moment) -> Bool {
  calls_held(db, caller_id) > 0 or (db.ready_until.row(caller_id) is some(until) and until > now)
}

pub spec fn is_free(
  db: State,
  notice_id: Text,
  caller_id: Text,
  person_id: Text,
  now: Moment,
) -> Bool {
  is_willing(db, notice_id, caller_id, person_id)
    and calls_held(db, caller_id) < 3
    and is_there(db, caller_id, now)
}

// Being in touch wipes `last_missed`, but the calls that were missed about this notice stay on
// record.
pub spec fn last_to_miss(db: State, notice_id: Text, person_id: Text) -> Text? {
  if db.last_missed.row(person_id) is some(caller_id) { return caller_id }
  misses = try db.recipients.row((notice_id, person_id))?.misses
  if misses.is_empty() { none } else { misses[misses.size - 1].caller_id }
}

// If any free caller isn't the one who last missed this person, then nor is the chosen one, and the
// chosen one has no more calls than they do.
pub spec fn is_fair_choice(
  db: State,
  notice_id: Text,
  chosen_id: Text,
  person_id: Text,
  now: Moment,
) -> Bool {
  missed_by = last_to_miss(db, notice_id, person_id)
  is_free(db, notice_id, chosen_id, person_id, now) and every other_id: Text {
    if is_free(db, notice_id, other_id, person_id, now) and missed_by != some(other_id) {
      missed_by != some(chosen_id) and calls_held(db, chosen_id) <= calls_held(db, other_id)
    }
  }
}

pub spec fn is_sound(db: State, person_id: Text, call: Call) -> Bool {
  awaits_call(db, call.notice_id, person_id)
    and is_willing(db, call.notice_id, call.caller_id, person_id)
}

pub spec fn all_calls_are_sound(db: State) -> Bool {
  every person_id: Text {
    if db.calls.row(person_id) is some(call) { is_sound(db, person_id, call) }
  }
}

// They're on a list, or else no volunteer is free to take them.
pub spec fn is_seen_to(db: State, notice_id: Text, person_id: Text, now: Moment) -> Bool {
  db.calls.row(person_id) is not none
    or every caller_id: Text { not is_free(db, notice_id, caller_id, person_id, now) }
}

pub spec fn nobody_is_left_waiting(db: State, now: Moment) -> Bool {
  every notice_id: Text {
    every person_id: Text {
      if awaits_call(db, notice_id, person_id) { is_seen_to(db, notice_id, person_id, now) }
    }
  }
}

// Whoever has been given a call since `before` has no more than three.
pub spec fn nobody_is_overloaded(before: State, db: State) -> Bool {
  every person_id: Text {
    if db.calls.row(person_id) is some(call) and before.calls.row(person_id) != some(call) {
      calls_held(db, call.caller_id) <= 3
    }
  }
}

// A row in `asked` lets a caller say that someone has heard, so each new one is a call that has
// just been put on their list.
pub spec fn only_calls_are_noted(before: State, db: State) -> Bool {
  every key: (Text, Text, Text) {
    db.asked.row(key) == before.asked.row(key)
      or (db.asked.row(key) is not none
        and db.calls.row(key.2) != before.calls.row(key.2)
        and db.calls.row(key.2) == Call { notice_id: key.0, caller_id: key.1 })
  }
}

// Each new call can be recorded by its caller, and is about the person's present number. And
// however several were shared out at once, nobody has gone back to the caller who missed them while
// another is still free.
pub spec fn new_calls_are_right(before: State, db: State, now: Moment) -> Bool {
  every person_id: Text {
    if db.calls.row(person_id) is some(call) and before.calls.row(person_id) != some(call) {
      db.asked.row((call.notice_id, call.caller_id, person_id)) is some(asking)
        and db.people.row(person_id)?.number_version == asking.number_version
        and every other_id: Text {
          if other_id != call.caller_id and is_free(db, call.notice_id, other_id, person_id, now) {
            last_to_miss(db, call.notice_id, person_id) != some(call.caller_id)
          }
        }
    }
  }
}

// No new call has gone to someone who already had more than a caller who is still free for it.
pub spec fn new_calls_went_to_the_least_busy(before: State, db: State, now: Moment) -> Bool {
  every person_id: Text {
    if db.calls.row(person_id) is some(call) and before.calls.row(person_id) != some(call) {
      every other_id: Text {
        if is_free(db, call.notice_id, other_id, person_id, now)
            and last_to_miss(db, call.notice_id, person_id) != some(other_id) {
          calls_held(before, call.caller_id) <= calls_held(db, other_id)
        }
      }
    }
  }
}

// Whoever has been given a call since `before` had one then, or has just checked in.
pub spec fn new_calls_went_to_those_there(before: State, db: State, now: Moment) -> Bool {
  every person_id: Text {
    if db.calls.row(person_id) is some(call) and before.calls.row(person_id) != some(call) {
      has_calls(before, call.caller_id)
        or (before.ready_until.row(call.caller_id) is some(until) and until > now)
    }
  }
}

// Just those who have calls are timed. New calls don't restart a time that's already running.
pub spec fn callers_are_timed(before: State, db: State, now: Moment) -> Bool {
  every id: Text {
    db.record_by.row(id)
      == if has_calls(db, id) { some(before.record_by.row(id) else (now + 20m)) } else { none }
  }
}
