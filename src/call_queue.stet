// Who needs a call, and in what order.
import server/members { Members }
import ./mending_spec { awaits_call, may_go_before }
import ./state { State }
import ./watching_spec { is_waiting }

pub fn needs_call(db: State, notice_id: Str, person_id: Str) -> Bool {
  recipient = db.recipients.get((notice_id, person_id)) else return false
  is_open = db.notices.get(notice_id) is some(notice) and notice.closed_at is none
  is_open
    and not recipient.has_heard()
    and recipient.hold is none
    and db.is_in_club(person_id)
    and db.phones.has(person_id)
}

// Everyone who needs a call, as a notice and a person, with the most pressing first.
pub fn in_order(db: State, accounts: Members) -> List<(Text, Text)> {
  claim every notice_id: Text {
    every person_id: Text {
      result.has((notice_id, person_id)) == awaits_call(db, notice_id, person_id)
    }
  }

  claim every later in 0..result.size {
    every earlier in 0..later { may_go_before(db, accounts, result[earlier], result[later]) }
  }

  var unheard = open_recipients(db)
  unheard.retain(((notice_id, person_id)) => needs_call(db, notice_id, person_id))
  unheard.sorted_by(((notice_id, person_id)) => place_in_queue(db, accounts, notice_id, person_id))
}

// Those who need a call and have no caller, as a notice and a person.
pub fn on_no_list(db: State) -> List<(Text, Text)> {
  claim every notice_id: Text {
    every person_id: Text {
      result.has((notice_id, person_id)) == is_waiting(db, notice_id, person_id)
    }
  }

  open_recipients(db).filter(((notice_id, person_id)) => {
    needs_call(db, notice_id, person_id) and not db.calls.has(person_id)
  })
}

fn open_recipients(db: State) -> List<(Text, Text)> {
  claim every notice_id: Text {
    every person_id: Text {
      if awaits_call(db, notice_id, person_id) { result.has((notice_id, person_id)) }
    }
  }

  notice_ids = db.open_notice_ids()
  var keys = List<(Text, Text)>()
  for done, notice_id in notice_ids {
    invariant every i in 0..done {
      every id: Text {
        if db.recipients.row((notice_ids[i], id)) is not none { keys.has((notice_ids[i], id)) }
      }
    }

    keys.append(db.recipients.all().under(notice_id).keys())
  }

  keys
}

// Everyone gets one try before anyone gets a second, so that a few dead phones can't use up the
// callers. Then the earliest deadline goes first, and then those who can't acknowledge for
// themselves.
fn place_in_queue(
  db: State,
  accounts: Members,
  notice_id: Str,
  person_id: Str,
) -> (Int, Bool, Moment, Bool) {
  tries = db.recipients.get((notice_id, person_id))?.misses.size else 0
  needed_by = db.notices.get(notice_id)?.needed_by
  account_id = db.people.get(person_id)?.account_id
  has_password = account_id is some(id) and accounts.get(id)?.invited == false
  (tries, needed_by is none, needed_by else Moment.epoch(), has_password)
}
