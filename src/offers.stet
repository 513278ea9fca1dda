// How a volunteer's offer to make calls ends, whether they hand their calls back or go quiet.
import ./mending_spec { is_open }
import ./state { Help, Recipient, State }

// Someone who has to stop can't make calls about another notice either, so this covers them all.
pub fn stand_down(edit db: State, caller_id: Str, why: Help) {
  require why is :handed_back | :went_quiet
  claim every key: (Text, Text) {
    was = (old db).recipients.row(key)
    db.recipients.row(key)
      == if key.1 == caller_id and is_open(db, key.0) { stood_down(was, why) } else { was }
  }

  claim db.record_by.row(caller_id) is none
    and db.record_by.differs_only_at((old db).record_by, caller_id)

  notice_ids = db.open_notice_ids()
  for done, notice_id in notice_ids {
    invariant every key: (Text, Text) {
      was = (old db).recipients.row(key)
      db.recipients.row(key)
        == if key.1 == caller_id and notice_ids[..done].has(key.0) {
          stood_down(was, why)
        } else {
          was
        }
    }

    recipient = db.recipients.get((notice_id, caller_id)) else continue
    if recipient.help is :offered {
      db.recipients.put((notice_id, caller_id), Recipient { ..recipient, help: why })
    }
  }

  db.record_by.remove(caller_id)
}

spec fn stood_down(row: Recipient?, why: Help) -> Recipient? {
  if row is some(part) and part.help is :offered { Recipient { ..part, help: why } } else { row }
}
