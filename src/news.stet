// A notice as it's shown to anyone who may see it.
import ./access { Viewer }
import ./recording_spec { is_unreached }
import ./roll
import ./state { MissKind, State }

pub data News {
  key id: Text,
  headline: Text,
  message: Text,
  author: Text,
  posted_at: Moment,
  needed_by: Moment?,
  closed_at: Moment?,
  is_update: Bool,
  has_update: Bool,
  recipient_count: Int,
  heard_count: Int,
}

pub fn describe(db: State, viewer: Viewer, id: Str) -> News {
  claim if succeeds { result.id == id and access.may_read(db, viewer, id) }

  // The page says that all have heard, and puts the calls away, when these two counts are equal.
  claim if succeeds {
    (result.heard_count == result.recipient_count)
      == every person_id: Text { not is_unreached(db, id, person_id) }
  }

  notice = access.notice(db, viewer, id)
  recipients = db.recipients.all().under(id).to_list()
  prove every row in recipients { is_unreached(db, id, row.0.1) == not row.1.has_heard() }

  News {
    id,
    headline: notice.headline,
    message: notice.message,
    author: roll.name_of(db, notice.author_id),
    posted_at: notice.posted_at,
    needed_by: notice.needed_by,
    closed_at: notice.closed_at,
    is_update: notice.updates is not none,
    has_update: db.notices.count_by(it => it.updates, id) > 0,
    recipient_count: recipients.size,
    heard_count: recipients.count(row => row.1.has_heard()),
  }
}

// A call that didn't get through, as it's shown to the next caller and the leaders.
pub data Try { caller: Text, at: Moment, kind: MissKind }

pub fn tries(db: State, notice_id: Str, person_id: Str) -> List<Try> {
  recipient = db.recipients.get((notice_id, person_id)) else return []
  recipient.misses.map(miss => Try {
    caller: roll.name_of(db, miss.caller_id),
    at: miss.at,
    kind: miss.kind,
  })
}
