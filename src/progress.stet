// How far a notice has got, for the leaders.
import server/backend { Now, Staff }
import ../share/phone { Phone }
import ./access { Viewer }
import ./households { Household }
import ./news { News, Try }
import ./readiness { Readiness }
import ./recording_spec { is_unreached }
import ./replies { ShownReply }
import ./roll
import ./state { Call, Help, Recipient, State }

// Where things stand with someone who hasn't heard. A caller is given by name.
pub type Status =
  | with_caller(Text)
  | with_other_notice(Text)
  | waiting
  | wrong_number
  | paused
  | no_number
  | left
  | closed

pub data Unreached { key id: Text, name: Text, phone: Phone?, status: Status, tries: List<Try> }

// `phoned_by` is an id, and is none for someone who first read it on the page.
pub data Heard { key id: Text, name: Text, at: Moment, phoned_by: Text?, has_acknowledged: Bool }

pub data Caller {
  key id: Text,
  name: Text,
  help: Help,
  readiness: Readiness,
  to_call: List<Text>,
  reached_count: Int,
}

pub data Progress {
  news: News,
  author_id: Text,
  may_phone: Bool,
  households: List<Household>,
  unreached: List<Unreached> = [],
  heard: List<Heard> = [],  // in the order that they heard
  callers: List<Caller> = [],
  replies: List<ShownReply> = [],  // newest first
}

export query of_notice(staff: Staff, db: State, now: Now, id: Text) -> Progress {
  claim if succeeds {
    every person_id: Text {
      result.unreached.any(it => it.id == person_id) == is_unreached(db, id, person_id)
    }
  }

  viewer = access.leader(db, staff)
  notice = access.notice(db, viewer, id)
  parts = db.recipients.all().under(id).to_list()
  prove every person_id: Text {
    is_unreached(db, id, person_id)
      == parts.any(part => part.0.1 == person_id and not part.1.has_heard())
  }

  (unreached, heard) = (unreached_in(db, viewer, parts), heard_in(db, parts))
  Progress {
    news: news.describe(db, viewer, id),
    author_id: notice.author_id,
    may_phone: notice.closed_at is none
      and db.recipients.get((id, viewer.id))?.acknowledged_at is not none,
    households: households.on_notice(db, viewer, id),
    callers: callers_in(db, parts, unreached, heard, now),
    replies: replies_in(db, viewer, parts),
    unreached,
    heard,
  }
}

// A row of `recipients`, whose key is the notice and the person.
type Part = ((Text, Text), Recipient)

fn unreached_in(db: State, viewer: Viewer, parts: [Part]) -> List<Unreached> {
  parts.filter(part => not part.1.has_heard()).map((((notice_id, id), _)) => Unreached {
    id,
    name: roll.name_of(db, id),
    phone: access.phone(db, viewer, id),
    status: status(db, notice_id, id),
    tries: news.tries(db, notice_id, id),
  })
}

fn status(db: State, notice_id: Str, person_id: Str) -> Status {
  if db.notices.get(notice_id)?.closed_at is not none { return :closed }
  if not db.is_in_club(person_id) { return :left }
  if not db.phones.has(person_id) { return :no_number }
  match db.recipients.get((notice_id, person_id))?.hold {
    some(:wrong_number) => return :wrong_number
    some(:paused) => return :paused
    none => {}
  }

  call = db.calls.get(person_id) else return :waiting
  name = roll.name_of(db, call.caller_id)
  if call.notice_id == notice_id { :with_caller(name) } else { :with_other_notice(name) }
}

fn heard_in(db: State, parts: [Part]) -> List<Heard> {
  heard = parts.filter_map((((_, id), recipient)) => {
    at = recipient.phoned?.at else try recipient.acknowledged_at
    Heard {
      id,
      name: roll.name_of(db, id),
      at,
      phoned_by: recipient.phoned?.caller_id,
      has_acknowledged: recipient.acknowledged_at is not none,
    }
  })

  heard.sorted_by(person => person.at)
}

fn replies_in(db: State, viewer: Viewer, parts: [Part]) -> List<ShownReply> {
  found = parts.flat_map((((notice_id, id), _)) => replies.given_by(db, viewer, notice_id, id))
  found.sorted_by(reply => reply.id).reversed()
}

fn callers_in(
  db: State,
  parts: [Part],
  unreached: [Unreached],
  heard: [Heard],
  now: Moment,
) -> List<Caller> {
  volunteers = parts.filter(part => part.1.help is not :not_offered)
  overall = readiness.of_each(db, volunteers.map(part => part.0.1), now)
  List.filled_by(volunteers.size, i => {
    ((notice_id, id), Recipient { help, .. }) = volunteers[i]

    // Someone may be standing by for other news, though their offer on this notice has ended.
    is_on_offer = help is :offered and db.notices.get(notice_id)?.closed_at is none
    on_list = some(Call { notice_id, caller_id: id })
    Caller {
      id,
      name: roll.name_of(db, id),
      help: if help is :offered and not db.is_in_club(id) { :handed_back } else { help },
      readiness: if is_on_offer { overall[i] } else { :active },
      to_call: unreached.filter(it => db.calls.get(it.id) == on_list).map(it => it.name),
      reached_count: heard.count(person => person.phoned_by == id),
    }
  })
}
