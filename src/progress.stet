// How far a notice has got, for the leaders.
import server/backend { Now, Staff }
import ../share/phone { Phone }
import ./access { Viewer }
import ./households { Household }
import ./news { News, Try }
import ./readiness { Readiness }
import ./recording_spec { is_unreached }
import ./replies { ShownReply }
import ./roll
import ./state { Call, Help, Recipient, State }

// Where things stand with someone who hasn't heard. A caller is given by name.
pub type Status =
  | with_caller(Text)
  | with_other_notice(Text)
  | waiting
  | wrong_number
  | paused
  | no_number
  | left
  | closed

pub data Unreached { key id: Text, name: Text, phone: Phone?, status: Status, tries: List<Try> }

// `phoned_by` is an id, and is none for someone who first read it on the page.
pub data Heard { key id: Text, name: Text, at: Moment, phoned_by: Text?, has_acknowledged: Bool }

pub data Caller {
  key id: Text,
  name: Text,
  help: Help,
  readiness: Readiness,
  to_call: List<Text>,
  reached_count: Int,
}

pub data Progress {
  news: News,
  author_id: Text,
  may_phone: Bool,
  households: List<Household>,
  unreached: List<Unreached> = [],
  heard: List<Heard> = [],  // in the order that they heard
  callers: List<Caller> = [],
  replies: List<ShownReply> = [],  // newest first
}

export query of_notice(staff: Staff, db: State, now: Now, id: Text) -> Progress {
  claim if succeeds {
    every person_id: Text {
      result.unreached.any(it => it.id == person_id) == is_unreached(db, id, person_id)
    }
  }

  viewer = access.leader(db, staff)
  notice = access.notice(db, viewer, id)
  var progress = Progress {
    news: news.describe(db, viewer, id),
    author_id: notice.author_id,
    may_phone: notice.closed_at is none
      and db.recipients.get((id, viewer.id))?.acknowledged_at is not none,
    households: households.on_notice(db, viewer, id),
  }

  recipients = db.recipients.all().under(id).to_list()
  prove every person_id: Text {
    is_unreached(db, id, person_id)
      == recipients.any(row => row.0.1 == person_id and not row.1.has_heard())
  }

  for done, ((_, person_id), recipient) in recipients {
    invariant every other_id: Text {
      progress.unreached.any(it => it.id == other_id)
        == recipients[..done].any(row => row.0.1 == other_id and not row.1.has_heard())
    }

    match heard(db, person_id, recipient) {
      some(person) => progress.heard.push(person)
      none => progress.unreached.push(unreached(db, viewer, id, person_id))
    }

    progress.replies.append(replies.given_by(db, viewer, id, person_id))
  }

  wanted_ids = readiness.wanted_ids(db, now)
  for ((_, person_id), recipient) in recipients {
    if recipient.help is :not_offered { continue }
    is_on_offer = recipient.help is :offered and notice.closed_at is none
    shown: Readiness = if is_on_offer and readiness.is_standing_by(db, person_id, now) {
      if wanted_ids.has(person_id) { :wanted } else { :standing_by }
    } else {
      :active
    }

    progress.callers.push(caller(db, progress, person_id, recipient.help, shown))
  }

  progress.heard.sort_by(person => person.at)
  progress.replies = progress.replies.sorted_by(reply => reply.id).reversed()
  progress
}

fn heard(db: State, id: Str, recipient: Recipient) -> Heard? {
  at = recipient.phoned?.at else try recipient.acknowledged_at
  Heard {
    id,
    name: roll.name_of(db, id),
    at,
    phoned_by: recipient.phoned?.caller_id,
    has_acknowledged: recipient.acknowledged_at is not none,
  }
}

fn unreached(db: State, viewer: Viewer, notice_id: Str, id: Str) -> Unreached {
  Unreached {
    id,
    name: roll.name_of(db, id),
    phone: access.phone(db, viewer, id),
    status: status(db, notice_id, id),
    tries: news.tries(db, notice_id, id),
  }
}

fn status(db: State, notice_id: Str, person_id: Str) -> Status {
  if db.notices.get(notice_id)?.closed_at is not none { return :closed }
  if not db.is_in_club(person_id) { return :left }
  if not db.phones.has(person_id) { return :no_number }
  match db.recipients.get((notice_id, person_id))?.hold {
    some(:wrong_number) => return :wrong_number
    some(:paused) => return :paused
    none => {}
  }

  call = db.calls.get(person_id) else return :waiting
  name = roll.name_of(db, call.caller_id)
  if call.notice_id == notice_id { :with_caller(name) } else { :with_other_notice(name) }
}

fn caller(db: State, progress: Progress, id: Str, help: Help, shown: Readiness) -> Caller {
  on_list = some(Call { notice_id: progress.news.id, caller_id: id })
  Caller {
    id,
    name: roll.name_of(db, id),
    help: if help is :offered and not db.is_in_club(id) { :handed_back } else { help },
    readiness: shown,
    to_call: progress.unreached.filter(it => db.calls.get(it.id) == on_list).map(it => it.name),
    reached_count: progress.heard.count(person => person.phoned_by == id),
  }
}
