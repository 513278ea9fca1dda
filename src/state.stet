// What the server saves. rules.stet has the rules that every change to it has to follow.
part rules
part call_rules
part miss_rules

import unicode
import server/members
import server/private_rows { Private }
import server/saved_state { Tx }
import server/store
import ../share/phone { Phone }
import ./mending
import ./mending_spec { is_open }
import ./roles { Role }
import ./volunteer_mail
import ./watching

// A form shows the message that follows each `where`.
pub type Name = Text
  where not it.is_blank() and it.char_count() <= 100, "Enter a name of up to 100 characters."

pub type Headline = Text
  where not it.is_blank() and it.char_count() <= 120, "Enter a headline of up to 120 characters."

pub type Message = Text
  where not it.is_blank() and it.char_count() <= 2_000, "Enter a message of up to 2,000 characters."

pub type ReplyText = Text
  where not it.is_blank() and it.char_count() <= 500, "Enter a reply of up to 500 characters."

// Someone on the club's roll. One with no account can only be phoned.
pub data Person {
  name: Name,
  account_id: Text? = none,
  has_left: Bool = false,

  // Goes up with each edit to their number. A time couldn't say which of two things came first,
  // since one change can both edit a number and give out its call.
  number_version: Int = 0,
}

pub data PersonIndexes { account: store.Index<Text> }

pub PersonIndexes is store.Indexes<Text, Person> {
  fn add_keys(edit self, _id: Text, person: Person) {
    if person.account_id is some(account_id) { @account.add_unique(account_id) }
  }
}

pub data Notice {
  headline: Headline,
  message: Message,
  author_id: Text,
  posted_at: Moment,
  needed_by: Moment? = none,
  closed_at: Moment? = none,
  updates: Text? = none,  // the id of the notice that this took the place of
}

pub data NoticeIndexes { is_open: store.Index<Bool>, updates: store.Index<Text> }

pub NoticeIndexes is store.Indexes<Text, Notice> {
  fn add_keys(edit self, _id: Text, notice: Notice) {
    @is_open.add(notice.closed_at is none)
    if notice.updates is some(earlier_id) { @updates.add_unique(earlier_id) }
  }
}

// Whether someone is making calls about a notice.
pub type Help = not_offered | offered | handed_back | went_quiet

pub data Phoning { caller_id: Text, at: Moment }

pub type MissKind = no_answer | left_message | wrong_number

// A call that didn't get through. `number_version` is the person's at the time that it was
// recorded.
pub data Miss { caller_id: Text, at: Moment, kind: MissKind, number_version: Int = 0 }

// Why nobody is being asked to phone someone who hasn't heard.
pub type Hold = wrong_number | paused

// One person's part in one notice. `phoned` is the call that first gave them the news.
pub data Recipient {
  acknowledged_at: Moment? = none,
  phoned: Phoning? = none,
  misses: List<Miss> = [],
  hold: Hold? = none,
  help: Help = :not_offered,
} where help == :not_offered or acknowledged_at is not none

pub fn Recipient.has_heard(self) -> Bool { @acknowledged_at is not none or @phoned is not none }

pub data RecipientIndexes { volunteers: store.Index<Text> }  // by notice

pub RecipientIndexes is store.Indexes<(Text, Text), Recipient> {
  fn add_keys(edit self, key: (Text, Text), recipient: Recipient) {
    if recipient.help is :offered { @volunteers.add(key.0) }
  }
}

// A place on a caller's list.
pub data Call { notice_id: Text, caller_id: Text }

pub data CallIndexes { caller: store.Index<Text> }

pub CallIndexes is store.Indexes<Text, Call> {
  fn add_keys(edit self, _person_id: Text, call: Call) { @caller.add(call.caller_id) }
}

// The latest time that a call was put on a caller's list, and the number that it then had.
pub data Asking { at: Moment, number_version: Int = 0 }

pub Asking is store.Row {
  version = 2
  fn upgrade(take at: Moment) -> Asking { Asking { at } }
}

pub data RestIndexes { ends: store.Due }

pub RestIndexes is store.Indexes<(Text, Text), Moment> {
  fn add_keys(edit self, _key: (Text, Text), until: Moment) { @ends.add(until) }
}

pub data RecordByIndexes { due: store.Due }

pub RecordByIndexes is store.Indexes<Text, Moment> {
  fn add_keys(edit self, _caller_id: Text, time: Moment) { @due.add(time) }
}

pub data ReadyIndexes { ends: store.Due }

pub ReadyIndexes is store.Indexes<Text, Moment> {
  fn add_keys(edit self, _caller_id: Text, until: Moment) { @ends.add(until) }
}

// How a notice's calls are going. They're also `under_way` if all of the unreached are paused or
// have left.
pub type Stage = under_way | stopped | all_heard

// What an open notice's leader has yet to be told.
pub data Watch {
  stage: Stage = :under_way,
  since: Moment,
  report_at: Moment? = none,   // when to report this spell, unless that's been done
  overdue_at: Moment? = none,  // the deadline, while someone is set to miss it

  // Who may have been sent "Everyone has heard" since anyone was last unreached.
  told: Set<Text> = Set(),

  // Who should have had "Not everyone has heard", but wasn't a leader then, or had theirs dropped.
  owed: Set<Text> = Set(),
}

pub data Deadline {}
pub data WatchIndexes { reports: store.Due, deadlines: store.Due<Deadline> }

pub WatchIndexes is store.Indexes<Text, Watch> {
  fn add_keys(edit self, _notice_id: Text, watch: Watch) {
    @reports.add(watch.report_at)
    @deadlines.add(watch.overdue_at)
  }
}

// `taken_by` is the caller who wrote it down, unless it was made on the page.
pub data Reply { text: ReplyText, at: Moment, taken_by: Text? }

pub data ReplyIndexes { writer: store.Index<(Text, Text, Text)> }  // by notice, person and writer

pub ReplyIndexes is store.Indexes<(Text, Text, Text), Private<Reply>> {
  fn add_keys(edit self, key: (Text, Text, Text), stored: Private<Reply>) {
    writer_id = stored.read_for_index(@writer).taken_by else key.1
    @writer.add((key.0, key.1, writer_id))
  }
}

// Every id of a person here is their id on the roll, and not their account's.
pub type State {
  pub people: store.Table<Text, Person, store.InMemory, PersonIndexes> = store.Table(),  // by id
  pub phones: store.Table<Text, Private<Phone>> = store.Table(),  // by person
  pub notices: store.Table<Text, Notice, store.InMemory, NoticeIndexes> = store.Table(),  // by id

  // By notice and person.
  pub recipients: store.Table<(Text, Text), Recipient, store.InMemory, RecipientIndexes> =
    store.Table(),

  // By the person who is to be phoned, so nobody can be on two callers' lists.
  pub calls: store.Table<Text, Call, store.InMemory, CallIndexes> = store.Table(),

  // When each caller who has calls will be taken to have gone quiet.
  pub record_by: store.Table<Text, Moment, store.InMemory, RecordByIndexes> = store.Table(),

  // When each person's latest check-in runs out. A timer removes it then, and may be late.
  pub ready_until: store.Table<Text, Moment, store.InMemory, ReadyIndexes> = store.Table(),

  // When each volunteer was first wanted since their last check-in, and so had their one mail.
  pub first_wanted: store.Table<Text, Moment> = store.Table(),

  // How many times the server has started, by which the rules tell a start from any other change.
  pub starts: Int = 0,

  // Each call that has been given out, by notice, caller and person.
  pub asked: store.Table<(Text, Text, Text), Asking> = store.Table(),

  // The caller who last got no answer from each person. This and `rests` go by the person and not
  // the notice, since an unanswered phone is unanswered whatever the call was about.
  // misses.stet keeps them both.
  pub last_missed: store.Table<Text, Text> = store.Table(),

  // Until when a caller isn't to be given someone who didn't pick up, by person and caller.
  pub rests: store.Table<(Text, Text), Moment, store.InMemory, RestIndexes> = store.Table(),

  // By notice, for just the open ones.
  pub watches: store.Table<Text, Watch, store.InMemory, WatchIndexes> = store.Table(),

  // By notice, person and id.
  pub replies: store.Table<(Text, Text, Text), Private<Reply>, store.InMemory, ReplyIndexes> =
    store.Table(),
}

pub State is store.Tables

pub fn State.is_in_club(self, person_id: Str) -> Bool { @people.get(person_id)?.has_left == false }

pub fn State.number_version(self, person_id: Str) -> Int {
  @people.get(person_id)?.number_version else 0
}

// Nobody could record a call while the server was down. So this ends every caller's time, and
// `mend` gives each a new one.
pub fn State.note_start(edit self) {
  @starts += 1
  _ = @record_by.remove_range(:all)
}

// Gives the oldest first.
pub fn State.open_notice_ids(self) -> List<Text> {
  claim every id: Text { result.has(id) == is_open(self, id) }

  @notices.all_with_key(it => it.is_open, true).keys()
}

pub const database = saved_state.Database<State>.new()

// Users sign in with an email address that they've shown is theirs. Their session is in a cookie.
pub const store_options: saved_state.Options = saved_state.Options {
  members: members.Options {
    token_transport: :cookie,
    names: :confirmed_emails,
    top_role: Role.admin.rank(),  // so that an admin who leaves can be removed by another
  },
}
