// These tests break each rule on purpose. The mutations never do, so nothing else would notice if
// a rule were weakened or removed.

const notice = Notice {
  headline: "Trip is off",
  message: "The river is up.",
  author_id: "lee",
  posted_at: Moment.epoch(),
}

fn example() -> State {
  var db = State {}
  for id in ["lee", "ann", "bo", "cy", "di"] {
    db.people.insert(id, Person { name: Name.of(id) else panic("that's a name"), account_id: id })
  }

  db.notices.insert("news", notice)
  for id in ["bo", "cy"] { db.recipients.insert(("news", id), Recipient {}) }
  for id in ["lee", "ann", "di"] {
    db.recipients.insert(("news", id), Recipient { acknowledged_at: Moment.epoch() })
  }

  db.asked.insert(("news", "ann", "bo"), Asking { at: Moment.epoch() })
  db.asked.insert(("news", "cy", "bo"), Asking { at: Moment.epoch() })
  db
}

// Returns the rule that `user_id` would break by this edit, or "" if there's none. Lee is a leader.
fn broken_by(user_id: Str, make_edit: fn(edit State), before: State = example()) -> Text {
  role: Role = if user_id == "lee" { :leader } else { :member }
  var after = copy before, tx = saved_state.fake_tx(user_id, Moment.epoch(), role.rank())
  make_edit(edit after)
  saved_state.run_rules(before, after, edit tx)
  if tx.broken_rule is some(rule) { "{rule.text()}" } else { "" }
}

test "only a leader changes someone else's details" {
  ann = Person { name: "Ann", account_id: "ann" }
  rule = "only a leader changes someone else's details"
  expect broken_by(each("ann", "lee"), db => db.people.put("ann", ann)) == ""
  expect broken_by("bo", db => db.people.put("ann", ann)) == rule
  expect broken_by("bo", db => db.phones.put("ann", Private("ann", "021 555 0123"))) == rule
}

test "only a leader says who has left, and nobody is removed from the roll" {
  gone = Person { name: "Ann", account_id: "ann", has_left: true }
  expect broken_by("lee", db => db.people.put("ann", gone)) == ""
  expect broken_by("ann", db => db.people.put("ann", gone))
    == "only a leader gives out accounts, or says who has left"
  expect broken_by("lee", db => db.people.remove("ann")) == "nobody is removed from the roll"
}

test "nobody is given a name that's already on the roll" {
  rule = "nobody is given a name that's already on the roll"
  expect broken_by("lee", db => db.people.put("new", Person { name: "Eru" })) == ""
  expect broken_by("lee", db => db.people.put("new", Person { name: "BO" })) == rule
  expect broken_by("ann", db => db.people.put("ann", Person { name: "Bo", account_id: "ann" }))
    == rule

  // Namesakes who are already there can still be edited.
  var before = example()
  before.people.put("new", Person { name: "Bo" })
  expect broken_by(
    "lee",
    db => db.people.put("new", Person { name: "Bo", has_left: true }),
    before: before,
  ) == ""
}

test "only a leader posts or closes a notice, and its words never change" {
  expect broken_by("lee", db => db.notices.put("more", notice)) == ""
  expect broken_by("ann", db => db.notices.put("more", notice))
    == "only a leader posts or closes a notice"

  closed = Notice { ..notice, closed_at: Moment.epoch() }
  expect broken_by("lee", db => db.notices.put("news", closed)) == ""
  expect broken_by("ann", db => db.notices.put("news", closed))
    == "only a leader posts or closes a notice"

  reworded = Notice { ..notice, message: "The river is down." }
  expect broken_by("lee", db => db.notices.put("news", reworded)) == "a notice's words never change"
  expect broken_by("lee", db => db.notices.remove("news")) == "a notice's words never change"
}

test "nobody is dropped from a notice, and only you can acknowledge for yourself" {
  expect broken_by("lee", db => db.recipients.remove(("news", "bo")))
    == "nobody is dropped from a notice"

  acknowledged = Recipient { acknowledged_at: Moment.epoch() }
  expect broken_by("bo", db => db.recipients.put(("news", "bo"), acknowledged)) == ""
  expect broken_by(each("ann", "lee"), db => db.recipients.put(("news", "bo"), acknowledged))
    == "only you can acknowledge for yourself"
}

test "a closed notice is never reopened, and its record never changes" {
  var before = example()
  before.notices.put("news", Notice { ..notice, closed_at: Moment.epoch() })
  expect broken_by("lee", db => db.notices.put("news", notice), before: before)
    == "a closed notice is never reopened"

  rule = "a notice's record only changes while it's open"
  acknowledged = Recipient { acknowledged_at: Moment.epoch() }
  expect broken_by("bo", db => db.recipients.put(("news", "bo"), acknowledged), before: before)
    == rule
  expect broken_by("bo", db => add_reply(edit db, "bo"), before: before) == rule
}

fn add_reply(edit db: State, person_id: Str, taken_by: Text? = none, id: Str = "1") {
  reply = Reply { text: "Thanks", at: Moment.epoch(), taken_by }
  db.replies.put(("news", person_id, id), Private(person_id, reply))
}

test "only a leader adds someone to a notice" {
  var before = example()
  before.recipients.remove(("news", "bo"))
  expect broken_by("lee", db => db.recipients.put(("news", "bo"), Recipient {}), before: before)
    == ""
  expect broken_by(
    each("ann", "bo"),
    db => db.recipients.put(("news", "bo"), Recipient {}),
    before: before,
  ) == "only a leader adds someone to a notice"
}

test "once you've acknowledged, how you heard is settled" {
  var before = example()
  phoned = Phoning { caller_id: "ann", at: Moment.epoch() }
  both = Recipient { acknowledged_at: Moment.epoch(), phoned }
  before.recipients.put(("news", "bo"), both)
  rule = "once you've acknowledged, how you heard is settled"
  expect broken_by(
    "bo",
    db => db.recipients.put(("news", "bo"), Recipient { phoned }),
    before: before,
  ) == rule
  expect broken_by(
    each("ann", "lee"),
    db => db.recipients.put(("news", "bo"), Recipient { ..both, phoned: none }),
    before: before,
  ) == rule
}

test "only you can offer your help" {
  offering = Recipient { acknowledged_at: Moment.epoch(), help: :offered }
  expect broken_by("ann", db => db.recipients.put(("news", "ann"), offering)) == ""
  expect broken_by("lee", db => db.recipients.put(("news", "ann"), offering))
    == "only you can offer your help"
}

fn phone_bo(edit db: State, caller_id: Str) {
  db.recipients.put(("news", "bo"), Recipient { phoned: Phoning { caller_id, at: Moment.epoch() } })
}

// Ann and Cy were both given Bo's call, but Cy hasn't acknowledged the news. Di wasn't given it.
test "you only count as phoned on your caller's word" {
  rule = "you only count as phoned on your caller's word"
  for id in ["ann", "lee"] { expect broken_by(id, db => phone_bo(edit db, id)) == "" }
  for id in ["cy", "di"] { expect broken_by(id, db => phone_bo(edit db, id)) == rule }
  expect broken_by("lee", db => phone_bo(edit db, "ann")) == rule
}

// `mend` would repair these lists before the rules saw them, so the tests ask each rule directly.
fn with_calls(caller_id: Str, person_ids: [Text]) -> State {
  var db = example()
  db.recipients.put(("news", "ann"), Recipient { acknowledged_at: Moment.epoch(), help: :offered })
  for id in person_ids { db.calls.put(id, Call { notice_id: "news", caller_id }) }
  db
}

test "a list has up to three people who haven't heard, and belongs to a volunteer" {
  expect with_calls("ann", ["p", "q", "r"]).lists_are_short(example())
  expect not with_calls("ann", ["p", "q", "r", "s"]).lists_are_short(example())
  expect with_calls("ann", ["bo"]).lists_are_needed()
  expect not with_calls("ann", ["bo", each("di", "stranger")]).lists_are_needed()
  expect with_calls("ann", ["bo"]).callers_are_willing()
  expect not with_calls(each("cy", "di"), ["bo"]).callers_are_willing()
}

test "nobody is on a list for a notice that's closed" {
  var db = with_calls("ann", ["bo"])
  expect db.lists_are_current()
  db.notices.put("news", Notice { ..notice, closed_at: Moment.epoch() })
  expect not db.lists_are_current()
}

test "only its caller or a leader undoes a call, and a reply is never changed" {
  var before = example()
  phone_bo(edit before, "ann")
  add_reply(edit before, "bo")
  expect broken_by(
    each("ann", "lee"),
    db => db.recipients.put(("news", "bo"), Recipient {}),
    before: before,
  ) == ""
  expect broken_by("di", db => db.recipients.put(("news", "bo"), Recipient {}), before: before)
    == "only its caller or a leader undoes a call"
  expect broken_by("lee", db => db.replies.remove(("news", "bo", "1")), before: before)
    == "a reply is never changed"
}

// Ann and Di are volunteers. Ann has Bo's call, and has until `due` to record it.
fn ann_is_calling(due: Moment = Moment.epoch() + 1ms) -> State {
  var db = with_calls("ann", ["bo"])
  db.phones.put("bo", Private("bo", "021 555 0123"))
  db.record_by.put("ann", due)
  set_help(edit db, "di", :offered)
  db
}

fn set_help(edit db: State, id: Str, help: Help, notice_id: Str = "news") {
  db.recipients.put((notice_id, id), Recipient { acknowledged_at: Moment.epoch(), help })
}

test "nobody picks their own calls, or anyone else's" {
  (rule, before, user) =
    ("nobody picks their own calls, or anyone else's", ann_is_calling(), each("di", "lee"))
  expect broken_by(
    user,
    db => db.asked.put(("news", user, "bo"), Asking { at: Moment.epoch() }),
    before: before,
  ) == rule
  expect broken_by(user, db => db.asked.remove(("news", "ann", "bo")), before: before) == rule
  expect broken_by(
    user,
    db => db.calls.put("bo", Call { notice_id: "news", caller_id: "di" }),
    before: before,
  ) == rule
  expect broken_by(user, db => db.calls.remove("bo"), before: before) == rule
}

test "no other person restarts your 20 minutes, and nobody shortens or stretches them" {
  (rule, before) = ("no other person restarts your 20 minutes", ann_is_calling())
  expect broken_by("ann", db => db.record_by.remove("ann"), before: before) == ""
  expect broken_by(each("di", "lee", ""), db => db.record_by.remove("ann"), before: before) == rule
  expect broken_by(
    each("ann", "di"),
    db => db.record_by.put("ann", Moment.epoch() + each(0s, 9h)),
    before: before,
  ) == rule
  expect broken_by(
    "",
    db => db.record_by.remove("ann"),
    before: ann_is_calling(due: Moment.epoch()),
  ) == ""
}

test "a start keeps every offer, and gives every caller a fresh 20 minutes" {
  rule = "a start keeps every offer, and gives every caller a fresh 20 minutes"
  before = ann_is_calling(due: Moment.epoch())
  expect broken_by("", db => db.note_start(), before: before) == ""
  expect broken_by(each("di", "lee"), db => db.note_start(), before: before) == rule
  expect broken_by("", db => { db.starts += 1 }, before: before) == rule
  expect broken_by("", db => {
    db.note_start()
    set_help(edit db, "ann", :went_quiet)
  }, before: before) == rule
}

test "your offer only ends if you hand back or go quiet" {
  (rule, before) = ("your offer only ends if you hand back or go quiet", ann_is_calling())
  expect broken_by("ann", db => set_help(edit db, "ann", :handed_back), before: before) == ""
  for help in [Help.handed_back, :went_quiet, :not_offered] {
    expect broken_by(each("di", "lee", ""), db => set_help(edit db, "ann", help), before: before)
      == rule
  }

  expect broken_by(
    "",
    db => set_help(edit db, "ann", :went_quiet),
    before: ann_is_calling(due: Moment.epoch()),
  ) == ""
}

test "a caller who stops does so on every open notice" {
  var before = ann_is_calling()
  before.notices.put("more", notice)
  set_help(edit before, "ann", :offered, notice_id: "more")
  expect broken_by(
    "ann",
    db => set_help(edit db, "ann", :handed_back, notice_id: "more"),
    before: before,
  ) == "a caller who stops does so on every open notice"
}

test "a reply is your own, or names the caller who took it" {
  rule = "a reply is your own, or names the caller who took it"
  expect broken_by("bo", db => add_reply(edit db, "bo")) == ""
  expect broken_by(each("ann", "di", "lee"), db => add_reply(edit db, "bo")) == rule
  for id in ["ann", "lee"] {
    expect broken_by(id, db => add_reply(edit db, "bo", taken_by: id)) == ""
  }

  for id in ["cy", "di"] {
    expect broken_by(id, db => add_reply(edit db, "bo", taken_by: id)) == rule
  }

  expect broken_by(each("bo", "lee"), db => add_reply(edit db, "bo", taken_by: "ann")) == rule

  // Whoever owns the row can read it.
  anns = Private("ann", Reply { text: "Thanks", at: Moment.epoch(), taken_by: "ann" })
  expect broken_by("ann", db => db.replies.put(("news", "bo", "1"), anns)) == rule
}

test "a member writes at most 10 replies for one person on a notice" {
  (earlier_writer, writer, count) =
    (each("ann", "bo", "lee"), each("ann", "bo", "lee"), each(9, 10, 12))
  var before = example()
  for i in 0..count { write_for_bo(edit before, earlier_writer, "old {i}") }
  broken = broken_by(writer, db => write_for_bo(edit db, writer, "new"), before: before)
  is_over = writer == earlier_writer and writer != "lee" and count >= 10
  expect broken
    == if is_over {
      "a member writes at most 10 replies for one person on a notice"
    } else {
      ""
    }
}

fn write_for_bo(edit db: State, writer: Str, id: Str) {
  add_reply(edit db, "bo", taken_by: if writer == "bo" { none } else { some(Text(writer)) }, id: id)
}

test "only you can check in, and that lasts 10 minutes" {
  (rule, end) = ("only you can check in, and that lasts 10 minutes", Moment.epoch() + 10m)
  expect broken_by("ann", db => db.ready_until.put("ann", end)) == ""
  expect broken_by(each("bo", "lee", ""), db => db.ready_until.put("ann", end)) == rule
  expect broken_by("ann", db => db.ready_until.put("ann", end + 1ms)) == rule

  var before = example()
  before.ready_until.put("ann", Moment.epoch())
  before.ready_until.put("di", Moment.epoch() + 1ms)
  expect broken_by("", db => db.ready_until.remove("ann"), before: before) == ""
  expect broken_by("", db => db.ready_until.remove("di"), before: before) == rule
}

test "nobody with an empty list is given a call unless they've just checked in" {
  var db = with_calls("ann", ["bo", "cy"])
  now = Moment.epoch()
  expect db.new_callers_are_there(with_calls("ann", ["bo"]), now)
  expect not db.new_callers_are_there(with_calls("di", ["bo"]), now)
  db.ready_until.put("ann", now + 1ms)
  expect db.new_callers_are_there(example(), now)
  expect not db.new_callers_are_there(example(), now + 1ms)
}

test "a volunteer is only asked again once they've checked in" {
  rule = "a volunteer is only asked again once they've checked in"
  var before = example()
  before.first_wanted.put("ann", Moment.epoch() - 1h)
  user = each("ann", "lee", "")
  expect broken_by(user, db => db.first_wanted.remove("ann"), before: before) == rule
  expect broken_by(user, db => db.first_wanted.put("ann", Moment.epoch()), before: before) == rule
  expect broken_by("ann", db => {
    db.ready_until.put("ann", Moment.epoch() + 10m)
    db.first_wanted.remove("ann")
  }, before: before) == ""
}
