// These tests break each rule on purpose. The mutations never do, so nothing else would notice if
// a rule were weakened or removed.

const notice = Notice {
  headline: "Trip is off",
  message: "The river is up.",
  author_id: "lee",
  posted_at: Moment.epoch(),
}

// Returns the rule that `user_id` would break by this edit, or "" if there's none. Lee is a leader.
fn broken_by(user_id: Str, make_edit: fn(edit State)) -> Text {
  var before = State {}
  for id in ["lee", "ann", "bo"] {
    before.people.insert(id, Person { name: "Name", account_id: id })
  }

  before.notices.insert("news", notice)
  before.recipients.insert(("news", "bo"), Recipient {})
  role: Role = if user_id == "lee" { :leader } else { :member }
  var after = copy before, tx = saved_state.fake_tx(user_id, Moment.epoch(), role.rank())
  make_edit(edit after)
  saved_state.run_rules(before, after, edit tx)
  if tx.broken_rule is some(rule) { "{rule.text()}" } else { "" }
}

test "only a leader changes someone else's details" {
  ann = Person { name: "Ann", account_id: "ann" }
  rule = "only a leader changes someone else's details"
  expect broken_by(each("ann", "lee"), db => db.people.put("ann", ann)) == ""
  expect broken_by("bo", db => db.people.put("ann", ann)) == rule
  expect broken_by("bo", db => db.phones.put("ann", Private("ann", "021 555 0123"))) == rule
}

test "only a leader says who has left, and nobody is removed from the roll" {
  gone = Person { name: "Ann", account_id: "ann", has_left: true }
  expect broken_by("lee", db => db.people.put("ann", gone)) == ""
  expect broken_by("ann", db => db.people.put("ann", gone))
    == "only a leader gives out accounts, or says who has left"
  expect broken_by("lee", db => db.people.remove("ann")) == "nobody is removed from the roll"
}

test "only a leader posts a notice, and its words never change" {
  expect broken_by("lee", db => db.notices.put("more", notice)) == ""
  expect broken_by("ann", db => db.notices.put("more", notice)) == "only a leader posts a notice"

  reworded = Notice { ..notice, message: "The river is down." }
  expect broken_by("lee", db => db.notices.put("news", reworded)) == "a notice's words never change"
  expect broken_by("lee", db => db.notices.remove("news")) == "a notice's words never change"
}

test "nobody is dropped from a notice, and only you can acknowledge for yourself" {
  expect broken_by("lee", db => db.recipients.remove(("news", "bo")))
    == "nobody is dropped from a notice"

  acknowledged = Recipient { acknowledged_at: Moment.epoch() }
  expect broken_by("bo", db => db.recipients.put(("news", "bo"), acknowledged)) == ""
  expect broken_by(each("ann", "lee"), db => db.recipients.put(("news", "bo"), acknowledged))
    == "only you can acknowledge for yourself"
}
