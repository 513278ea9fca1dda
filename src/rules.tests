// These tests break each rule on purpose. The mutations never do, so nothing else would notice if
// a rule were weakened or removed.
import server/saved_state
import ./state { Notice }

const notice = Notice {
  headline: "Trip is off",
  message: "The river is up.",
  author_id: "lee",
  posted_at: Moment.epoch(),
}

// Returns the rule that `user_id` would break by this edit, or "" if there's none. Lee is a leader.
fn broken_by(user_id: Str, make_edit: fn(edit State)) -> Text {
  var before = State {}
  before.notices.insert("news", notice)
  role: Role = if user_id == "lee" { :leader } else { :member }
  var after = copy before, tx = saved_state.fake_tx(user_id, Moment.epoch(), role.rank())
  make_edit(edit after)
  saved_state.run_rules(before, after, edit tx)
  if tx.broken_rule is some(rule) { "{rule.text()}" } else { "" }
}

test "only a leader can set someone else's name" {
  expect broken_by(each("ann", "lee"), db => db.names.put("ann", "Ann")) == ""
  expect broken_by("bo", db => db.names.put("ann", "Ann"))
    == "only a leader can set someone else's name"
}

test "only a leader posts a notice, and its words never change" {
  expect broken_by("lee", db => db.notices.put("more", notice)) == ""
  expect broken_by("ann", db => db.notices.put("more", notice)) == "only a leader posts a notice"

  reworded = Notice { ..notice, message: "The river is down." }
  expect broken_by("lee", db => db.notices.put("news", reworded)) == "a notice's words never change"
  expect broken_by("lee", db => db.notices.remove("news")) == "a notice's words never change"
}
