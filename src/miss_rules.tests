// Like state.tests, these break each rule on purpose. Ann was given Bo's call, and Di wasn't.

fn miss_by(caller_id: Str, kind: MissKind = :no_answer) -> Miss {
  Miss { caller_id, at: Moment.epoch(), kind }
}

// All that `phoning.missed` saves.
fn miss_bo(edit db: State, miss: Miss, hold: Hold? = none) {
  db.recipients.put(("news", "bo"), Recipient { misses: [miss], hold })
  db.last_missed.put("bo", miss.caller_id)
  db.rests.put(("bo", miss.caller_id), miss.at + 15m)
}

fn ann_has_missed(hold: Hold? = none) -> State {
  var db = example()
  miss_bo(edit db, miss_by("ann"), hold: hold)
  db
}

fn edit_bo(edit db: State, change: fn(edit Recipient)) {
  _ = db.recipients.update(("news", "bo"), change)
}

fn renumber_bo(edit db: State) {
  db.phones.put("bo", Private("bo", "021 555 0199"))
  _ = db.people.update("bo", bo => { bo.number_version += 1 })
}

fn forget_bo(edit db: State) {
  db.last_missed.remove("bo")
  db.rests.remove(("bo", "ann"))
}

test "a missed call is recorded by its caller, and never changed" {
  rule = "a missed call is recorded by its caller, and never changed"
  for id in ["ann", "lee"] {
    expect broken_by(id, db => miss_bo(edit db, miss_by(id))) == ""
  }

  for id in ["cy", "di"] {
    expect broken_by(id, db => miss_bo(edit db, miss_by(id))) == rule
  }

  expect broken_by("lee", db => miss_bo(edit db, miss_by("ann"))) == rule
  expect broken_by("ann", db => miss_bo(edit db, Miss {
    ..miss_by("ann"),
    at: Moment.epoch() + 1h,
  })) == rule

  (before, user) = (ann_has_missed(), each("ann", "bo", "lee"))
  expect broken_by(user, db => edit_bo(edit db, bo => bo.misses.clear()), before: before) == rule
  expect broken_by(user, db => miss_bo(edit db, miss_by(user, kind: :left_message)), before: before)
    == rule
}

test "every missed call counts against its caller" {
  (miss, skips_rest) = (miss_by("ann", kind: each(MissKind.all)), each(false, true))
  broken = broken_by("ann", db => {
    miss_bo(edit db, miss)
    if skips_rest { db.rests.remove(("bo", "ann")) } else { db.last_missed.remove("bo") }
  })

  expect broken == "every missed call counts against its caller"
}

test "nobody makes up or wipes a missed call, or changes its 15 minutes" {
  (before, user) = (ann_has_missed(), each("ann", "bo", "di", "lee", ""))
  rule = "who last missed someone follows the record"
  expect broken_by(user, db => db.last_missed.put("bo", "di"), before: before) == rule
  expect broken_by(user, db => db.last_missed.remove("bo"), before: before) == rule

  rest_rule = "a caller's 15 minutes follow the record"
  expect broken_by(user, db => db.rests.put(("bo", "di"), Moment.epoch() + 15m), before: before)
    == rest_rule
  expect broken_by(user, db => db.rests.put(("bo", "ann"), Moment.epoch() + 9h), before: before)
    == rest_rule
  expect broken_by(user, db => db.rests.remove(("bo", "ann")), before: before) == rest_rule
}

test "misses are forgotten on a new number, or on the word of someone who has heard or their caller" {
  var before = ann_has_missed()
  renumbered = broken_by("bo", db => {
    renumber_bo(edit db)
    forget_bo(edit db)
  }, before: before)

  expect renumbered == ""

  edit_bo(edit before, bo => { bo.acknowledged_at = Moment.epoch() })
  expect broken_by(each("ann", "bo", "lee"), db => forget_bo(edit db), before: before) == ""
  expect broken_by("di", db => forget_bo(edit db), before: before)
    == "who last missed someone follows the record"
}

test "only an undo brings back a forgotten miss, and it can't make one up" {
  var before = ann_has_missed()
  forget_bo(edit before)
  edit_bo(edit before, bo => { bo.phoned = Phoning { caller_id: "ann", at: Moment.epoch() } })
  (is_undone, missed_by, wait) = (each(false, true), each("ann", "di"), each(15m, 9h))
  broken = broken_by("ann", db => {
    if is_undone {
      edit_bo(edit db, bo => { bo.phoned = none })
    }

    db.last_missed.put("bo", missed_by)
    db.rests.put(("bo", "ann"), Moment.epoch() + wait)
  }, before: before)

  expect (broken == "") == (is_undone and missed_by == "ann" and wait == 15m)
}

const hold_rule = "only a leader or a wrong number stops someone's calls"

test "only a leader pauses or resumes someone's calls" {
  (from, to) = each<(Hold?, Hold?)>(
    (none, :paused),
    (:wrong_number, :paused),
    (:paused, none),
    (:wrong_number, none),
  )
  user = each("ann", "bo", "di", "lee")
  broken = broken_by(
    user,
    db => edit_bo(edit db, bo => { bo.hold = to }),
    before: ann_has_missed(hold: from),
  )
  expect broken == if user == "lee" { "" } else { hold_rule }
}

test "a wrong number takes a call that found it, and never replaces a pause" {
  (user, kind, hold) = (each("ann", "lee"), each(MissKind.all), each<Hold?>(none, :paused))
  var before = example()
  edit_bo(edit before, bo => { bo.hold = hold })
  broken = broken_by(
    user,
    db => miss_bo(edit db, miss_by(user, kind: kind), hold: :wrong_number),
    before: before,
  )
  expect broken == if kind is :wrong_number and hold is none { "" } else { hold_rule }
}

test "your new number lifts a wrong number, but not a pause" {
  hold = each(Hold.all)
  broken = broken_by("bo", db => {
    renumber_bo(edit db)
    edit_bo(edit db, bo => { bo.hold = none })
  }, before: ann_has_missed(hold: hold))

  expect broken == if hold is :wrong_number { "" } else { hold_rule }
}

test "every edit to a number is counted" {
  (is_edited, count) = (each(false, true), each(0, 1, 2))
  broken = broken_by(each("bo", "lee"), db => {
    if is_edited { db.phones.put("bo", Private("bo", "021 555 0199")) }
    _ = db.people.update("bo", bo => { bo.number_version += count })
  })

  is_right = count == if is_edited { 1 } else { 0 }
  expect broken == if is_right { "" } else { "every edit to a number is counted" }
}

const old_number_rule = "a miss on an old number isn't put down to a new one"

test "a caller who was given an old number can't report the new one as wrong" {
  var before = example()
  renumber_bo(edit before)
  (user, kind) = (each("ann", "lee"), each(MissKind.all))
  miss = Miss { ..miss_by(user, kind: kind), number_version: 1 }
  broken = broken_by(user, db => miss_bo(edit db, miss), before: before)
  expect broken == if user == "ann" and kind is :wrong_number { old_number_rule } else { "" }
}

test "a miss is saved with the version that the number has" {
  miss = Miss { ..miss_by("ann"), number_version: 1 }
  expect broken_by("ann", db => miss_bo(edit db, miss)) == old_number_rule
}

test "an undo can't bring back a miss from before the number changed" {
  var before = ann_has_missed()
  forget_bo(edit before)
  renumber_bo(edit before)
  edit_bo(edit before, bo => { bo.phoned = Phoning { caller_id: "ann", at: Moment.epoch() } })
  expect broken_by("ann", db => {
    edit_bo(edit db, bo => { bo.phoned = none })
    db.last_missed.put("bo", "ann")
  }, before: before) == "who last missed someone follows the record"

  expect broken_by("ann", db => {
    edit_bo(edit db, bo => { bo.phoned = none })
    db.rests.put(("bo", "ann"), Moment.epoch() + 15m)
  }, before: before) == "a caller's 15 minutes follow the record"
}

test "after 10 missed calls to one person, a member's are 15 minutes apart" {
  (earlier_caller, user) = (each("ann", "lee"), each("ann", "lee"))
  (count, gap) = (each(9, 10, 12), each(15m - 1ms, 15m))
  var before = example()
  edit_bo(edit before, bo => {
    bo.misses = List.filled(count - 1, Miss { ..miss_by(earlier_caller), at: Moment.epoch() - 1h })
    bo.misses.push(Miss { ..miss_by(earlier_caller), at: Moment.epoch() - gap })
  })

  broken = broken_by(user, db => {
    edit_bo(edit db, bo => bo.misses.push(miss_by(user)))
    db.last_missed.put("bo", user)
    db.rests.put(("bo", user), Moment.epoch() + 15m)
  }, before: before)

  rule = "after 10 missed calls to one person, a member's are 15 minutes apart"
  is_too_soon = user == "ann" and earlier_caller == "ann" and count >= 10 and gap < 15m
  expect broken == if is_too_soon { rule } else { "" }
}
