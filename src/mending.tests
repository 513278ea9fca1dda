// These run `mend` on a State with no server. People's ids are their names.
import system { FakeDisk }
import server/private_rows { Private }
import server/saved_state
import ./readiness
import ./state { Help, Miss, Notice, Person, Recipient, database, store_options }

const start = Moment.epoch()

fn no_accounts() -> Members { saved_state.fake_tx("", start).members }

// A club in which everyone has a phone and has been sent the notice "news".
fn club(names: [Text]) -> State {
  var db = State {}
  for name in names {
    db.people.insert(name, Person { name: "Name" })
    db.phones.insert(name, Private(name, "021 555 0123"))
  }

  post(edit db, "news")
  db
}

fn post(edit db: State, id: Str, needed_by: Moment? = none) {
  notice = Notice { headline: "Off", message: "Rain.", author_id: "", posted_at: start, needed_by }
  db.notices.insert(id, notice)
  for name in db.people.all().keys() { db.recipients.insert((id, name), Recipient {}) }
}

fn acknowledge(
  edit db: State,
  names: [Text],
  help: Help,
  notices: [Text] = ["news"],
  accounts: Members? = none,
) {
  for notice in notices {
    for name in names {
      db.recipients.put((notice, name), Recipient { acknowledged_at: start, help })
      if help is :offered { readiness.check_in(edit db, name, start) }
    }
  }

  mend(edit db, accounts else no_accounts(), start)
}

fn list_of(db: State, caller: Str) -> Text {
  db.calls.all_with_key(it => it.caller, caller).keys().join("")
}

test "a volunteer gets three calls, and another as each is finished" {
  var db = club(["A", "B", "p", "q", "r", "s"])
  acknowledge(edit db, ["B"], :not_offered)
  expect db.calls.size() == 0
  acknowledge(edit db, ["A"], :offered)
  expect list_of(db, "A") == "pqr" and list_of(db, "B") == ""
  acknowledge(edit db, ["q"], :not_offered)
  expect list_of(db, "A") == "prs"
}

test "calls that are handed back go to whoever has the fewest" {
  var db = club(["A", "B", "C", "p", "q", "r", "s"])
  acknowledge(edit db, ["A", "B", "C"], :not_offered)
  acknowledge(edit db, ["A"], :offered)
  acknowledge(edit db, ["B", "C"], :offered)
  expect (list_of(db, "A"), list_of(db, "B"), list_of(db, "C")) == ("pqr", "s", "")
  acknowledge(edit db, ["A"], :handed_back)
  expect (list_of(db, "A"), list_of(db, "B"), list_of(db, "C")) == ("", "qs", "pr")
}

test "those with no password are phoned first, and nobody who has left or has no number"
    with Fs, Disk = FakeDisk() {
  var db = club(["A", "p", "q", "r", "s", "t", "u"])
  var tx = saved_state.fake_tx("", start)
  with saved_state.Store = database.open(store_options) {
    for name in ["p", "q"] {
      password = members.hash_password("a-password", database)
      account = members.add_account(edit tx, "{name}@example.com", password, database)
      db.people.put(name, Person { name: "Name", account_id: account.id })
    }
  }

  db.people.put("r", Person { name: "Name", has_left: true })
  db.phones.remove("s")
  acknowledge(edit db, ["A"], :offered, accounts: tx.members)
  expect list_of(db, "A") == "ptu"
}

test "with two notices, a person is still on one list, and a caller still has three calls" {
  var db = club(["A", "B", "p", "q", "r", "s"])
  post(edit db, "more")
  acknowledge(edit db, ["A", "B"], :not_offered, ["news", "more"])
  acknowledge(edit db, ["A"], :offered, ["news"])
  acknowledge(edit db, ["B"], :offered, ["more"])
  expect (list_of(db, "A"), list_of(db, "B")) == ("pqr", "s")
  acknowledge(edit db, ["A"], :offered, ["more"])
  acknowledge(edit db, ["p"], :not_offered, ["news"])
  expect (list_of(db, "A"), list_of(db, "B")) == ("qr", "ps")
  expect db.calls.get("p")?.notice_id == "more"
}

test "the notice that's needed soonest is phoned round first" {
  var db = club(["A", "p"])
  post(edit db, "later", start + 2h)
  post(edit db, "sooner", start + 1h)
  acknowledge(edit db, ["A"], :offered, ["news", "later", "sooner"])
  expect db.calls.get("p")?.notice_id == "sooner"
}

test "long after a miss, a busier caller still comes before the one who missed" {
  var db = club(["A", "B", "p", "q", "r"])
  db.last_missed.put("r", "A")
  acknowledge(edit db, ["A", "B"], :not_offered)
  for name in ["p", "q"] {
    db.calls.put(name, Call { notice_id: "news", caller_id: "B" })
  }

  acknowledge(edit db, ["A", "B"], :offered)
  expect (list_of(db, "A"), list_of(db, "B")) == ("", "pqr")
}

test "everyone gets one try before anyone gets a second" {
  var db = club(["A", "p", "q", "r", "s"])
  miss = Miss { caller_id: "B", at: start, kind: :no_answer }
  db.recipients.put(("news", "p"), Recipient { misses: [miss] })
  acknowledge(edit db, ["A"], :offered)
  expect list_of(db, "A") == "qrs"
}

test "a volunteer with an empty list is only given a call for 10 minutes after they check in" {
  var db = club(["A", "p"])
  db.phones.remove("p")
  acknowledge(edit db, ["A"], :offered)
  db.phones.insert("p", Private("p", "021 555 0123"))
  later = each(10m - 1ms, 10m)
  mend(edit db, no_accounts(), start + later)
  expect list_of(db, "A") == if later < 10m { "p" } else { "" }
}

test "a caller who hasn't checked in lately is given more only while someone is still on their list" {
  var db = club(["A", "p", "q", "r", "s", "t"])
  acknowledge(edit db, ["A"], :offered)
  db.recipients.put(("news", "p"), Recipient { acknowledged_at: start })
  mend(edit db, no_accounts(), start + 15m)
  expect list_of(db, "A") == "qrs"
  for name in ["q", "r", "s"] {
    db.recipients.put(("news", name), Recipient { hold: :paused })
  }

  mend(edit db, no_accounts(), start + 15m)
  expect list_of(db, "A") == ""
}
